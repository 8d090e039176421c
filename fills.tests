import ./helpers { in_each_layout }
import ./proved { screen_of }
import ./streets { Guide, encode_keyed, latin_table }

fn expect_fills(names: [Text], cases: [(Str, Str)]) {
  for stored in in_each_layout(names) {
    guide = Guide.open(stored)
    for (typed, fill) in cases { expect screen_of(guide, typed).fill == fill }
  }
}

const stations: List<Text> = ["HIGH STREET", "HIGH STREET", "STATION ROAD", "STATION WAY"]

test "the fill goes up to a choice or a name's end, and duplicates aren't a choice" {
  expect_fills(stations, [("S", "TATION "), ("STATION W", "AY"), ("H", "IGH STREET")])
}

test "the fill is empty at a choice, at a name's end and when no name matches" {
  typed = each("", "STATION ", "HIGH STREET", "X", "s")
  expect_fills(stations, [(typed, "")])
  expect_fills([], [(typed, "")])
}

test "the fill never types past a name that begins another" {
  expect_fills(["ELM", "ELM ROAD"], [("", "ELM"), ("E", "LM"), ("ELM", ""), ("ELM ", "ROAD")])
  expect_fills(["", "ELM"], [("", ""), ("E", "LM")])
}

test "the fill has whole letters, wherever in one the names part" {
  expect_fills(["MÄHNE", "MÖWE"], [("", "M"), ("M", ""), ("MÖ", "WE")])
  expect_fills(["Ä東", "Ä松"], [("", "Ä"), ("Ä", "")])
  expect_fills(["東𠮟", "東𠮷"], [("", "東"), ("東", "")])
}

test "the fill may be any length" {
  opening = "A".repeat(each(253, 300, 70_000))
  expect_fills([opening + "B", opening + "C"], [("A", opening[1..])])
}

test "a busy beginning has a fill too" {
  names = List.filled_by(1000, number => "RUE DE LA {number.zero_pad(3)}")
  expect_fills(names, [("R", "UE DE LA ")])
}

test "a keyed list's fill goes by spellings" {
  stored = encode_keyed(latin_table(), ["Karl - Marx-Straße", "Mühlenweg", "Muhlenweg"])
  guide = Guide.open(stored)
  expect screen_of(guide, "k").fill == "ARL MARX STRASSE"
  expect screen_of(guide, "karl--").fill == "MARX STRASSE"
  expect screen_of(guide, "KARL MARX STRAS").fill == "SE"
  expect screen_of(guide, "mü").fill == "HLENWEG"
  expect screen_of(guide, "M".repeat(100_000)).fill == ""
}

fn fill_after(stored: [u8], typed: Str) -> Str {
  from stored

  Guide.open(stored).search(typed).fill()
}

test "a fill outlives the guide, the matches and what was typed" {
  stored = in_each_layout(["ELMS", "ELMS END"])[each(0, 1)]
  expect fill_after(stored, "ELM") == "S"
}
