import sim
import unicode
import ./helpers {
  any_letter, branching_names, in_each_layout, listing_of, mixed_names, sample_names,
}
import ./proved { Screen, screen_of }
import ./slow_keys { DrawnEntry, Letter, spelling_of, table_of }
import ./slow_scan { expect_all_typing_same_as_scan, expect_keyed_as_model, expect_same_as_scan }

test "names that are out of order are refused" {
  expect encode(["ASH", "OAK", "ELM"]) fails Unsorted { index: 2 }
  expect encode(["ELM ST", "ELM"]) fails Unsorted { index: 1 }
  expect encode(["ÄHRE", "ZAUN"]) fails Unsorted { index: 1 }
}

test "just the lists that are out of order are refused, wherever two names first differ" {
  opening = "A".repeat(each(0..=40))
  endings: List<Text> = ["", "\0", "A", "AB", "B", "Ä", "Ö"]
  for first in endings {
    for second in endings {
      names: List<Text> = [opening + first, opening + second]
      if second < first {
        expect encode(names) fails Unsorted { index: 1 }
      } else {
        stored = encode(names)
        expect stored.starts_with("SLC2") and Guide.open(stored).names().list() == names
      }
    }
  }
}

test "listing everything returns the original names" (unsorted: List<Text>) {
  names = unsorted.sorted()
  for stored in in_each_layout(names) {
    guide = Guide.open(stored)
    expect guide.name_count() == names.size
    expect guide.names().list() == names
  }
}

test "any range of names can be listed" {
  names = sample_names()
  stored = in_each_layout(names)[each(0, 1)]
  guide = Guide.open(stored)
  for end in 0..=names.size {
    for first in 0..=end {
      expect guide.names_in(first, end).list() == names[first..end]
    }
  }
}

test "an empty range can be listed at the end of a full block, or of an empty list" {
  count = each(0, 16)
  stored = in_each_layout(List.filled(count, "OAK"))[each(0, 1)]
  expect Guide.open(stored).names_in(count, count).count() == 0
}

test "a name that begins another matches along with it" {
  stored = encode(["ASH", "ELM", "ELM ST", "ELMS", "OAK"])
  guide = Guide.open(stored)
  expect guide.search("EL") is Matches { first: 1, end: 4, is_whole_name: false, .. }
  expect guide.search("ELM") is Matches { first: 1, end: 4, is_whole_name: true, .. }
  expect guide.search("ELMO") is Matches { first: 3, end: 3, is_whole_name: false, .. }
  expect guide.search("") is Matches { first: 0, end: 5, is_whole_name: false, .. }
  expect guide.search("elm").count() == 0
}

test "a name that begins another still offers the other's letters" {
  stored = encode(["ELM", "ELM", "ELM ST", "ELMS", "ELMÄ", "ELMÖ", "OAK"])
  guide = Guide.open(stored)
  expect guide.search("").letters().list() == ['E', 'O']
  expect guide.search("ELM").letters().list() == [' ', 'S', 'Ä', 'Ö']
  expect guide.search(each("ELMS", "ELK", "PINE")).letters().count() == 0
}

test "the sample answers as a scan does" {
  expect_all_typing_same_as_scan(sample_names(), " 5LÜ銀𠮷")
}

test "any text answers as a scan does" (unsorted: List<Text>, typed: Text) {
  names = unsorted.sorted()
  for stored in in_each_layout(names) { expect_same_as_scan(Guide.open(stored), names, typed) }
}

// With so few letters, names often begin each other. Some of the letters differ only in their last
// byte, and copies of a name carry it past restart points.
table Key  | letter: Str {
  zero     | "\0"
  a        | "A"
  a_umlaut | "Ä"
  o_umlaut | "Ö"
  east     | "東"
  pine     | "松"
}

type Copies = Int where 1 <= it <= 20
data Street { keys: [Key?; 4], copies: Copies }

test "lists full of overlaps answer as a scan does" (streets: List<Street>) {
  names = streets.flat_map(street => {
    var name = ""
    for key in street.keys { name.add(key?.letter else "") }
    List.filled(street.copies, name)
  })

  expect_all_typing_same_as_scan(names.sorted(), "AÖ")
}

test "a run may start and end anywhere in a block" {
  before = each(0, 1, 15, 16, 17)
  after = each(0, 1, 40)
  for size in 1..=130 {
    names: List<Text> =
      List.filled(before, "A") + List.filled(size, "AB") + List.filled(after, "AC")
    expect_all_typing_same_as_scan(names, "")
  }
}

test "there's no limit on how many letters can follow" {
  names = List.filled_by(300, i => "{Char.of(u32(0x4e00 + i)) else panic("it's a Chinese letter")}")
  stored = encode(names)
  expect Guide.open(stored).search("").letters().map(letter => "{letter}") == names
}

test "names may be of any length, and only the longest put a list in rows" {
  size = each(31, 32, 33, 64, 65, 254, 255, 300)
  opening = "A".repeat(size - 2)
  names: List<Text> = ["A", opening, opening + "AA", opening + "Ä", opening + "Ö", "B"]
  expect encode(names).starts_with(if size < 255 { "SLC2" } else { "SLG1" })
  expect_all_typing_same_as_scan(names, " AÜ")
}

test "the longest name that fits in columns may be a busy one" {
  long = "A".repeat(254)
  names = List.filled(directory.max_bucket_size + 1, long)
  stored = encode(names)
  for typed in [long[..253], long, long + "A", long[..253] + "B"] {
    expect_same_as_scan(Guide.open(stored), names, typed)
  }
}

test "lists with busy beginnings answer as a scan does" (size: u8) {
  names = branching_names(3 * Int(size))
  stored = encode(names)
  guide = Guide.open(stored)
  expect guide.names().list() == names
  for _ in 0..40 {
    index = Sim.below(names.size)
    expect guide.names_in(index, index + 1).list() == [names[index]]
    typed = names[index].first_chars(Sim.below(names[index].char_count() + 1))
    expect_same_as_scan(guide, names, typed)
    expect_same_as_scan(guide, names, "{typed}{any_letter()}")
    expect_same_as_scan(guide, names, "{typed}{any_letter()}{any_letter()}")
  }
}

fn matches_for_elm(stored: [u8]) -> Matches {
  guide = Guide.open(stored)
  var typed = "EL"
  typed.add("M")
  guide.search(typed)
}

test "matches borrow only the stored bytes, and their letters can be listed twice" {
  stored = in_each_layout(["ELM", "ELMS"])[each(0, 1)]
  matches = matches_for_elm(stored)
  for _ in 0..2 { expect matches.letters().list() == ['S'] }
}

fn fill_after(stored: [u8], typed: Str) -> Str {
  from stored

  Guide.open(stored).search(typed).fill()
}

test "a fill outlives the guide, the matches and what was typed" {
  stored = in_each_layout(["ELMS", "ELMS END"])[each(0, 1)]
  expect fill_after(stored, "ELM") == "S"
}

test "a keyed list is ordered by spelling, then by the name, and then by the caller's index" {
  expect listing_of(encode_keyed(latin_table(), mixed_names))
    == (
      [
        "Karl - Marx-Straße", "Muhlenweg", "Mühlenweg", "Mühlenweg", "Mulde", "St John",
        "St. John's Road",
      ],
      [6, 2, 1, 5, 3, 4, 0],
    )
  expect listing_of(encode_keyed([], ["b", "B", "a"])) == (["B", "a", "b"], [1, 2, 0])
}

test "what's typed is spelled too, however long it is" {
  stored = encode_keyed(latin_table(), mixed_names)
  guide = Guide.open(stored)
  expect screen_of(guide, "") == Screen { first: 0, end: 7, letters: ['K', 'M', 'S'] }
  for typed in ["MU", "mü", " m.u", "mu\u{308}", ".".repeat(100_000) + "mu"] {
    expect screen_of(guide, typed) == Screen { first: 1, end: 5, letters: ['H', 'L'] }
  }

  expect screen_of(guide, "MZ") == Screen { first: 5, end: 5 }
  expect screen_of(guide, "M".repeat(100_000)) == Screen { first: 1, end: 1 }
  expect screen_of(guide, "st. john")
    == Screen { first: 5, end: 7, is_whole_name: true, letters: ['S'] }
  expect screen_of(guide, "ST JOHN ") == Screen { first: 6, end: 6 }
  expect screen_of(guide, "karl--")
    == Screen { first: 0, end: 1, letters: ['M'], fill: "MARX STRASSE" }
  expect screen_of(guide, "KARL MARX STRAS")
    == Screen { first: 0, end: 1, letters: ['S'], fill: "SE" }
  expect screen_of(guide, "karl marx straß")
    == Screen { first: 0, end: 1, letters: ['E'], fill: "E" }
}

const typeset_names: List<Text> = ["Bonn\u{2013}Beuel", "Rue\u{a0}Haute", "GROẞE GASSE"]

test "a dash, a no-break space and a capital ẞ are typed on plain keys" {
  stored = encode_keyed(latin_table(), typeset_names)
  guide = Guide.open(stored)
  expect screen_of(guide, "BONN") == Screen { first: 0, end: 1, letters: [' '], fill: " BEUEL" }
  expect screen_of(guide, "GROS") == Screen { first: 1, end: 2, letters: ['S'], fill: "SE GASSE" }
  expect screen_of(guide, "RUE") == Screen { first: 2, end: 3, letters: [' '], fill: " HAUTE" }
}

test "an altered table is stored with the list" {
  var table = latin_table()
  for edit entry in table {
    if entry.letter == 'ü' { entry.spelling = "UE" }
  }

  stored = encode_keyed(table, ["Mühle", "Muff", "Muehle"])
  expect listing_of(stored) == (["Muehle", "Mühle", "Muff"], [2, 0, 1])
  expect screen_of(Guide.open(stored), "MU") == Screen { first: 0, end: 3, letters: ['E', 'F'] }
  expect screen_of(Guide.open(stored), "mü")
    == Screen { first: 0, end: 2, letters: ['H'], fill: "HLE" }
}

test "the first spelling of over 254 bytes is refused, once the table has passed" {
  long = "ß".repeat(128)
  expect encode_keyed(latin_table(), ["Elm", long, "A".repeat(255)]) fails LongSpelling { index: 1 }
  expect encode_keyed(latin_table(), ["A".repeat(254) + "-"]) fails LongSpelling { index: 0 }
  expect encode_keyed(table_of([('a', "A"), ('B', "B")]), [long]) fails BadKeyEntry { index: 1 }
}

test "a name as written may be any length" {
  name = each("ß".repeat(127), "é".repeat(254), "Elm" + "- ".repeat(50_000))
  (listed, indexes) = listing_of(encode_keyed(latin_table(), ["Elm", name]))
  expect (listed, indexes)
    == if name.starts_with("é") { ([name, "Elm"], [1, 0]) } else { (["Elm", name], [0, 1]) }
}

test "a spelling may be empty, and so may a keyed list" {
  stored = encode_keyed(latin_table(), ["A", "...", ""])
  expect listing_of(stored) == (["", "...", "A"], [2, 1, 0])
  expect screen_of(Guide.open(stored), "")
    == Screen { first: 0, end: 3, is_whole_name: true, letters: ['A'] }

  empty = encode_keyed(latin_table(), [])
  expect screen_of(Guide.open(empty), each("", "a")) == Screen { first: 0, end: 0 }
}

test "in a plain list, the caller's index is the position" {
  for stored in in_each_layout(["ASH", "ELM", "ELM"]) { expect listing_of(stored).1 == [0, 1, 2] }
}

test "keyed lists full of overlaps answer as the model does" (
  entries: List<DrawnEntry>,
  drawn: List<[Letter?; 4]>,
  typed: List<Letter?>,
) {
  (table, names) = (slow_keys.good_table(entries), drawn.map(name => slow_keys.text_of(name)))
  expect_keyed_as_model(encode_keyed(table, names), table, names, [slow_keys.text_of(typed)])
}

test "any text answers as the model does with the Latin table" (names: List<Text>, typed: Text) {
  table = latin_table()
  first_long = names.find_where(name => spelling_of(table, name).size > 254)
  stored = encode_keyed(table, names) catch LongSpelling(refusal) {
    expect first_long == refusal.index
    return
  }

  expect first_long is none
  expect_keyed_as_model(stored, table, names, [typed])
}

test "typing may pass the longest spelling at any byte of a letter" {
  table = table_of([('x', "𠮷𠮷𠮷𠮷"), ('.', "")])
  opening = "A".repeat(each(237..=254))
  endings: List<Text> = ["", " ", "A", "ä", "𠮟", "𠮷", "x", "\0", ".", "..A"]
  texts = endings.flat_map(first => endings.map(second => opening + first + second))
  names = texts.filter(text => spelling_of(table, text).size <= 254)
  expect_keyed_as_model(encode_keyed(table, names), table, names, texts)
}

fn expect_fills(names: [Text], cases: [(Str, Str)]) {
  for stored in in_each_layout(names) {
    guide = Guide.open(stored)
    for (typed, fill) in cases { expect screen_of(guide, typed).fill == fill }
  }
}

const stations: List<Text> = ["HIGH STREET", "HIGH STREET", "STATION ROAD", "STATION WAY"]

test "the fill goes up to a choice or a name's end, and duplicates aren't a choice" {
  expect_fills(stations, [("S", "TATION "), ("STATION W", "AY"), ("H", "IGH STREET")])
}

test "the fill is empty at a choice, at a name's end and when no name matches" {
  typed = each("", "STATION ", "HIGH STREET", "X", "s")
  expect_fills(stations, [(typed, "")])
  expect_fills([], [(typed, "")])
}

test "the fill never types past a name that begins another" {
  expect_fills(["ELM", "ELM ROAD"], [("", "ELM"), ("E", "LM"), ("ELM", ""), ("ELM ", "ROAD")])
  expect_fills(["", "ELM"], [("", ""), ("E", "LM")])
}

test "the fill has whole letters, wherever in one the names part" {
  expect_fills(["MÄHNE", "MÖWE"], [("", "M"), ("M", ""), ("MÖ", "WE")])
  expect_fills(["Ä東", "Ä松"], [("", "Ä"), ("Ä", "")])
  expect_fills(["東𠮟", "東𠮷"], [("", "東"), ("東", "")])
}

test "the fill may be any length" {
  opening = "A".repeat(each(253, 300, 70_000))
  expect_fills([opening + "B", opening + "C"], [("A", opening[1..])])
}

test "a busy beginning has a fill too" {
  names = List.filled_by(1000, number => "RUE DE LA {number.zero_pad(3)}")
  expect_fills(names, [("R", "UE DE LA ")])
}

test "a keyed list's fill goes by spellings" {
  stored = encode_keyed(latin_table(), ["Karl - Marx-Straße", "Mühlenweg", "Muhlenweg"])
  guide = Guide.open(stored)
  expect screen_of(guide, "k").fill == "ARL MARX STRASSE"
  expect screen_of(guide, "karl--").fill == "MARX STRASSE"
  expect screen_of(guide, "KARL MARX STRAS").fill == "SE"
  expect screen_of(guide, "mü").fill == "HLENWEG"
  expect screen_of(guide, "M".repeat(100_000)).fill == ""
}

test "a dash, a no-break space and a capital ẞ are filled in with plain keys" {
  stored = encode_keyed(latin_table(), typeset_names)
  guide = Guide.open(stored)
  expect screen_of(guide, "B").fill == "ONN BEUEL"
  expect screen_of(guide, "R").fill == "UE HAUTE"
  expect screen_of(guide, "G").fill == "ROSSE GASSE"
}

test "a turned comma and brackets need no keys of their own" {
  names: List<Text> = ["O‘Connell Street", "Oak Road", "Elm Road (North)", "Elm Road East"]
  stored = encode_keyed(latin_table(), names)
  guide = Guide.open(stored)
  expect listing_of(stored).1 == [3, 2, 1, 0]
  expect screen_of(guide, "O") == Screen { first: 2, end: 4, letters: ['A', 'C'] }
  expect screen_of(guide, "OC")
    == Screen { first: 3, end: 4, letters: ['O'], fill: "ONNELL STREET" }
  expect screen_of(guide, "ELM ROAD ") == Screen { first: 0, end: 2, letters: ['E', 'N'] }
  expect screen_of(guide, "ELM ROAD NORTH") == Screen { first: 1, end: 2, is_whole_name: true }
}

test "the Latin table drops marks and accents, and leaves other letters as they are" {
  cases: List<(Text, Text)> = [
    ("Paral·lel", "PARALLEL"),
    ("Kalaniʻanaʻole", "KALANIANAOLE"),
    ("Via «Roma»", "VIA ROMA"),
    ("Dock 1/2", "DOCK 1 2"),
    ("(Old) Mill", "OLD MILL"),
    ("ǿ", "O"),
    ("\u{1e9b}", "S"),
    ("ễưǣ", "EUAE"),
    ("\u{18f}&", "\u{18f}&"),
  ]

  // The only name in a list is filled in whole.
  for (name, spelling) in cases {
    stored = encode_keyed(latin_table(), [name])
    expect screen_of(Guide.open(stored), "").fill == spelling
  }

  expect latin_table().size == 690
}

test "a Vietnamese name is typed on plain keys, whether its accents are composed or separate" {
  names: List<Text> = ["Nguyễn Huệ", unicode.nfd("Nguyễn Huệ"), "Trần Hưng Đạo"]
  stored = encode_keyed(latin_table(), names)
  expect screen_of(Guide.open(stored), "NGUY")
    == Screen { first: 0, end: 2, letters: ['E'], fill: "EN HUE" }
  expect screen_of(Guide.open(stored), "T").fill == "RAN HUNG DAO"
}
