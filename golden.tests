// Lists that earlier versions stored. Never write the files in golden/ again. If a change stops one
// from opening, it would do the same to the lists in cars, and needs a new magic.

import ./helpers { in_each_layout, listing_of }
import ./proved { Screen, screen_of }
import ./slow_keys { table_of }
import ./slow_scan { expect_keyed_as_model, expect_same_as_scan }
import ./streets { Guide, encode_keyed }

test "a list that the first version stored still opens" {
  stored = concat([
    "SLG1",
    u32(0xfabc8029).le_bytes(),
    u64(4).le_bytes(),
    u64(0).le_bytes(),
    concat([[0, 3], "ELM", [3, 3], " ST", [6, 0], [1, 2], "MU"]),
  ])
  guide = Guide.open(stored)
  expect guide.names().list() == ["ELM", "ELM ST", "ELM ST", "EMU"]
  expect guide.search("E").letters().list() == ['L', 'M']
}

// The version that brought in each layout stored these lists.
const roads_in_rows: [u8] = embed "golden/roads.slg1"
const roads_in_columns: [u8] = embed "golden/roads.slc2"
const oddities_in_rows: [u8] = embed "golden/oddities.slg1"
const oddities_in_columns: [u8] = embed "golden/oddities.slc2"

fn roads() -> List<Text> { List.filled_by(2000, number => "{number} ROAD").sorted() }

// These have an empty name, duplicates, letters of every size and the longest name that fits in
// columns. Their busy beginnings include whole names, and some that end inside a letter.
fn oddities() -> List<Text> {
  var names: List<Text> = ["", "", "\0", "BÄR", "BÖE", "𠮟", "𠮷田", "LLAN".repeat(63) + "DF"]
  names.grow_by(128, "ASH")
  names.grow_by(129, "ELM")
  for number in 0..140 {
    letter = Char.of(u32(0x4e00 + 7 * number)) else panic("it's a Chinese letter")
    names.extend(["ELM {number}", "{letter}路", "銀{letter}"])
  }

  names.sorted()
}

fn expect_opens_as(stored: [u8], names: [Text]) {
  guide = Guide.open(stored)
  expect guide.names().list() == names
  for index in 0..names.size by names.size / 40 {
    expect guide.names_in(index, index + 1).list() == [names[index]]
    for count in 0..=min(names[index].char_count(), 6) {
      typed = names[index].first_chars(count)
      expect_same_as_scan(guide, names, typed)
      expect_same_as_scan(guide, names, "{typed}!")
    }
  }
}

test "whole lists that were stored in rows still open, and give the same answers" {
  expect_opens_as(roads_in_rows, roads())
  expect_opens_as(oddities_in_rows, oddities())
}

test "whole lists that were stored in columns still open, and give the same answers" {
  expect_opens_as(roads_in_columns, roads())
  expect_opens_as(oddities_in_columns, oddities())
}

test "each layout is still written as it first was, so earlier versions can open it" {
  expect in_each_layout(roads()) == [roads_in_columns, roads_in_rows]
  expect in_each_layout(oddities()) == [oddities_in_columns, oddities_in_rows]
}

const keyed_towns: [u8] = embed "golden/towns.slk3"

test "a whole keyed list still opens, gives the same answers, and is written as it first was" {
  table = table_of([('ß', "SS"), ('é', "E"), ('ü', "UE"), ('.', ""), ('\'', " "), ('t', "T")])
  var names: List<Text> = ["", "...", "銀座", "𠮷田", "ß".repeat(127), "é".repeat(254)]
  for number in 0..300 {
    names.push(if number % 2 == 0 { "St. John's {number}" } else { "Mühlenweg" })
  }

  expect_keyed_as_model(keyed_towns, table, names, ["ST John s 1"])
  expect encode_keyed(table, names) == keyed_towns
  expect encode_keyed(table.reversed(), names) == keyed_towns
}

// This has the Latin table as it was with 345 entries.
const earlier_latin: [u8] = embed "golden/latin.slk3"

test "a list that was stored with an earlier Latin table answers by its own table" {
  expect listing_of(earlier_latin)
    == (
      ["Bonn–Beuel", "Elm Road (North)", "Nguyễn Huệ", "Oak Road", "O‘Connell Street", "Paral·lel"],
      [5, 2, 4, 1, 0, 3],
    )

  guide = Guide.open(earlier_latin)
  expect screen_of(guide, "o") == Screen { first: 3, end: 5, letters: ['A', '‘'] }
  expect screen_of(guide, "OC") == Screen { first: 4, end: 4 }
  expect screen_of(guide, "e").fill == "LM ROAD (NORTH)"
  expect screen_of(guide, "nguyễ").fill == "N HUệ"
  expect screen_of(guide, "p").fill == "ARAL·LEL"
}
