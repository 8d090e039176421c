// Storing and listing a plain list, and then storing, listing and searching a keyed one.

import ./helpers { in_each_layout, listing_of, mixed_names, sample_names }
import ./proved { Screen, screen_of }
import ./slow_keys { DrawnEntry, Letter, spelling_of, table_of }
import ./slow_scan { expect_keyed_as_model }

test "names that are out of order are refused" {
  expect encode(["ASH", "OAK", "ELM"]) fails Unsorted { index: 2 }
  expect encode(["ELM ST", "ELM"]) fails Unsorted { index: 1 }
  expect encode(["ÄHRE", "ZAUN"]) fails Unsorted { index: 1 }
}

test "just the lists that are out of order are refused, wherever two names first differ" {
  opening = "A".repeat(each(0..=40))
  endings: List<Text> = ["", "\0", "A", "AB", "B", "Ä", "Ö"]
  for first in endings {
    for second in endings {
      names: List<Text> = [opening + first, opening + second]
      if second < first {
        expect encode(names) fails Unsorted { index: 1 }
      } else {
        stored = encode(names)
        expect stored.starts_with("SLC2") and Guide.open(stored).names().list() == names
      }
    }
  }
}

test "listing everything returns the original names" (unsorted: List<Text>) {
  names = unsorted.sorted()
  for stored in in_each_layout(names) {
    guide = Guide.open(stored)
    expect guide.name_count() == names.size
    expect guide.names().list() == names
  }
}

test "any range of names can be listed" {
  names = sample_names()
  stored = in_each_layout(names)[each(0, 1)]
  guide = Guide.open(stored)
  for end in 0..=names.size {
    for first in 0..=end {
      expect guide.names_in(first, end).list() == names[first..end]
    }
  }
}

test "an empty range can be listed at the end of a full block, or of an empty list" {
  count = each(0, 16)
  stored = in_each_layout(List.filled(count, "OAK"))[each(0, 1)]
  expect Guide.open(stored).names_in(count, count).count() == 0
}

test "in a plain list, the caller's index is the position" {
  for stored in in_each_layout(["ASH", "ELM", "ELM"]) { expect listing_of(stored).1 == [0, 1, 2] }
}

test "a keyed list is ordered by spelling, then by the name, and then by the caller's index" {
  expect listing_of(encode_keyed(latin_table(), mixed_names))
    == (
      [
        "Karl - Marx-Straße", "Muhlenweg", "Mühlenweg", "Mühlenweg", "Mulde", "St John",
        "St. John's Road",
      ],
      [6, 2, 1, 5, 3, 4, 0],
    )
  expect listing_of(encode_keyed([], ["b", "B", "a"])) == (["B", "a", "b"], [1, 2, 0])
}

test "the first spelling of over 254 bytes is refused, once the table has passed" {
  long = "ß".repeat(128)
  expect encode_keyed(latin_table(), ["Elm", long, "A".repeat(255)]) fails LongSpelling { index: 1 }
  expect encode_keyed(latin_table(), ["A".repeat(254) + "-"]) fails LongSpelling { index: 0 }
  expect encode_keyed(table_of([('a', "A"), ('B', "B")]), [long]) fails BadKeyEntry { index: 1 }
}

fn refusal_of(store: fn() -> List<u8> fails Unsorted | BadKeyEntry | LongSpelling) -> Text {
  _ = store() catch refusal { return "{refusal}" }
  panic("the list was stored")
}

test "each refusal to store says which name or entry is at fault" {
  expect refusal_of(() => encode(["ASH", "OAK", "ELM"]))
    == "the name at index 2 sorts before the one above it"
  expect refusal_of(() => encode_keyed(latin_table(), ["Elm", "A".repeat(255)]))
    == "the spelling of the name at index 1 has over 254 bytes"

  table = latin_table() + table_of([each(('(', ""), ('&', "/"))])
  expect refusal_of(() => encode_keyed(table, ["Elm"]))
    == "the key table's entry at index 690 repeats an earlier entry's letter, "
      + "has over four letters, or uses a letter that has an entry"
}

test "a name as written may be any length" {
  name = each("ß".repeat(127), "é".repeat(254), "Elm" + "- ".repeat(50_000))
  (listed, indexes) = listing_of(encode_keyed(latin_table(), ["Elm", name]))
  expect (listed, indexes)
    == if name.starts_with("é") { ([name, "Elm"], [1, 0]) } else { (["Elm", name], [0, 1]) }
}

test "a spelling may be empty, and so may a keyed list" {
  stored = encode_keyed(latin_table(), ["A", "...", ""])
  expect listing_of(stored) == (["", "...", "A"], [2, 1, 0])
  expect screen_of(Guide.open(stored), "")
    == Screen { first: 0, end: 3, is_whole_name: true, letters: ['A'] }

  empty = encode_keyed(latin_table(), [])
  expect screen_of(Guide.open(empty), each("", "a")) == Screen { first: 0, end: 0 }
}

test "an altered table is stored with the list" {
  var table = latin_table()
  for edit entry in table {
    if entry.letter == 'ü' { entry.spelling = "UE" }
  }

  stored = encode_keyed(table, ["Mühle", "Muff", "Muehle"])
  expect listing_of(stored) == (["Muehle", "Mühle", "Muff"], [2, 0, 1])
  expect screen_of(Guide.open(stored), "MU") == Screen { first: 0, end: 3, letters: ['E', 'F'] }
  expect screen_of(Guide.open(stored), "mü")
    == Screen { first: 0, end: 2, letters: ['H'], fill: "HLE" }
}

test "what's typed is spelled too, however long it is" {
  stored = encode_keyed(latin_table(), mixed_names)
  guide = Guide.open(stored)
  expect screen_of(guide, "") == Screen { first: 0, end: 7, letters: ['K', 'M', 'S'] }
  for typed in ["MU", "mü", " m.u", "mu\u{308}", ".".repeat(100_000) + "mu"] {
    expect screen_of(guide, typed) == Screen { first: 1, end: 5, letters: ['H', 'L'] }
  }

  expect screen_of(guide, "MZ") == Screen { first: 5, end: 5 }
  expect screen_of(guide, "M".repeat(100_000)) == Screen { first: 1, end: 1 }
  expect screen_of(guide, "st. john")
    == Screen { first: 5, end: 7, is_whole_name: true, letters: ['S'] }
  expect screen_of(guide, "ST JOHN ") == Screen { first: 6, end: 6 }
  expect screen_of(guide, "karl--")
    == Screen { first: 0, end: 1, letters: ['M'], fill: "MARX STRASSE" }
  expect screen_of(guide, "KARL MARX STRAS")
    == Screen { first: 0, end: 1, letters: ['S'], fill: "SE" }
  expect screen_of(guide, "karl marx straß")
    == Screen { first: 0, end: 1, letters: ['E'], fill: "E" }
}

test "keyed lists full of overlaps answer as the model does" (
  entries: List<DrawnEntry>,
  drawn: List<[Letter?; 4]>,
  typed: List<Letter?>,
) {
  (table, names) = (slow_keys.good_table(entries), drawn.map(name => slow_keys.text_of(name)))
  expect_keyed_as_model(encode_keyed(table, names), table, names, [slow_keys.text_of(typed)])
}

test "any text answers as the model does with the Latin table" (names: List<Text>, typed: Text) {
  table = latin_table()
  first_long = names.find_where(name => spelling_of(table, name).size > 254)
  stored = encode_keyed(table, names) catch LongSpelling(refusal) {
    expect first_long == refusal.index
    return
  }

  expect first_long is none
  expect_keyed_as_model(stored, table, names, [typed])
}

test "typing may pass the longest spelling at any byte of a letter" {
  table = table_of([('x', "𠮷𠮷𠮷𠮷"), ('.', "")])
  opening = "A".repeat(each(237..=254))
  endings: List<Text> = ["", " ", "A", "ä", "𠮟", "𠮷", "x", "\0", ".", "..A"]
  texts = endings.flat_map(first => endings.map(second => opening + first + second))
  names = texts.filter(text => spelling_of(table, text).size <= 254)
  expect_keyed_as_model(encode_keyed(table, names), table, names, texts)
}
