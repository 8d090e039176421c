import sim
import ./helpers {
  any_letter, branching_names, in_each_layout, listing_of, mixed_names, sample_names,
}
import ./proved { Screen, screen_of }
import ./slow_keys { DrawnEntry, Letter, spelling_of, table_of }
import ./slow_scan { expect_all_typing_same_as_scan, expect_keyed_as_model, expect_same_as_scan }

test "names that are out of order are refused" {
  expect encode(["ASH", "OAK", "ELM"]) fails Unsorted { index: 2 }
  expect encode(["ELM ST", "ELM"]) fails Unsorted { index: 1 }
  expect encode(["ÄHRE", "ZAUN"]) fails Unsorted { index: 1 }
}

test "just the lists that are out of order are refused, wherever two names first differ" {
  opening = "A".repeat(each(0..=40))
  endings: List<Text> = ["", "\0", "A", "AB", "B", "Ä", "Ö"]
  for first in endings {
    for second in endings {
      names: List<Text> = [opening + first, opening + second]
      if second < first {
        expect encode(names) fails Unsorted { index: 1 }
      } else {
        stored = encode(names)
        expect stored.starts_with("SLC2") and Guide.open(stored).names().list() == names
      }
    }
  }
}

test "listing everything returns the original names" (unsorted: List<Text>) {
  names = unsorted.sorted()
  for stored in in_each_layout(names) {
    guide = Guide.open(stored)
    expect guide.name_count() == names.size
    expect guide.names().list() == names
  }
}

test "any range of names can be listed" {
  names = sample_names()
  stored = in_each_layout(names)[each(0, 1)]
  guide = Guide.open(stored)
  for end in 0..=names.size {
    for first in 0..=end {
      expect guide.names_in(first, end).list() == names[first..end]
    }
  }
}

test "an empty range can be listed at the end of a full block, or of an empty list" {
  count = each(0, 16)
  stored = in_each_layout(List.filled(count, "OAK"))[each(0, 1)]
  expect Guide.open(stored).names_in(count, count).count() == 0
}

test "a name that begins another matches along with it" {
  stored = encode(["ASH", "ELM", "ELM ST", "ELMS", "OAK"])
  guide = Guide.open(stored)
  expect guide.search("EL") is Matches { first: 1, end: 4, is_whole_name: false, .. }
  expect guide.search("ELM") is Matches { first: 1, end: 4, is_whole_name: true, .. }
  expect guide.search("ELMO") is Matches { first: 3, end: 3, is_whole_name: false, .. }
  expect guide.search("") is Matches { first: 0, end: 5, is_whole_name: false, .. }
  expect guide.search("elm").count() == 0
}

test "a name that begins another still offers the other's letters" {
  stored = encode(["ELM", "ELM", "ELM ST", "ELMS", "ELMÄ", "ELMÖ", "OAK"])
  guide = Guide.open(stored)
  expect guide.search("").letters().list() == ['E', 'O']
  expect guide.search("ELM").letters().list() == [' ', 'S', 'Ä', 'Ö']
  expect guide.search(each("ELMS", "ELK", "PINE")).letters().count() == 0
}

test "the sample answers as a scan does" {
  expect_all_typing_same_as_scan(sample_names(), " 5LÜ銀𠮷")
}

test "any text answers as a scan does" (unsorted: List<Text>, typed: Text) {
  names = unsorted.sorted()
  for stored in in_each_layout(names) { expect_same_as_scan(Guide.open(stored), names, typed) }
}

// With so few letters, names often begin each other. Some of the letters differ only in their last
// byte, and copies of a name carry it past restart points.
table Key  | letter: Str {
  zero     | "\0"
  a        | "A"
  a_umlaut | "Ä"
  o_umlaut | "Ö"
  east     | "東"
  pine     | "松"
}

type Copies = Int where 1 <= it <= 20
data Street { keys: [Key?; 4], copies: Copies }

test "lists full of overlaps answer as a scan does" (streets: List<Street>) {
  names = streets.flat_map(street => {
    var name = ""
    for key in street.keys { name.add(key?.letter else "") }
    List.filled(street.copies, name)
  })

  expect_all_typing_same_as_scan(names.sorted(), "AÖ")
}

test "a run may start and end anywhere in a block" {
  before = each(0, 1, 15, 16, 17)
  after = each(0, 1, 40)
  for size in 1..=130 {
    names: List<Text> =
      List.filled(before, "A") + List.filled(size, "AB") + List.filled(after, "AC")
    expect_all_typing_same_as_scan(names, "")
  }
}

test "there's no limit on how many letters can follow" {
  names = List.filled_by(300, i => "{Char.of(u32(0x4e00 + i)) else panic("it's a Chinese letter")}")
  stored = encode(names)
  expect Guide.open(stored).search("").letters().map(letter => "{letter}") == names
}

test "names may be of any length, and only the longest put a list in rows" {
  size = each(31, 32, 33, 64, 65, 254, 255, 300)
  opening = "A".repeat(size - 2)
  names: List<Text> = ["A", opening, opening + "AA", opening + "Ä", opening + "Ö", "B"]
  expect encode(names).starts_with(if size < 255 { "SLC2" } else { "SLG1" })
  expect_all_typing_same_as_scan(names, " AÜ")
}

test "the longest name that fits in columns may be a busy one" {
  long = "A".repeat(254)
  names = List.filled(directory.max_bucket_size + 1, long)
  stored = encode(names)
  for typed in [long[..253], long, long + "A", long[..253] + "B"] {
    expect_same_as_scan(Guide.open(stored), names, typed)
  }
}

test "lists with busy beginnings answer as a scan does" (size: u8) {
  names = branching_names(3 * Int(size))
  stored = encode(names)
  guide = Guide.open(stored)
  expect guide.names().list() == names
  for _ in 0..40 {
    index = Sim.below(names.size)
    expect guide.names_in(index, index + 1).list() == [names[index]]
    typed = names[index].first_chars(Sim.below(names[index].char_count() + 1))
    expect_same_as_scan(guide, names, typed)
    expect_same_as_scan(guide, names, "{typed}{any_letter()}")
    expect_same_as_scan(guide, names, "{typed}{any_letter()}{any_letter()}")
  }
}

fn matches_for_elm(stored: [u8]) -> Matches {
  guide = Guide.open(stored)
  var typed = "EL"
  typed.add("M")
  guide.search(typed)
}

test "matches borrow only the stored bytes, and their letters can be listed twice" {
  stored = in_each_layout(["ELM", "ELMS"])[each(0, 1)]
  matches = matches_for_elm(stored)
  for _ in 0..2 { expect matches.letters().list() == ['S'] }
}

test "a keyed list is ordered by spelling, then by the name, and then by the caller's index" {
  expect listing_of(encode_keyed(latin_table(), mixed_names))
    == (
      [
        "Karl - Marx-Straße", "Muhlenweg", "Mühlenweg", "Mühlenweg", "Mulde", "St John",
        "St. John's Road",
      ],
      [6, 2, 1, 5, 3, 4, 0],
    )
  expect listing_of(encode_keyed([], ["b", "B", "a"])) == (["B", "a", "b"], [1, 2, 0])
}

test "what's typed is spelled too, however long it is" {
  stored = encode_keyed(latin_table(), mixed_names)
  guide = Guide.open(stored)
  expect screen_of(guide, "") == Screen { first: 0, end: 7, letters: ['K', 'M', 'S'] }
  for typed in ["MU", "mü", " m.u", "mu\u{308}", ".".repeat(100_000) + "mu"] {
    expect screen_of(guide, typed) == Screen { first: 1, end: 5, letters: ['H', 'L'] }
  }

  expect screen_of(guide, "MZ") == Screen { first: 5, end: 5 }
  expect screen_of(guide, "M".repeat(100_000)) == Screen { first: 1, end: 1 }
  expect screen_of(guide, "st. john")
    == Screen { first: 5, end: 7, is_whole_name: true, letters: ['S'] }
  expect screen_of(guide, "ST JOHN ") == Screen { first: 6, end: 6 }
  expect screen_of(guide, "karl--")
    == Screen { first: 0, end: 1, letters: ['M'], fill: "MARX STRASSE" }
  expect screen_of(guide, "KARL MARX STRAS")
    == Screen { first: 0, end: 1, letters: ['S'], fill: "SE" }
  expect screen_of(guide, "karl marx straß")
    == Screen { first: 0, end: 1, letters: ['E'], fill: "E" }
}

test "an altered table is stored with the list" {
  var table = latin_table()
  for edit entry in table {
    if entry.letter == 'ü' { entry.spelling = "UE" }
  }

  stored = encode_keyed(table, ["Mühle", "Muff", "Muehle"])
  expect listing_of(stored) == (["Muehle", "Mühle", "Muff"], [2, 0, 1])
  expect screen_of(Guide.open(stored), "MU") == Screen { first: 0, end: 3, letters: ['E', 'F'] }
  expect screen_of(Guide.open(stored), "mü")
    == Screen { first: 0, end: 2, letters: ['H'], fill: "HLE" }
}

test "the first spelling of over 254 bytes is refused, once the table has passed" {
  long = "ß".repeat(128)
  expect encode_keyed(latin_table(), ["Elm", long, "A".repeat(255)]) fails LongSpelling { index: 1 }
  expect encode_keyed(latin_table(), ["A".repeat(254) + "-"]) fails LongSpelling { index: 0 }
  expect encode_keyed(table_of([('a', "A"), ('B', "B")]), [long]) fails BadKeyEntry { index: 1 }
}

test "a name as written may be any length" {
  name = each("ß".repeat(127), "é".repeat(254), "Elm" + "- ".repeat(50_000))
  (listed, indexes) = listing_of(encode_keyed(latin_table(), ["Elm", name]))
  expect (listed, indexes)
    == if name.starts_with("é") { ([name, "Elm"], [1, 0]) } else { (["Elm", name], [0, 1]) }
}

test "a spelling may be empty, and so may a keyed list" {
  stored = encode_keyed(latin_table(), ["A", "...", ""])
  expect listing_of(stored) == (["", "...", "A"], [2, 1, 0])
  expect screen_of(Guide.open(stored), "")
    == Screen { first: 0, end: 3, is_whole_name: true, letters: ['A'] }

  empty = encode_keyed(latin_table(), [])
  expect screen_of(Guide.open(empty), each("", "a")) == Screen { first: 0, end: 0 }
}

test "in a plain list, the caller's index is the position" {
  for stored in in_each_layout(["ASH", "ELM", "ELM"]) { expect listing_of(stored).1 == [0, 1, 2] }
}

test "keyed lists full of overlaps answer as the model does" (
  entries: List<DrawnEntry>,
  drawn: List<[Letter?; 4]>,
  typed: List<Letter?>,
) {
  (table, names) = (slow_keys.good_table(entries), drawn.map(name => slow_keys.text_of(name)))
  expect_keyed_as_model(encode_keyed(table, names), table, names, [slow_keys.text_of(typed)])
}

test "any text answers as the model does with the Latin table" (names: List<Text>, typed: Text) {
  table = latin_table()
  first_long = names.find_where(name => spelling_of(table, name).size > 254)
  stored = encode_keyed(table, names) catch LongSpelling(refusal) {
    expect first_long == refusal.index
    return
  }

  expect first_long is none
  expect_keyed_as_model(stored, table, names, [typed])
}

test "typing may pass the longest spelling at any byte of a letter" {
  table = table_of([('x', "𠮷𠮷𠮷𠮷"), ('.', "")])
  opening = "A".repeat(each(237..=254))
  endings: List<Text> = ["", " ", "A", "ä", "𠮟", "𠮷", "x", "\0", ".", "..A"]
  texts = endings.flat_map(first => endings.map(second => opening + first + second))
  names = texts.filter(text => spelling_of(table, text).size <= 254)
  expect_keyed_as_model(encode_keyed(table, names), table, names, texts)
}
