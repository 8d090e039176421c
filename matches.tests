// Searches of plain lists, in each layout.

import sim
import ./helpers { any_letter, branching_names, in_each_layout, sample_names }
import ./slow_scan { expect_all_typing_same_as_scan, expect_same_as_scan }

test "a name that begins another matches along with it" {
  stored = encode(["ASH", "ELM", "ELM ST", "ELMS", "OAK"])
  guide = Guide.open(stored)
  expect guide.search("EL") is Matches { first: 1, end: 4, is_whole_name: false, .. }
  expect guide.search("ELM") is Matches { first: 1, end: 4, is_whole_name: true, .. }
  expect guide.search("ELMO") is Matches { first: 3, end: 3, is_whole_name: false, .. }
  expect guide.search("") is Matches { first: 0, end: 5, is_whole_name: false, .. }
  expect guide.search("elm").count() == 0
}

test "a name that begins another still offers the other's letters" {
  stored = encode(["ELM", "ELM", "ELM ST", "ELMS", "ELMÄ", "ELMÖ", "OAK"])
  guide = Guide.open(stored)
  expect guide.search("").letters().list() == ['E', 'O']
  expect guide.search("ELM").letters().list() == [' ', 'S', 'Ä', 'Ö']
  expect guide.search(each("ELMS", "ELK", "PINE")).letters().count() == 0
}

test "there's no limit on how many letters can follow" {
  names = List.filled_by(300, i => "{Char.of(u32(0x4e00 + i)) else panic("it's a Chinese letter")}")
  stored = encode(names)
  expect Guide.open(stored).search("").letters().map(letter => "{letter}") == names
}

fn matches_for_elm(stored: [u8]) -> Matches {
  guide = Guide.open(stored)
  var typed = "EL"
  typed.add("M")
  guide.search(typed)
}

test "matches borrow only the stored bytes, and their letters can be listed twice" {
  stored = in_each_layout(["ELM", "ELMS"])[each(0, 1)]
  matches = matches_for_elm(stored)
  for _ in 0..2 { expect matches.letters().list() == ['S'] }
}

test "each run through the letters keeps its own place, and stays ended" {
  stored = in_each_layout(["ELM A", "ELM B", "ELM C"])[each(0, 1)]
  matches = Guide.open(stored).search("ELM ")
  var first = matches.letters()
  expect first.next() == 'A'

  var second = matches.letters()
  expect second.next() == 'A'
  expect first.next() == 'B'
  expect first.next() == 'C'
  for _ in 0..5 { expect first.next() is none }
  expect second.next() == 'B'
}

test "the sample answers as a scan does" {
  expect_all_typing_same_as_scan(sample_names(), " 5LÜ銀𠮷")
}

test "any text answers as a scan does" (unsorted: List<Text>, typed: Text) {
  names = unsorted.sorted()
  for stored in in_each_layout(names) { expect_same_as_scan(Guide.open(stored), names, typed) }
}

// With so few letters, names often begin each other. Some of the letters differ only in their last
// byte, and copies of a name carry it past restart points.
table Key  | letter: Str {
  zero     | "\0"
  a        | "A"
  a_umlaut | "Ä"
  o_umlaut | "Ö"
  east     | "東"
  pine     | "松"
}

type Copies = Int where 1 <= it <= 20
data Street { keys: [Key?; 4], copies: Copies }

test "lists full of overlaps answer as a scan does" (streets: List<Street>) {
  names = streets.flat_map(street => {
    var name = ""
    for key in street.keys { name.add(key?.letter else "") }
    List.filled(street.copies, name)
  })

  expect_all_typing_same_as_scan(names.sorted(), "AÖ")
}

test "a run may start and end anywhere in a block" {
  before = each(0, 1, 15, 16, 17)
  after = each(0, 1, 40)
  for size in 1..=130 {
    names: List<Text> =
      List.filled(before, "A") + List.filled(size, "AB") + List.filled(after, "AC")
    expect_all_typing_same_as_scan(names, "")
  }
}

test "names may be of any length, and only the longest put a list in rows" {
  size = each(31, 32, 33, 64, 65, 254, 255, 300)
  opening = "A".repeat(size - 2)
  names: List<Text> = ["A", opening, opening + "AA", opening + "Ä", opening + "Ö", "B"]
  expect encode(names).starts_with(if size < 255 { "SLC2" } else { "SLG1" })
  expect_all_typing_same_as_scan(names, " AÜ")
}

test "the longest name that fits in columns may be a busy one" {
  long = "A".repeat(254)
  names = List.filled(directory.max_bucket_size + 1, long)
  stored = encode(names)
  for typed in [long[..253], long, long + "A", long[..253] + "B"] {
    expect_same_as_scan(Guide.open(stored), names, typed)
  }
}

test "lists with busy beginnings answer as a scan does" (size: u8) {
  names = branching_names(3 * Int(size))
  stored = encode(names)
  guide = Guide.open(stored)
  expect guide.names().list() == names
  for _ in 0..40 {
    index = Sim.below(names.size)
    expect guide.names_in(index, index + 1).list() == [names[index]]
    typed = names[index].first_chars(Sim.below(names[index].char_count() + 1))
    expect_same_as_scan(guide, names, typed)
    expect_same_as_scan(guide, names, "{typed}{any_letter()}")
    expect_same_as_scan(guide, names, "{typed}{any_letter()}{any_letter()}")
  }
}
