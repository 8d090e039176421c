// The lists and the steps that several files of tests share.

import sim
import ./columns
import ./header
import ./keys { Keys }
import ./rows
import ./streets { Guide, encode }

// The first version stored every list in rows, and those have to go on working.
pub fn in_each_layout(names: [Text]) -> List<List<u8>> { [encode(names), rows.write(names)] }

// These fill three blocks, and have an empty name, duplicates, names that begin others, letters of
// every size, and sizes that take two bytes to store in rows.
pub fn sample_names() -> List<Text> {
  long = "LLAN".repeat(33)
  var names: List<Text> = [
    "",
    "ELM",
    "ELM",
    "ELM ST",
    "BÄR",
    "BÖE",
    "銀座",
    "銀杏",
    "𠮷田",
    long,
    long + "DAF",
  ]
  for number in 0..25 { names.push("ROUTE {number}") }
  names.sorted()
}

pub fn any_letter() -> Str {
  sim.one_of(["\0", " ", "A", "B", "Z", "Ä", "Ö", "東", "松", "𠮷", "𠮟"])
}

// Each name branches off an earlier one. Some have long tails, and some have enough copies to make
// a beginning busy, or to carry a hop past its window.
pub fn branching_names(count: Size) -> List<Text> {
  var names: List<Text> = [any_letter()]
  while names.size < count {
    parent = names[Sim.below(names.size)]
    var name: Text = parent.first_chars(Sim.below(min(parent.char_count(), 36) + 1))
    for _ in 0..Sim.below(if Sim.below(8) == 0 { 25 } else { 4 }) { name.add(any_letter()) }
    names.grow_by(if Sim.below(100) == 0 { Sim.below(150) } else { 1 }, name)
  }

  names.sorted()
}

pub const mixed_names: List<Text> = [
  "St. John's Road", "Mühlenweg", "Muhlenweg", "Mulde", "St John", "Mühlenweg",
  "Karl - Marx-Straße",
]

// Returns the names, and the caller's index of each.
pub fn listing_of(stored: [u8]) -> (List<Text>, List<Size>) {
  guide = Guide.open(stored)
  (guide.names().list(), List.filled_by(guide.name_count(), at => guide.callers_index(at)))
}

// Returns a sealed list in columns, which has no directory.
pub fn written_in_columns(names: [Text]) -> List<u8> {
  var stored = columns.write(names) else panic("these names fit")
  header.seal(edit stored)
  stored
}

pub fn spelled_by(table: Keys, text: Str) -> Text {
  var buffer = keys.blank_buffer()
  size = table.spell(text, edit buffer)
  buffer[..size].utf8() else panic("a spelling isn't text")
}
