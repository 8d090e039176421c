// Stores a million invented streets in each layout, times 300,000 keystrokes, and checks every
// answer against a scan of the plain list.

import random
import streets { Guide }
import ../bench/invented
import ./large_run {
  Answer, ask, in_time, invent_keystrokes, keystroke, street_count, time_keystrokes,
}

data Fingerprint { magic: Text, size: Size, checksum: u32 }

// How these streets were stored by the version that brought in each layout. If these changed, a
// list that was stored then might be refused.
const in_columns = Fingerprint { magic: "SLC2", size: 10_162_246, checksum: 0x43a2_0cc5 }
const in_rows = Fingerprint { magic: "SLG1", size: 9_438_419, checksum: 0x1c82_6589 }

fn check_layout(stored: [u8], expected: Fingerprint) {
  magic = stored[..4].utf8_lossy()
  found = Fingerprint { magic, size: stored.size, checksum: stored.load_le32(4) }
  if found != expected { panic("the layout has changed") }
}

// Answers all of the keystrokes in one pass over the plain list.
fn scan(names: [Text], screens: [Text]) -> Map<Text, Answer> {
  var answers = Map.of(screens, typed => {
    first = names.partition_point(name => name < typed)
    (typed, Answer { first, end: first })
  })

  for name in names {
    for size in 0..=name.size {
      typed = name.slice(0, size) else continue
      edit answer = answers.get(typed) else continue
      rest = name[size..]
      answer.fill = if answer.count == 0 { rest } else { rest.common_prefix(answer.fill) }
      answer.end += 1
      answer.count += 1
      match rest.chars.first() {
        some(letter) => _ = answer.letters.push_unique(letter)
        none => answer.is_whole_name = true
      }
    }
  }

  answers
}

fn check_answers(guide: Guide, names: [Text], screens: [Text]) {
  if guide.names().list() != names { panic("the listing isn't the original names") }
  for typed, answer in scan(names, screens) {
    if ask(guide, typed) != answer { panic("the answer for {typed} isn't the scan's") }
  }
}

fn try_list(names: [Text], screens: [Text], expected: Fingerprint) {
  start = Clock.monotonic()
  stored = streets.encode(names)
  Console.print("encoding {stored.size} bytes took {Clock.monotonic() - start}")

  guide = in_time("opening", () => Guide.open(stored))
  _ = time_keystrokes(screens, typed => keystroke(guide, typed))
  check_layout(stored, expected)
  check_answers(guide, names, screens)
}

fn main() {
  var rng = random.new(1)
  var names = List.filled_by(street_count, _ => invented.street(edit rng)).sorted()
  screens = invent_keystrokes(names, edit rng)
  try_list(names, screens, in_columns)

  // One name of over 254 bytes puts the whole list in rows. This one sorts last.
  names.push("Ž".repeat(128))
  try_list(names, screens, in_rows)
}
