// Stores a million invented streets in each layout, times 300,000 keystrokes, and checks every
// answer against a scan of the plain list.

import random { Rng }
import streets { Guide }
import ../bench/invented

const street_count = 1_000_000
const keystroke_count = 300_000
const time_limit = 5s

data Fingerprint { magic: Text, size: Size, checksum: u32 }

// How these streets were stored by the version that brought in each layout. If these changed, a
// list that was stored then might be refused.
const in_columns = Fingerprint { magic: "SLC2", size: 10_162_246, checksum: 0x43a2_0cc5 }
const in_rows = Fingerprint { magic: "SLG1", size: 9_438_419, checksum: 0x1c82_6589 }

// Returns what's on the screen after each keystroke, as drivers type whole names from a blank one.
// Now and then a driver presses a key that leads nowhere.
fn invent_keystrokes(names: [Text], edit rng: Rng) -> List<Text> {
  var screens = List<Text>()
  while screens.size < keystroke_count {
    name = names[rng.below(names.size)]
    for count in 0..=name.char_count() {
      screens.push(name.first_chars(count))
      if rng.below(20) == 0 { screens.push("{name.first_chars(count)}Q") }
    }
  }

  screens.truncate(keystroke_count)
  screens
}

data Answer {
  first: Size? = none,
  count: Size = 0,
  is_whole_name: Bool = false,
  letters: List<Char> = [],
  fill: Text = "",
}

// Answers all of the keystrokes in one pass over the plain list.
fn scan(names: [Text], screens: [Text]) -> Map<Text, Answer> {
  var answers = Map.of(screens, typed => (typed, Answer {}))
  for index, name in names {
    for size in 0..=name.size {
      typed = name.slice(0, size) else continue
      edit answer = answers.get(typed) else continue
      answer.first = answer.first else index
      answer.fill = if answer.count == 0 {
        name[size..]
      } else {
        name[size..].common_prefix(answer.fill)
      }

      answer.count += 1
      match name[size..].chars.first() {
        some(letter) => _ = answer.letters.push_unique(letter)
        none => answer.is_whole_name = true
      }
    }
  }

  answers
}

fn ask(guide: Guide, typed: Str) -> Answer {
  matches = guide.search(typed)
  Answer {
    first: if matches.count() > 0 { matches.first } else { none },
    count: matches.count(),
    is_whole_name: matches.is_whole_name,
    letters: matches.letters().list(),
    fill: matches.fill(),
  }
}

fn try_list(names: [Text], screens: [Text], expected: Fingerprint) {
  var start = Clock.monotonic()
  stored = streets.encode(names)
  plain_size = names.sum(name => name.size)
  Console.print(
    "encoded {plain_size} bytes of names as {stored.size} in {Clock.monotonic() - start}"
  )

  start = Clock.monotonic()
  guide = Guide.open(stored)
  opening_time = Clock.monotonic() - start
  Console.print("opened {guide.name_count()} names in {opening_time}")

  start = Clock.monotonic()
  var letter_count = 0, filled_size = 0
  for typed in screens {
    matches = guide.search(typed)
    letter_count += matches.letters().count()
    filled_size += matches.fill().size
  }

  elapsed = Clock.monotonic() - start
  Console.print("offered {letter_count} letters for {screens.size} keystrokes in {elapsed}")
  Console.print("that includes {filled_size} bytes of fills")

  if opening_time > time_limit { panic("opening took more than {time_limit}") }
  if elapsed > time_limit { panic("the keystrokes took more than {time_limit}") }

  magic = stored[..4].utf8_lossy()
  found = Fingerprint { magic, size: stored.size, checksum: stored.load_le32(4) }
  if found != expected { panic("the layout has changed") }
  if guide.names().list() != names { panic("the listing isn't the original names") }
  for typed, answer in scan(names, screens) {
    if ask(guide, typed) != answer { panic("the answer for {typed} isn't the scan's") }
  }
}

fn main() {
  var rng = random.new(1)
  var names = List.filled_by(street_count, _ => invented.street(edit rng)).sorted()
  screens = invent_keystrokes(names, edit rng)
  try_list(names, screens, in_columns)

  // One name of over 254 bytes puts the whole list in rows. This one sorts last.
  names.push("Ž".repeat(128))
  try_list(names, screens, in_rows)
}
