// Stores a million invented streets, times 300,000 keystrokes, and checks every answer against a
// scan of the plain list.

import random { Rng }
import streets { Guide }

const street_count = 1_000_000
const keystroke_count = 300_000
const time_limit = 5s

// The size and the checksum that these streets had when they were first stored in columns. Opening
// makes the directory again, so if they changed, the list that was stored then would be refused.
const first_stored_as = (10_162_246, u32(0x43a2_0cc5))

// Real names crowd behind a few openings, and many towns use the same ones.
const openings: List<Text> = ["", "", "", "", "NORTH ", "OLD ", "SAINT ", "RUE DE LA "]
const consonants = "BCDFGHJKLMNPRSTVWZŁŠ"
const vowels = "AAEEIIOOUYÄÉÖ"
const endings: List<Text> = ["", " AVENUE", " CLOSE", " LANE", " ROAD", " STREET", "STRAßE", "WEG"]

fn invent_streets(edit rng: Rng) -> List<Text> {
  alphabets = [consonants.char_list(), vowels.char_list()]
  var names = List<Text>()
  for _ in 0..street_count {
    var name = copy openings[rng.below(openings.size)]
    for position in 0..3 + rng.below(6) {
      letters = alphabets[position % 2]
      name.push_char(letters[rng.below(letters.size)])
    }

    name.add(endings[rng.below(endings.size)])
    names.push(name)
  }

  names.sort()
  names
}

// Returns what's on the screen after each keystroke, as drivers type whole names from a blank one.
// Now and then a driver presses a key that leads nowhere.
fn invent_keystrokes(names: [Text], edit rng: Rng) -> List<Text> {
  var screens = List<Text>()
  while screens.size < keystroke_count {
    name = names[rng.below(names.size)]
    for count in 0..=name.char_count() {
      screens.push(name.first_chars(count))
      if rng.below(20) == 0 { screens.push("{name.first_chars(count)}Q") }
    }
  }

  screens.truncate(keystroke_count)
  screens
}

data Answer {
  first: Size? = none,
  count: Size = 0,
  is_whole_name: Bool = false,
  letters: List<Char> = [],
}

// Answers all of the keystrokes in one pass over the plain list.
fn scan(names: [Text], screens: [Text]) -> Map<Text, Answer> {
  var answers = Map.of(screens, typed => (typed, Answer {}))
  for index, name in names {
    for size in 0..=name.size {
      typed = name.slice(0, size) else continue
      edit answer = answers.get(typed) else continue
      answer.first = answer.first else index
      answer.count += 1
      match name[size..].chars.first() {
        some(letter) => _ = answer.letters.push_unique(letter)
        none => answer.is_whole_name = true
      }
    }
  }

  answers
}

fn ask(guide: Guide, typed: Str) -> Answer {
  matches = guide.search(typed)
  Answer {
    first: if matches.count() > 0 { matches.first } else { none },
    count: matches.count(),
    is_whole_name: matches.is_whole_name,
    letters: matches.letters().list(),
  }
}

fn main() {
  var rng = random.new(1)
  names = invent_streets(edit rng)
  screens = invent_keystrokes(names, edit rng)

  var start = Clock.monotonic()
  stored = streets.encode(names)
  plain_size = names.sum(name => name.size)
  Console.print(
    "encoded {plain_size} bytes of names as {stored.size} in {Clock.monotonic() - start}"
  )

  start = Clock.monotonic()
  guide = Guide.open(stored)
  Console.print("opened {guide.name_count()} names in {Clock.monotonic() - start}")

  start = Clock.monotonic()
  var letter_count = 0
  for typed in screens { letter_count += guide.search(typed).letters().count() }
  elapsed = Clock.monotonic() - start
  Console.print("offered {letter_count} letters for {screens.size} keystrokes in {elapsed}")

  if elapsed > time_limit { panic("the keystrokes took more than {time_limit}") }
  if (stored.size, stored.load_le32(4)) != first_stored_as { panic("the layout has changed") }
  if guide.names().list() != names { panic("the listing isn't the original names") }
  for typed, answer in scan(names, screens) {
    if ask(guide, typed) != answer { panic("the answer for {typed} isn't the scan's") }
  }
}
