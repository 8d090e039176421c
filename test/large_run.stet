// The sizes, keystrokes, timing and answers that million.stet and keyed_million.stet share.

import random { Rng }
import streets { Guide }

pub const street_count = 1_000_000
const keystroke_count = 300_000
const time_limit = 5s

// Returns what's on the screen after each keystroke, as drivers type whole names from a blank one.
// Now and then a driver presses a key that leads nowhere.
pub fn invent_keystrokes(names: [Text], edit rng: Rng) -> List<Text> {
  var screens = List<Text>()
  while screens.size < keystroke_count {
    name = names[rng.below(names.size)]
    for count in 0..=name.char_count() {
      screens.push(name.first_chars(count))
      if rng.below(20) == 0 { screens.push("{name.first_chars(count)}Q") }
    }
  }

  screens.truncate(keystroke_count)
  screens
}

// Does a job, and panics if it's over the limit.
pub fn in_time<T, E>(job: Str, work: fn() -> T fails E) -> T {
  start = Clock.monotonic()
  done = work()
  elapsed = Clock.monotonic() - start
  Console.print("{job} took {elapsed}")
  if elapsed > time_limit { panic("{job} took more than {time_limit}") }
  done
}

// How many letters a keystroke offers, and how many bytes its fill has.
pub data Sizes { letters: Size, fill: Size }

pub fn keystroke(guide: Guide, typed: Str) -> Sizes {
  matches = guide.search(typed)
  Sizes { letters: matches.letters().count(), fill: matches.fill().size }
}

pub fn time_keystrokes(screens: [Text], answer: fn(Str) -> Sizes) -> List<Sizes> {
  all = in_time("answering {screens.size} keystrokes", () => screens.map(typed => answer(typed)))
  (letters, fills) = (all.sum(sizes => sizes.letters), all.sum(sizes => sizes.fill))
  Console.print("that's {letters} letters, and {fills} bytes of fills")
  all
}

pub data Answer {
  first: Size,
  end: Size,
  count: Size = 0,
  is_whole_name: Bool = false,
  letters: List<Char> = [],
  fill: Text = "",
}

pub fn ask(guide: Guide, typed: Str) -> Answer {
  matches = guide.search(typed)
  Answer {
    first: matches.first,
    end: matches.end,
    count: matches.count(),
    is_whole_name: matches.is_whole_name,
    letters: matches.letters().list(),
    fill: matches.fill(),
  }
}
