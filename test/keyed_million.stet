// Stores a million invented streets in mixed case as a keyed list, checks its size and speed, and
// compares its answers with those of a plain list of the spellings, which million.stet checks. The
// list is then handed over, and timed again.

import random { Rng }
import streets { Guide, OwnedGuide }
import ./large_run {
  Sizes, ask, in_time, invent_keystrokes, keystroke, street_count, time_keystrokes,
}

// Each piece is given as written and as spelled, so the package's table isn't used to check itself.
type Pieces = List<(Text, Text)>

const openings: Pieces = [
  ("", ""),
  ("", ""),
  ("", ""),
  ("", ""),
  ("North ", "NORTH "),
  ("St. ", "ST "),
  ("Karl-", "KARL "),
  ("Rue de l’", "RUE DE L"),
]

const capitals = letter_pairs("BCDFGHJKLMNPRSTVWZŁŠ", "BCDFGHJKLMNPRSTVWZLS")
const consonants = letter_pairs("bcdfghjklmnprstvwzłš", "BCDFGHJKLMNPRSTVWZLS")
const vowels = letter_pairs("aaeeiioouyäéö", "AAEEIIOOUYAEO")

const endings: Pieces = [
  ("", ""),
  (" Avenue", " AVENUE"),
  ("'s Close", "S CLOSE"),
  (" Lane", " LANE"),
  (" Road", " ROAD"),
  (" - Allee", " ALLEE"),
  ("straße", "STRASSE"),
  ("weg", "WEG"),
]

fn letter_pairs(written: Str, spelled: Str) -> Pieces {
  letters = written.char_list()
  List.filled_by(letters.size, at => ("{letters[at]}", "{Char(spelled[at])}"))
}

data Street { spelling: Text, name: Text, index: Size }

Street is Ordered

fn Street.add_one_of(edit self, pieces: Pieces, edit rng: Rng) {
  (written, spelled) = pieces[rng.below(pieces.size)]
  @name.add(written)
  @spelling.add(spelled)
}

// After the first `new_count` streets, each has the name of an earlier one.
fn invent_streets(new_count: Size, edit rng: Rng) -> List<Street> {
  var all = List<Street>()
  for index in 0..new_count {
    var street = Street { spelling: "", name: "", index }
    street.add_one_of(openings, edit rng)
    street.add_one_of(capitals, edit rng)
    for position in 0..2 + rng.below(6) {
      street.add_one_of(if position % 2 == 0 { vowels } else { consonants }, edit rng)
    }

    street.add_one_of(endings, edit rng)
    all.push(street)
  }

  for index in new_count..street_count { all.push(Street { ..all[rng.below(index)], index }) }
  all
}

// A list holds its table, so the checksums below need the Latin table as it was when they were
// taken.
fn first_latin_table() -> List<streets.KeyEntry> {
  streets.latin_table().filter(entry => {
    entry.letter is 'a'..='z' | '-' | '.' | ',' | '\'' | '’'
      or Int(entry.letter) is 0xc0..=0x17f | 0x218..=0x21b | 0x300..=0x36f
  })
}

fn check_layout(stored: [u8], checksum: u32, plain_size: Size) {
  Console.print("the keyed list has {stored.size} bytes, and the plain one {plain_size}")
  if stored.size > 3 * plain_size { panic("the keyed list is too large") }
  Console.print("its checksum is {stored.load_le32(4).hex(8)}")
  if stored.load_le32(4) != checksum { panic("the layout has changed") }
}

fn check_listing(guide: Guide, sorted: [Street]) {
  if guide.names().list() != sorted.map(street => street.name) { panic("the listing is wrong") }
  for position, street in sorted {
    if guide.callers_index(position) != street.index { panic("a name has the wrong index") }
  }
}

fn check_answers(guide: Guide, screens: [Text], plain: Guide) {
  for typed in screens {
    wanted = ask(plain, typed)
    if ask(guide, typed) != wanted or ask(guide, "-{typed.lower_ascii()}.") != wanted {
      panic("the answer for {typed} isn't the plain list's")
    }
  }
}

fn owned_keystroke(list: OwnedGuide, typed: Str) -> Sizes {
  claim never allocates

  keystroke(list.guide(), typed)
}

fn try_owned(take stored: List<u8>, screens: [Text], plain: Guide) {
  list = in_time("handing over", () => OwnedGuide.open(stored))
  sizes = time_keystrokes(screens, typed => owned_keystroke(list, typed))
  for at, typed in screens {
    wanted = ask(plain, typed)
    if ask(list.guide(), typed) != wanted
        or sizes[at] != (Sizes { letters: wanted.letters.size, fill: wanted.fill.size }) {
      panic("the owned list's answer for {typed} isn't the plain list's")
    }
  }
}

fn try_list(take all: List<Street>, checksum: u32, edit rng: Rng) {
  names = all.map(street => street.name)
  screens = invent_keystrokes(all.map(street => street.spelling), edit rng)

  stored = in_time("storing", () => streets.encode_keyed(first_latin_table(), names))
  guide = in_time("opening", () => Guide.open(stored))
  _ = time_keystrokes(screens, typed => keystroke(guide, typed))

  // The plain list may be taken to have the names or their spellings, so both are tried.
  all.sort()
  stored_spellings = streets.encode(all.map(street => street.spelling))
  check_layout(stored, checksum, min(streets.encode(names.sorted()).size, stored_spellings.size))

  plain = Guide.open(stored_spellings)
  check_listing(guide, all)
  check_answers(guide, screens, plain)
  try_owned(stored, screens, plain)
}

fn main() {
  // The checksums are those of the version that brought in keyed lists. If they changed, a list
  // that was stored then would be refused.
  var rng = random.new(1)
  try_list(invent_streets(street_count, edit rng), 0xd6bc_a60f, edit rng)

  // Here a name is shared by a hundred towns, on average.
  try_list(invent_streets(street_count / 100, edit rng), 0x1030_f8e4, edit rng)
}
