// Rules about more than one call.

import crc
import ./model/column_format
import ./model/directory_format { is_directory }
import ./model/listing { all_fit, arranged, is_order, spellings_of }
import ./model/row_format
import ./model/scan
import ./model/spelling { is_good, spelled }
import ./proofs/column_entries
import ./proofs/filling_in
import ./proofs/key_entries
import ./proofs/row_writing
import ./header
import ./keyed
import ./rows
import ./streets { Guide, KeyEntry }

// Any names that are in order can be stored and opened, and are then listed as they were.
pub fn listed_after_storing(names: [Text]) -> List<Text> {
  claim succeeds == names.is_sorted()
  claim if succeeds { result == names }
  claim never panics

  stored = streets.encode(names)
  var listed = List<Text>()
  for name in Guide.open(stored).names() {
    invariant listed + _rest.remaining() == names

    listed.push(name)
  }

  listed
}

// The whole answer to a keystroke. The tests compare these too.
pub data Screen {
  first: Size,
  end: Size,
  is_whole_name: Bool = false,
  letters: List<Char> = [],
  fill: Text = "",
}

// A driver then sees just what a scan of those names would give.
pub fn typed_after_storing(names: [Text], typed: Str) -> Screen {
  claim succeeds == names.is_sorted()
  claim if succeeds {
    scan.is_range(names, typed, result.first, result.end)
      and result.is_whole_name == names.has(typed)
      and scan.are_next_letters(names, typed, result.letters)
      and scan.is_fill(names, typed, result.fill)
  }

  claim never panics

  stored = streets.encode(names)
  screen_of(Guide.open(stored), typed)
}

spec fn Screen.is_for(self, names: [[u8]], typed: [u8]) -> Bool {
  scan.is_range(names, typed, @first, @end)
    and @is_whole_name == names.has(typed)
    and scan.are_next_letters(names, typed, @letters)
    and scan.is_fill(names, typed, @fill)
}

pub fn screen_of(guide: Guide, typed: Str) -> Screen {
  claim result.is_for(guide.spellings(), guide.spelled(typed))

  matches = guide.search(typed)
  var letters = List<Char>()
  for letter in matches.letters() {
    invariant letters + _rest.remaining() == matches.offered()

    letters.push(letter)
  }

  Screen {
    first: matches.first,
    end: matches.end,
    is_whole_name: matches.is_whole_name,
    letters,
    fill: matches.fill(),
  }
}

pub data KeyedUse { names: List<Text>, indexes: List<Int>, screen: Screen }

// The same for a keyed list, which is stored, opened, listed and searched.
pub fn used_after_keying(table: [KeyEntry], names: [Text], typed: Str) -> KeyedUse {
  claim succeeds == (is_good(table) and all_fit(table, names))

  // Every name comes back exactly once, as written, with the index that the caller gave it.
  claim if succeeds {
    is_permutation(result.indexes, range_list(0, names.size))
      and result.names == arranged(names, result.indexes)
  }

  claim if succeeds { is_order(result.indexes, spellings_of(table, names), names) }
  claim if succeeds {
    result.screen.is_for(spellings_of(table, result.names), spelled(table, typed))
  }

  claim never panics

  stored = streets.encode_keyed(table, names)
  guide = Guide.open(stored)
  var listed = List<Text>(), indexes = List<Int>()
  for name in guide.names() {
    invariant listed + _rest.remaining() == guide.listed_names()
    invariant indexes == guide.indexes()[..listed.size]

    indexes.push(guide.callers_index(listed.size))
    listed.push(name)
  }

  proof {
    key_entries.same_spellings(table, guide.table(), names)
    key_entries.same_spellings(table, guide.table(), listed)
    key_entries.same_spelling(table, guide.table(), typed)
    prove indexes == guide.indexes(), guide.spellings() == spellings_of(table, listed)
  }

  KeyedUse { names: listed, indexes, screen: screen_of(guide, typed) }
}

// Typing a name as it's written always finds it.
pub proof fn every_name_is_found(guide: Guide, position: Size, name: Str) {
  require position < guide.listed_names().size, guide.listed_names()[position] == name.bytes

  claim guide.search(name).is_whole_name
  claim guide.search(name).first <= position < guide.search(name).end
}

// A driver who spells any of the names never meets a grey key.
pub proof fn every_name_can_be_typed(guide: Guide, typed: Str, letter: Char, rest: Str) {
  require guide.spellings().has("{typed}{letter}{rest}".bytes)

  claim guide.search(typed).offered().has(letter)

  if guide.spellings().find_where(name => name == "{typed}{letter}{rest}".bytes) is some(position) {
    prove guide.spelled("") == []
    streets.typing_on(guide, position, "", typed)
  }
}

// A key that's lit never leaves the driver with no names to choose from.
pub proof fn no_lit_key_is_a_dead_end(guide: Guide, typed: Str, letter: Char, longer: Str) {
  require guide.search(typed).offered().has(letter), longer == "{typed}{letter}"

  claim guide.search(longer).count() > 0

  wanted = guide.spelled(typed) + "{letter}"
  if guide.spellings().find_where(name => name.starts_with(wanted)) is some(position) {
    streets.typing_on(guide, position, typed, "{letter}")
  }
}

// Adding the fill leaves the driver just the same names to choose from, and nothing more to fill
// in.
pub proof fn filling_in_loses_no_name(guide: Guide, typed: Str, longer: Str) {
  require longer.bytes == typed.bytes + guide.search(typed).fill().bytes

  claim guide.search(longer).first == guide.search(typed).first
  claim guide.search(longer).end == guide.search(typed).end
  claim guide.search(longer).fill().size == 0

  (before, after) = (guide.search(typed), guide.search(longer))
  (names, so_far) = (guide.spellings(), guide.spelled(typed))
  unfold scan.is_fill(names, so_far, before.fill())
  if before.first < before.end {
    streets.typing_on(guide, before.first, typed, before.fill())
    filling_in.same_range(
      names,
      so_far,
      before.fill(),
      before.first,
      before.end,
      after.first,
      after.end,
    )
    filling_in.nothing_after(names, so_far, before.fill(), after.fill())
  }
}

// There's a fill just when one key is lit and the driver can't stop here, and it begins with that
// key.
pub proof fn only_a_forced_key_is_filled_in(guide: Guide, typed: Str) {
  spec matches = guide.search(typed)

  claim (matches.fill().size > 0) == (matches.offered().size == 1 and not matches.is_whole_name)
  claim if matches.fill().size > 0 { matches.fill().starts_with("{matches.offered()[0]}") }

  streets.spelled_is_text(guide, typed)
  filling_in.as_the_keys(guide.spellings(), guide.spelled(typed), matches.fill(), matches.offered())
}

fn opens(stored: [u8]) -> Bool {
  _ = Guide.open(stored) catch _ { return false }
  true
}

pub proof fn a_changed_byte_is_refused(stored: [u8], damaged: [u8], at: Size, byte: u8) {
  require at < stored.size, byte != stored[at], damaged == stored.with_item_at(at, byte)

  claim if opens(stored) { not opens(damaged) }

  // The checksum covers the bytes from 8 on. The earlier ones are the magic and the checksum
  // itself.
  if at >= 8 { crc.crc32_shows_change(0, stored[8..], at - 8, byte) }
}

// So a list is refused if it's cut short or added to, even if its checksum is then mended.
pub proof fn only_one_size_opens(short: [u8], long: [u8]) {
  require 16 <= short.size < long.size, short[..4] == long[..4], short[8..] == long[8..short.size]

  claim not (opens(short) and opens(long))

  if Guide.open(short) returns a and Guide.open(long) returns b {
    prove a.is_keyed() == b.is_keyed()
    if a.is_keyed() {
      keyed.same_size(short, long)
    } else {
      same_size(short, a.listed_names(), long, b.listed_names())
    }
  }
}

proof fn same_size(short: [u8], names: [[u8]], long: [u8], others: [[u8]]) {
  require 16 <= short.size <= long.size, short[..4] == long[..4], short[8..] == long[8..short.size]
  require streets.holds(short, names), streets.holds(long, others)
  claim short.size == long.size

  prove header.count_in(short) == header.count_in(long)

  if rows.is_stored(short, names) {
    at = row_format.entries_at(names.size)
    row_writing.offsets_stay(short[at..], long[at..], names.size)
  } else {
    column_entries.holds_alike(short, long, names)
    column_entries.read_back(long, names)
    column_entries.read_back(long, others)
  }
}
