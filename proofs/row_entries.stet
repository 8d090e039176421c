// Reads names out of any bytes, as opening does, and shows that its checks pass just when the bytes
// hold those names in rows.

import leb128
import ../model/row_format { has_restart, has_row, holds, offset_of, row_at, share_letters }
import ./letters { letter_end }
import ./order { agree, byte_at, name_at }

pub spec fn name_in(entries: [u8], i: Int) -> [u8] {
  decreases max(i + 1, 0)

  if i < 0 { return [] }
  previous = name_in(entries, i - 1)
  row = row_at(entries, offset_of(entries, i)) else return []
  previous[..min(row.shared, previous.size)] + entries[row.start..row.next]
}

pub spec fn names_held(entries: [u8], count: Int) -> [[u8]] {
  opaque

  claim result.size == max(count, 0)
  claim every i in 0..count { result[i] == name_in(entries, i) }

  range_list(0, count).map(i => name_in(entries, i))
}

// What opening checks of an entry, apart from its order.
pub spec fn passes(table: [u8], entries: [u8], i: Int) -> Bool {
  opaque

  (previous, at) = (name_in(entries, i - 1), offset_of(entries, i))
  row = row_at(entries, at) else return false
  if not previous.is_boundary(row.shared) { return false }
  (replaced, remainder) = (previous[row.shared..], entries[row.start..row.next])
  is_utf8(remainder)
    and has_restart(table, i, at)
    and if i % 16 == 0 { row.shared == 0 } else { share_letters(replaced, remainder, 0) }
}

// The name at `i` sorts before the one above it.
pub spec fn falls(entries: [u8], i: Int) -> Bool {
  name_in(entries, i).less(name_in(entries, i - 1))
}

pub spec fn is_good(table: [u8], entries: [u8], names: [[u8]], i: Int) -> Bool {
  has_row(entries, offset_of(entries, i), names, i)
    and has_restart(table, i, offset_of(entries, i))
    and is_utf8(name_at(names, i))
}

pub proof fn entry(table: [u8], entries: [u8], names: [[u8]], i: Int) {
  require holds(table, entries, names), 0 <= i < names.size
  claim is_good(table, entries, names, i), is_utf8(name_at(names, i - 1))
}

// What follows the shared letters says all that the whole names do.
proof fn after_shared(previous: [u8], name: [u8], shared: Int) {
  spec replaced = previous[shared..]
  spec remainder = name[shared..]

  require is_utf8(previous),
    0 <= shared <= min(previous.size, name.size),
    previous.is_boundary(shared)
  require previous[..shared] == name[..shared]

  claim is_utf8(remainder) == (is_utf8(name) and name.is_boundary(shared))
  claim share_letters(replaced, remainder, 0) == share_letters(previous, name, shared)

  if is_utf8(remainder) { utf8_join(name[..shared], remainder) }
}

proof fn passing_entries(table: [u8], entries: [u8], count: Int, i: Int) {
  spec names = names_held(entries, count)

  require 0 <= i < count, every j in 0..count { passes(table, entries, j) }
  decreases i

  claim is_good(table, entries, names, i)

  if i > 0 { passing_entries(table, entries, count, i - 1) }
  unfold passes(table, entries, i)
  if row_at(entries, offset_of(entries, i)) is some(row) {
    after_shared(name_at(names, i - 1), names[i], row.shared)
  }
}

proof fn held_entries(table: [u8], entries: [u8], names: [[u8]], i: Int) {
  require holds(table, entries, names), 0 <= i < names.size
  decreases i
  claim name_in(entries, i) == names[i], passes(table, entries, i)

  if i > 0 { held_entries(table, entries, names, i - 1) }
  entry(table, entries, names, i)
  (previous, name) = (name_at(names, i - 1), names[i])
  if row_at(entries, offset_of(entries, i)) is some(row) {
    after_shared(previous, name, row.shared)
  }
}

// Each byte of a name is stored in its own entry, or in an earlier one.
pub proof fn name_fits(table: [u8], entries: [u8], names: [[u8]], i: Int) {
  require holds(table, entries, names), 0 <= i < names.size
  decreases i
  claim names[i].size <= offset_of(entries, i + 1) <= entries.size

  if i > 0 { name_fits(table, entries, names, i - 1) }
}

// The bytes decide the names.
pub proof fn read_back(table: [u8], entries: [u8], names: [[u8]]) {
  require holds(table, entries, names)
  claim names_held(entries, names.size) == names

  prove every i in 0..names.size { name_in(entries, i) == names[i] } by {
    held_entries(table, entries, names, i)
  }
}

pub proof fn checks_suffice(table: [u8], entries: [u8], count: Int) {
  spec names = names_held(entries, count)

  require 0 <= count

  claim holds(table, entries, names)
    == (offset_of(entries, count) == entries.size
      and every i in 0..count { passes(table, entries, i) })

  if holds(table, entries, names) {
    prove every i in 0..count { passes(table, entries, i) } by {
      held_entries(table, entries, names, i)
    }
  } else if every i in 0..count { passes(table, entries, i) } {
    prove every i in 0..count { is_good(table, entries, names, i) } by {
      passing_entries(table, entries, count, i)
    }
  }
}

// An entry shares any whole letters that its name has in common with the one before.
pub proof fn shares(previous: [u8], name: [u8], shared: Int, count: Int) {
  require is_utf8(previous), share_letters(previous, name, shared), previous.is_boundary(count)
  claim (shared >= count) == agree(previous, name, count)
}

pub proof fn short_row(entries: [u8], at: Int) {
  require row_at(entries, at) is not none, entries[at] < 0x80, entries[at + 1] < 0x80
  claim row_at(entries, at) is some(row)
    and row.shared == entries[at]
    and row.start == at + 2
    and row.next == at + 2 + entries[at + 1]

  prove leb128.end(entries[at..], 0) == 1, leb128.end(entries[at + 1..], 0) == 1
  prove leb128.first(entries[at..]) == entries[at],
    leb128.first(entries[at + 1..]) == entries[at + 1]
}
