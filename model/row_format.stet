// What it means for bytes to hold some names in rows. rows.stet describes the layout. The numbers
// are written out again here, so that a change to the code's can't be proved.

import leb128
import ../proofs/letters { letter_end }
import ../proofs/order { agree, name_at }
import ./scan { are_text }

// The remainder runs from `start` to `next`.
pub spec data Row { shared: Int, start: Int, next: Int }

pub spec fn row_at(entries: [u8], at: Int) -> Row? {
  opaque

  claim if result is some(row) {
    0 <= row.shared and 0 <= at and at + 2 <= row.start <= row.next <= entries.size
  }

  if not 0 <= at <= entries.size { return none }
  size_at = at + leb128.end(entries[at..], 0)
  start = size_at + leb128.end(entries[size_at..], 0)
  if size_at == at or start == size_at { return none }
  (shared, next) = (leb128.first(entries[at..]), start + leb128.first(entries[size_at..]))
  if shared > 1 << 56 or next > entries.size { return none }
  Row { shared, start, next }
}

// Where an entry begins, or -1 if an earlier one is malformed.
pub spec fn offset_of(entries: [u8], i: Int) -> Int {
  if i <= 0 { 0 } else { row_at(entries, offset_of(entries, i - 1))?.next else -1 }
}

// The names have `shared` bytes of whole letters in common, and no more.
pub spec fn share_letters(previous: [u8], name: [u8], shared: Int) -> Bool {
  0 <= shared
    and previous.is_boundary(shared)
    and name.is_boundary(shared)
    and agree(previous, name, shared)
    and (shared == previous.size or not agree(previous, name, letter_end(previous, shared)))
}

pub spec fn shares_rightly(names: [[u8]], i: Int, shared: Int) -> Bool {
  if i % 16 == 0 {
    shared == 0
  } else {
    share_letters(name_at(names, i - 1), name_at(names, i), shared)
  }
}

pub spec fn has_row(entries: [u8], at: Int, names: [[u8]], i: Int) -> Bool {
  name = name_at(names, i)
  row_at(entries, at) is some(row)
    and shares_rightly(names, i, row.shared)
    and entries[row.start..row.next] == name[row.shared..]
}

pub spec fn has_restart(table: [u8], i: Int, at: Int) -> Bool {
  i % 16 != 0 or (table.le64(i / 16 * 8) is some(listed) and listed == at)
}

pub spec fn holds(table: [u8], entries: [u8], names: [[u8]]) -> Bool {
  opaque

  are_text(names) and offset_of(entries, names.size) == entries.size and every i in 0..names.size {
    has_row(entries, offset_of(entries, i), names, i)
      and has_restart(table, i, offset_of(entries, i))
  }
}

pub spec fn entries_at(count: Int) -> Int { 16 + (count + 15) / 16 * 8 }
