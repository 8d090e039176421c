// What the rows' writer has done after each name.

import leb128
import ../model/row_format { has_restart, has_row, holds, offset_of, row_at }
import ../model/scan { are_text }

pub spec fn is_written(table: [u8], entries: [u8], names: [[u8]], offsets: [Int], i: Int) -> Bool {
  require 0 <= i < offsets.size - 1

  has_row(entries, offsets[i], names, i)
    and row_at(entries, offsets[i])?.next == offsets[i + 1]
    and has_restart(table, i, offsets[i])
}

proof fn end_stays(before: [u8], after: [u8], at: Int) {
  require before.is_prefix_of(after), leb128.end(before, at) > 0
  decreases 10 - at
  claim leb128.end(after, at) == leb128.end(before, at)

  if before[at] >= 128 { end_stays(before, after, at + 1) }
}

proof fn value_stays(before: [u8], after: [u8], size: Int) {
  require before.is_prefix_of(after), 0 <= size <= before.size
  decreases size
  claim leb128.value(after, size) == leb128.value(before, size)

  if size > 0 { value_stays(before, after, size - 1) }
}

proof fn number_stays(before: [u8], after: [u8], at: Int) {
  require before.is_prefix_of(after), 0 <= at <= before.size, leb128.end(before[at..], 0) > 0
  claim leb128.end(after[at..], 0) == leb128.end(before[at..], 0)
  claim leb128.first(after[at..]) == leb128.first(before[at..])

  end_stays(before[at..], after[at..], 0)
  value_stays(before[at..], after[at..], leb128.end(before[at..], 0))
}

pub proof fn row_stays(before: [u8], after: [u8], at: Int) {
  require before.is_prefix_of(after), row_at(before, at) is not none
  claim row_at(after, at) == row_at(before, at)

  number_stays(before, after, at)
  number_stays(before, after, at + leb128.end(before[at..], 0))
}

pub proof fn row_was_added(before: [u8], after: [u8], shared: Size, remainder: [u8]) {
  spec shared_bytes = leb128.encoding(shared)
  spec size_bytes = leb128.encoding(remainder.size)

  require remainder.size <= 1 << 56, after == before + shared_bytes + size_bytes + remainder

  claim row_at(after, before.size) is some(row)
    and row.shared == shared
    and row.next == after.size
    and after[row.start..row.next] == remainder
}

pub proof fn all_written(table: [u8], entries: [u8], names: [[u8]], offsets: [Int]) {
  require are_text(names), offsets.size == names.size + 1
  require offsets[0] == 0, offsets[names.size] == entries.size
  require every i in 0..names.size { is_written(table, entries, names, offsets, i) }
  claim holds(table, entries, names)

  prove every i in 0..=names.size { offset_of(entries, i) == offsets[i] }
}

// More bytes after some entries don't move them.
pub proof fn offsets_stay(before: [u8], after: [u8], i: Int) {
  require before.is_prefix_of(after), 0 <= i, offset_of(before, i) >= 0
  decreases i
  claim offset_of(after, i) == offset_of(before, i)

  if i > 0 {
    offsets_stay(before, after, i - 1)
    row_stays(before, after, offset_of(before, i - 1))
  }
}
