// What the columns' writer has done after each name.

import ../model/column_format {
  has_entry, holds, lead_at, left_out, low_at, origin_of, restart_at, shared_at, shared_of, size_of,
  tail_at, tails_at,
}
import ../model/scan { is_street_list }
import ./column_entries
import ./order { byte_at, name_at }

// All of an entry but the end of its tail, which is written with the next.
pub spec fn is_written(bytes: [u8], names: [[u8]], i: Int) -> Bool {
  opaque

  (name, shared, count) = (name_at(names, i), shared_of(names, i), names.size)
  name.size <= 254
    and byte_at(bytes, shared_at(i)) == shared
    and (shared == 255 or byte_at(bytes, lead_at(count, i)) == byte_at(name, shared))
    and byte_at(bytes, low_at(count, i)) == tail_at(names, i) % 256
    and (i % 16 != 0
      or (bytes.le32(restart_at(count, i / 16)) is some(at) and at == tail_at(names, i)))
    and every k in left_out(names, i)..name.size {
      byte_at(bytes, origin_of(names, i) + k) == name[k]
    }
}

// Whether a byte belongs to one of the first `done` entries.
pub spec fn is_settled(names: [[u8]], done: Int, at: Int) -> Bool {
  count = names.size
  shared_at(0) <= at < shared_at(done)
    or lead_at(count, 0) <= at < lead_at(count, done)
    or low_at(count, 0) <= at < low_at(count, done)
    or restart_at(count, 0) <= at < restart_at(count, (done + 15) / 16)
    or tails_at(count) <= at < tail_at(names, done)
}

pub proof fn stay_written(before: [u8], after: [u8], names: [[u8]], done: Int) {
  require 0 <= done <= names.size, every i in 0..done { is_written(before, names, i) }
  require done == 0 or every at in 0..tail_at(names, done) {
    if is_settled(names, done, at) { byte_at(after, at) == byte_at(before, at) }
  }

  claim every i in 0..done { is_written(after, names, i) } by {
    at = restart_at(names.size, i / 16)
    if i % 16 == 0 {
      prove every k in 0..4 { byte_at(after, at + k) == byte_at(before, at + k) }
    }
  }
}

pub proof fn all_written(bytes: [u8], names: [[u8]]) {
  spec count = names.size

  require is_street_list(names), every i in 0..count { is_written(bytes, names, i) }
  require bytes.size == size_of(names), byte_at(bytes, shared_at(count)) == 0
  require byte_at(bytes, low_at(count, count)) == tail_at(names, count) % 256

  claim holds(bytes, names)

  prove every i in 0..count { has_entry(bytes, names, i) } by {
    if i + 1 < count { unfold is_written(bytes, names, i + 1) }
  }
}
