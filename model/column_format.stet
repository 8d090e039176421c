// What it means for bytes to hold some names in columns. columns.stet describes the layout. The
// numbers are written out again here, so that a change to the code's can't be proved.

import ../proofs/order { byte_at, common, name_at }
import ./scan { is_street_list }

pub spec fn shared_at(i: Int) -> Int { 16 + i }
pub spec fn lead_at(count: Int, i: Int) -> Int { 16 + (count + 64) + i }
pub spec fn low_at(count: Int, i: Int) -> Int { 16 + 2 * (count + 64) + i }
pub spec fn restart_at(count: Int, block: Int) -> Int { 16 + 3 * (count + 64) + 4 * block }
pub spec fn tails_at(count: Int) -> Int { restart_at(count, (count + 15) / 16) }

// What the first column has for a name, or for the end of the list.
pub spec fn shared_of(names: [[u8]], i: Int) -> Int {
  (name, previous) = (name_at(names, i), name_at(names, i - 1))
  if i >= names.size { 0 } else if name == previous { 255 } else { common(name, previous) }
}

// How many of a name's bytes aren't in its tail.
pub spec fn left_out(names: [[u8]], i: Int) -> Int {
  (name, previous) = (name_at(names, i), name_at(names, i - 1))
  if i % 16 == 0 { 0 } else { min(common(name, previous) + 1, name.size) }
}

pub spec fn tail_at(names: [[u8]], i: Int) -> Int {
  claim result >= tails_at(names.size)

  if i <= 0 { return tails_at(names.size) }
  tail_at(names, i - 1) + name_at(names, i - 1).size - left_out(names, i - 1)
}

// Where a name would begin, if all of it were in its tail.
pub spec fn origin_of(names: [[u8]], i: Int) -> Int {
  tail_at(names, i + 1) - name_at(names, i).size
}

pub spec fn has_entry(bytes: [u8], names: [[u8]], i: Int) -> Bool {
  (name, shared, count) = (name_at(names, i), shared_of(names, i), names.size)
  name.size <= 254
    and byte_at(bytes, shared_at(i)) == shared
    and (shared == 255 or byte_at(bytes, lead_at(count, i)) == byte_at(name, shared))
    and byte_at(bytes, low_at(count, i + 1)) == tail_at(names, i + 1) % 256
    and (i % 16 != 0
      or (bytes.le32(restart_at(count, i / 16)) is some(at) and at == tail_at(names, i)))
    and every k in left_out(names, i)..name.size {
      byte_at(bytes, origin_of(names, i) + k) == name[k]
    }
}

// Where the directory begins.
pub spec fn size_of(names: [[u8]]) -> Int { tail_at(names, names.size) + 64 }

// This leaves out the header, and any bytes after the columns.
pub spec fn holds(bytes: [u8], names: [[u8]]) -> Bool {
  opaque

  is_street_list(names)
    and size_of(names) <= bytes.size
    and byte_at(bytes, shared_at(names.size)) == 0
    and byte_at(bytes, low_at(names.size, 0)) == tails_at(names.size) % 256
    and every i in 0..names.size { has_entry(bytes, names, i) }
}
