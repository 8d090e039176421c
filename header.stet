// What every stored list begins with. Its numbers are little-endian.
//
//   4 bytes  the magic, which says how the rest is laid out
//   4 bytes  the CRC-32 of everything after these
//   8 bytes  how many names there are

import crc
import ./damage { Damaged }

const checksum_at = 4
const count_at = 8
pub const size = 16

// The checksum doesn't cover the magic, so these differ in two bytes, and one slip can't swap them.
pub table Layout | magic: Str {
  rows           | "SLG1"
  columns        | "SLC2"
  keyed          | "SLK3"
}

// Returns a header that has no checksum until it's sealed.
pub fn start(layout: Layout, name_count: Size) -> List<u8> {
  claim result.size == 16, result.starts_with(layout.magic), count_in(result) == name_count

  concat([layout.magic, u32(0).le_bytes(), u64(name_count).le_bytes()])
}

pub fn seal(edit stored: [u8]) {
  require stored.size >= size

  claim stored.size == old stored.size,
    stored[..4] == (old stored)[..4],
    stored[8..] == (old stored)[8..]
  claim stored.load_le32(4) == crc.crc32_of(0, stored[8..]),
    count_in(stored) == count_in(old stored)

  stored.store_le32(checksum_at, crc.crc32(0, stored[count_at..]))
}

// Whether the bytes have a whole header with this magic.
pub spec fn begins(stored: [u8], magic: [u8]) -> Bool {
  stored.size >= 16 and stored.starts_with(magic)
}

pub spec fn is_present(stored: [u8]) -> Bool {
  begins(stored, "SLG1") or begins(stored, "SLC2") or begins(stored, "SLK3")
}

// Whether the bytes have a header, and match its checksum.
pub spec fn is_sealed(stored: [u8]) -> Bool {
  is_present(stored) and stored.load_le32(4) == crc.crc32_of(0, stored[8..])
}

// Whether they're also in this layout, and have this count of names.
pub spec fn heads(stored: [u8], magic: [u8], name_count: Int) -> Bool {
  is_sealed(stored) and stored.starts_with(magic) and count_in(stored) == name_count
}

pub spec fn count_in(stored: [u8]) -> Int { stored.le64(8) else 0 }

// Returns the count of names in a header that has been checked.
internal inline fn checked_count(stored: [u8]) -> Size {
  proved require stored.size >= size, count_in(stored) <= 1 << 56

  claim result == count_in(stored)

  Size(stored.load_le64(count_at))
}

// Checks the magic and the checksum, and returns the count of names.
pub fn check(stored: [u8], layout: Layout) -> Size fails Damaged {
  claim succeeds == (heads(stored, layout.magic, count_in(stored)) and count_in(stored) <= 1 << 56)
  claim if succeeds { result == count_in(stored) }
  claim (fails :not_a_list) == not begins(stored, layout.magic)
  claim (fails :bad_checksum) == (begins(stored, layout.magic) and not is_sealed(stored))

  if stored.size < size or not stored.starts_with(layout.magic) { fail :not_a_list }
  if stored.load_le32(checksum_at) != crc.crc32(0, stored[count_at..]) { fail :bad_checksum }
  Size.of(stored.load_le64(count_at)) else fail :bad_count
}
