// Works on names 32 bytes at a time, with few branches. Nearly every street fits in one chunk.

import masks

pub const size = 32
pub type Chunk = [u8; size]

pub spec fn begins(bytes: [u8], chunk: Chunk) -> Bool {
  every k in 0..min(bytes.size, size) { chunk[k] == bytes[k] }
}

pub spec fn share_exactly(a: [u8], b: [u8], count: Size) -> Bool {
  count <= min(a.size, b.size)
    and (every k in 0..count { a[k] == b[k] })
    and (count == min(a.size, b.size) or a[count] != b[count])
}

// Returns the first 32 bytes, with junk for any past the end. It's built from whole words, so that
// it can stay in a register.
pub inline fn first_of(bytes: [u8]) -> Chunk {
  claim begins(bytes, result)

  var words = [u64(0); 4]
  if bytes.size < 8 {
    words[0] = bytes.load_le64_padded()
  } else {
    for k in 0..4 { words[k] = word_at(bytes, 8 * k) }
  }

  var chunk = [u8(0); size]
  for k in 0..size { chunk[k] = byte_in(words[k / 8], k % 8) }

  chunk
}

inline fn byte_in(word: u64, place: Int) -> u8 {
  require 0 <= place < 8

  u8.wrap(word >> (8 * place))
}

// Returns the eight bytes from `start` on, with junk for any past the end.
inline fn word_at(bytes: [u8], start: masks.Lane32) -> u64 {
  require bytes.size >= 8

  claim every i in start..min(start + 8, bytes.size) { byte_in(result, i - start) == bytes[i] }

  at = min(start, bytes.size - 8)
  word = bytes.load_le64(at)
  moved = word.rotate_right(8 * (start - at))
  prove every i in start..min(start + 8, bytes.size) { byte_in(moved, i - start) == bytes[i] } by {
    rotating_moves_bytes(word, start - at, i - start)
  }

  moved
}

proof fn rotating_moves_bytes(word: u64, count: Int, place: Int) {
  require 0 <= count, 0 <= place, count + place < 8

  claim byte_in(word.rotate_right(8 * count), place) == byte_in(word, place + count) by bits
}

// Counts the bytes that two names begin with in common. Each comes with its first chunk.
internal inline fn shared_size(a: [u8], a_chunk: Chunk, b: [u8], b_chunk: Chunk) -> Size {
  proved require begins(a, a_chunk), begins(b, b_chunk)

  claim share_exactly(a, b, result)

  agreed = masks.bitmask_x32(k => a_chunk[k] != b_chunk[k]).trailing_zeros()
  shared = min(agreed, min(a.size, b.size))
  if shared < size { shared } else { a.common_prefix(b).size }
}

// Copies a name from `start` on, and may put junk after it. `chunk` is its first chunk.
internal inline fn copy_rest(name: [u8], chunk: Chunk, start: Size, edit to: [u8]) {
  require start <= name.size <= to.size, size <= to.size
  proved require begins(name, chunk)

  claim every k in 0..name.size - start { to[k] == name[start + k] }

  if name.size > size {
    to[..name.size - start].copy_from(name[start..])
    return
  }

  var moved = [u8(0); size]
  for k in 0..size { moved[k] = chunk[(u8(k) + u8(start)) % size] }
  for k in 0..size { to[k] = moved[k] }
}

// Whether the first `count` bytes are UTF-8. One test of a chunk settles that for a short name
// whose letters have one or two bytes.
pub inline fn is_utf8(bytes: [u8], count: u8) -> Bool {
  require size <= bytes.size, count <= bytes.size

  claim result == (bytes[..count].utf8() is not none)

  if count <= size {
    used = (u64(1) << count) - 1
    high = used & masks.bitmask_x32(k => bytes[k] >= 0x80)
    starts = used & masks.bitmask_x32(k => bytes[k] -% 0xc2 <= 0xdf - 0xc2)
    seconds = used & masks.bitmask_x32(k => (bytes[k] & 0xc0) == 0x80)
    if high == (starts | seconds) and seconds == starts << 1 {
      prove every k in 0..=32 {
        has_bit(high, k) == (k < count and bytes[k] >= 0x80)
          and has_bit(starts, k) == (k < count and 0xc2 <= bytes[k] <= 0xdf)
          and has_bit(seconds, k) == (k < count and 0x80 <= bytes[k] <= 0xbf)
      }

      // Each byte that isn't ASCII starts a letter of two bytes, or follows one that does.
      prove every k in 0..32 {
        has_bit(high, k) == (has_bit(starts, k) or has_bit(seconds, k))
          and has_bit(seconds, k + 1) == has_bit(starts, k)
      }

      proof short_letters_are_utf8(bytes[..count])
      return true
    }
  }

  bytes[..count].utf8() is not none
}

proof fn short_letters_are_utf8(bytes: [u8]) {
  require not is_continuation_byte(bytes, 0)
  require every k in 0..bytes.size {
    (bytes[k] < 0xc0 or 0xc2 <= bytes[k] <= 0xdf)
      and is_continuation_byte(bytes, k + 1) == (bytes[k] >= 0xc2)
  }

  claim bytes.utf8() is not none
}
