// Works on names 32 bytes at a time, with few branches. Nearly every street fits in one chunk.

import masks

pub const size = 32
pub type Chunk = [u8; size]

// Returns the first 32 bytes, with junk for any past the end. It's built from whole words, so that
// it can stay in a register.
pub inline fn first_of(bytes: [u8]) -> Chunk {
  var words = [u64(0); 4]
  if bytes.size < 8 {
    words[0] = bytes.load_le64_padded()
  } else {
    for k in 0..4 {
      at = min(8 * k, bytes.size - 8)
      words[k] = bytes.load_le64(at).rotate_right(8 * (8 * k - at))
    }
  }

  var chunk = [u8(0); size]
  for k in 0..size { chunk[k] = u8.wrap(words[k / 8] >> (8 * (k % 8))) }
  chunk
}

// Counts the bytes that two names begin with in common. Each comes with its first chunk.
pub inline fn shared_size(a: [u8], a_chunk: Chunk, b: [u8], b_chunk: Chunk) -> Size {
  agreed = masks.bitmask_x32(k => a_chunk[k] != b_chunk[k]).trailing_zeros()
  shared = min(agreed, min(a.size, b.size))
  if shared < size { shared } else { a.common_prefix(b).size }
}

// Copies a name from `start` on, and may put junk after it. `chunk` is its first chunk.
pub inline fn copy_rest(name: [u8], chunk: Chunk, start: Size, edit to: [u8]) {
  require start <= name.size <= to.size, size <= to.size

  if name.size > size {
    to[..name.size - start].copy_from(name[start..])
    return
  }

  var moved = [u8(0); size]
  for k in 0..size { moved[k] = chunk[(u8(k) + u8(start)) % size] }
  for k in 0..size { to[k] = moved[k] }
}

// Whether the first `count` bytes are UTF-8. One test of a chunk settles that for a short name
// whose letters have one or two bytes.
pub inline fn is_utf8(bytes: [u8], count: u8) -> Bool {
  require size <= bytes.size, count <= bytes.size

  if count <= size {
    used = (u64(1) << count) - 1
    high = used & masks.bitmask_x32(k => bytes[k] >= 0x80)
    starts = used & masks.bitmask_x32(k => bytes[k] -% 0xc2 <= 0xdf - 0xc2)
    seconds = used & masks.bitmask_x32(k => (bytes[k] & 0xc0) == 0x80)
    if high == (starts | seconds) and seconds == starts << 1 { return true }
  }

  bytes[..count].utf8() is not none
}
