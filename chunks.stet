// Works on names 32 bytes at a time, with few branches. Nearly every street fits in one chunk.

import masks

pub const size = 32
pub type Chunk = [u8; size]

// Returns the first 32 bytes, with junk for any past the end. It's built from whole words, so that
// it can stay in a register.
pub inline fn first_of(bytes: [u8]) -> Chunk {
  var words = [u64(0); 4]
  if bytes.size < 8 {
    words[0] = bytes.load_le64_padded()
  } else {
    for k in 0..4 {
      at = min(8 * k, bytes.size - 8)
      words[k] = bytes.load_le64(at).rotate_right(8 * (8 * k - at))
    }
  }

  var chunk = [u8(0); size]
  for k in 0..size { chunk[k] = u8.wrap(words[k / 8] >> (8 * (k % 8))) }
  chunk
}

// Whether the first `count` bytes are UTF-8. One test of a chunk settles that for a short name
// whose letters have one or two bytes.
pub inline fn is_utf8(bytes: [u8], count: u8) -> Bool {
  require size <= bytes.size, count <= bytes.size

  if count <= size {
    used = (u64(1) << count) - 1
    high = used & masks.bitmask_x32(k => bytes[k] >= 0x80)
    starts = used & masks.bitmask_x32(k => bytes[k] -% 0xc2 <= 0xdf - 0xc2)
    seconds = used & masks.bitmask_x32(k => (bytes[k] & 0xc0) == 0x80)
    if high == (starts | seconds) and seconds == starts << 1 { return true }
  }

  bytes[..count].utf8() is not none
}
