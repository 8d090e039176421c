// The stored form of a list of names. Numbers of a fixed size are little-endian.
//
//   4 bytes       "SLG1"
//   4 bytes       the CRC-32 of everything after these
//   8 bytes       how many names there are
//   8 bytes each  the restart table, which has the offset of each block from the first entry
//   the rest      an entry for each name, in blocks of 16
//
// An entry is:
//
//   LEB128        how many bytes the name shares with the one before
//   LEB128        how many bytes remain
//   those bytes   the remainder, in UTF-8
//
// The first entry of a block is a restart point, which shares nothing and so holds its whole name.
// Every other entry shares as many whole letters as it can. So the first letter of its remainder is
// the one in which it differs from the name before, and the searches rely on that.

import crc
import leb128

const magic = "SLG1"
const checksum_at = 4
const count_at = 8
const block_size = 16

pub fn write(names: [Text]) -> List<u8> {
  var stored = List<u8>()
  stored.extend(magic)
  stored.put_le32(0)  // The checksum is filled in last.
  stored.put_le64(u64(names.size))

  var entries = List<u8>()
  for index, name in names {
    is_restart = index % block_size == 0
    if is_restart { stored.put_le64(u64(entries.size)) }
    shared = if is_restart { 0 } else { name.common_prefix(names[index - 1]).size }
    leb128.put(edit entries, u64(shared))
    leb128.put(edit entries, u64(name.size - shared))
    entries.extend(name.bytes[shared..])
  }

  stored.append(entries)
  stored.store_le32(checksum_at, crc.crc32(0, stored[count_at..]))
  stored
}
