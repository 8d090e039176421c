// What it means for bytes to hold a key table. keys.stet describes the layout. The numbers are
// written out again here, so that a change to the code's can't be proved.

import ../keys { KeyEntry }
import ./spelling { is_good }

pub spec fn is_rising(table: [KeyEntry]) -> Bool {
  every i in 0..table.size {
    every j in 0..i { Int(table[j].letter) < Int(table[i].letter) }
  }
}

pub spec fn is_entry(bytes: [u8], entry: KeyEntry) -> Bool {
  opaque

  size = entry.spelling.size
  bytes.size == 21
    and Int(bytes.load_le32(0)) == Int(entry.letter)
    and bytes[4] == size <= 16
    and bytes[5..5 + size] == entry.spelling.bytes
    and every k in 5 + size..21 { bytes[k] == 0 }
}

pub spec fn has_entries(bytes: [u8], table: [KeyEntry]) -> Bool {
  bytes.size == 21 * table.size
    and every i in 0..table.size { is_entry(bytes[21 * i..21 * i + 21], table[i]) }
}

pub spec fn holds(bytes: [u8], table: [KeyEntry]) -> Bool {
  is_good(table) and is_rising(table) and has_entries(bytes, table)
}
