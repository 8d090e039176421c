// Rules about more than one call.

import crc
import ./streets { Guide }

fn opens(stored: [u8]) -> Bool {
  _ = Guide.open(stored) catch _ { return false }
  true
}

pub proof fn a_changed_byte_is_refused(stored: [u8], damaged: [u8], at: Size, byte: u8) {
  require at < stored.size, byte != stored[at], damaged == stored.with_item_at(at, byte)

  claim if opens(stored) { not opens(damaged) }

  // The checksum covers the bytes from 8 on. The earlier ones are the magic and the checksum
  // itself.
  if at >= 8 { crc.crc32_shows_change(0, stored[8..], at - 8, byte) }
}
