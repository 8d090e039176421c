// What a scan of the columns knows of a name without rebuilding it.

import ../model/column_format { shared_of }
import ../model/scan { is_range, is_street_list }
import ./beginnings { preview }
import ./column_runs
import ./order { agree, byte_at, name_at }

// The name agrees with `typed` in `matched` bytes, and then has a lower one or ends.
pub spec fn falls_short(name: [u8], typed: [u8], matched: Int) -> Bool {
  0 <= matched and agree(name, typed, matched) and byte_at(name, matched) < byte_at(typed, matched)
}

pub proof fn skips(names: [[u8]], typed: [u8], matched: u8, next: Int, stop: Int) {
  require 0 <= next <= stop <= names.size, matched < 255
  require falls_short(name_at(names, next - 1), typed, matched)
  require every i in next..stop {
    shared_of(names, i) > matched
      or (shared_of(names, i) == matched and byte_at(names[i], matched) < byte_at(typed, matched))
  }

  decreases stop
  claim falls_short(name_at(names, stop - 1), typed, matched)

  if next < stop { skips(names, typed, matched, next, stop - 1) }
}

// The name before `index` falls short, and the one there overshoots at `at`.
pub proof fn nothing_between(names: [[u8]], typed: [u8], matched: Int, index: Int, at: Int) {
  require is_street_list(names), 0 <= index <= names.size
  require falls_short(name_at(names, index - 1), typed, matched)
  require index == names.size
    or (0 <= at < typed.size
      and agree(names[index], typed, at)
      and byte_at(names[index], at) > typed[at])
  claim is_range(names, typed, index, index)

  order.decided_at(name_at(names, index - 1), typed, matched)
}

spec fn preview_byte(word: u32, place: Int) -> Int {
  require 0 <= place < 4

  u8.wrap(word >> (24 - 8 * place))
}

proof fn words_part(low: u32, high: u32) {
  spec place = (low ^ high).leading_zeros() / 8

  require low < high

  claim 0 <= place < 4 and preview_byte(low, place) < preview_byte(high, place) by bits
  claim every k in 0..4 { k >= place or preview_byte(low, k) == preview_byte(high, k) } by bits
}

proof fn preview_has_bytes(name: [u8], depth: Int, word: u32) {
  require is_utf8(name), word == preview(name, depth)
  claim every k in 0..4 { preview_byte(word, k) == byte_at(name, depth + k) + 1 }
}

pub proof fn lower_preview(name: [u8], typed: [u8], depth: Int, low: u32, high: u32) {
  require is_utf8(name), is_utf8(typed), 0 <= depth, agree(name, typed, depth)
  require low == preview(name, depth), high == preview(typed, depth), low < high
  claim falls_short(name, typed, depth + (low ^ high).leading_zeros() / 8)

  words_part(low, high)
  preview_has_bytes(name, depth, low)
  preview_has_bytes(typed, depth, high)
}
