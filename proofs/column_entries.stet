// Reads names out of any bytes, as opening does, and shows that its checks pass just when the bytes
// hold those names in columns.

import ../model/column_format {
  has_entry, holds, lead_at, left_out, low_at, origin_of, restart_at, shared_at, shared_of, size_of,
  tail_at, tails_at,
}
import ../model/scan { is_street_list }
import ./order { agree, byte_at, common, name_at }

pub spec fn tail_in(bytes: [u8], count: Int, i: Int) -> Int {
  claim result >= tails_at(count)

  if i <= 0 { return tails_at(count) }
  previous = tail_in(bytes, count, i - 1)
  previous + (byte_at(bytes, low_at(count, i)) - previous % 256 + 512) % 256
}

// The size of a name that isn't a duplicate.
pub spec fn size_in(bytes: [u8], count: Int, i: Int) -> Int {
  tail_size = tail_in(bytes, count, i + 1) - tail_in(bytes, count, i)
  if i % 16 == 0 { tail_size } else { byte_at(bytes, shared_at(i)) + 1 + tail_size }
}

pub spec fn laid_over(
  previous: [u8],
  shared: Int,
  lead: Int,
  bytes: [u8],
  origin: Int,
  k: Int,
) -> u8 {
  byte = if k < shared {
    byte_at(previous, k)
  } else if k == shared {
    lead
  } else {
    byte_at(bytes, origin + k)
  }

  if 0 <= byte < 256 { u8(byte) } else { 0 }
}

pub spec fn name_in(bytes: [u8], count: Int, i: Int) -> [u8] {
  decreases max(i + 1, 0)

  if i < 0 { return [] }
  previous = name_in(bytes, count, i - 1)
  (shared, lead) = (byte_at(bytes, shared_at(i)), byte_at(bytes, lead_at(count, i)))
  if shared == 255 { return previous }
  size = size_in(bytes, count, i)
  origin = tail_in(bytes, count, i + 1) - size
  range_list(0, size).map(k => laid_over(previous, shared, lead, bytes, origin, k))
}

pub spec fn names_held(bytes: [u8], count: Int) -> [[u8]] {
  opaque

  claim result.size == max(count, 0)
  claim every i in 0..count { result[i] == name_in(bytes, count, i) }

  range_list(0, count).map(i => name_in(bytes, count, i))
}

pub spec fn follows_well(bytes: [u8], count: Int, i: Int) -> Bool {
  (shared, lead) = (byte_at(bytes, shared_at(i)), byte_at(bytes, lead_at(count, i)))
  previous = name_in(bytes, count, i - 1)
  0 <= shared <= previous.size
    and lead > byte_at(previous, shared)
    and shared < size_in(bytes, count, i) <= min(254, tail_in(bytes, count, i + 1))
    and is_utf8(name_in(bytes, count, i))
}

pub spec fn restarts_well(bytes: [u8], count: Int, i: Int) -> Bool {
  (start, end) = (tail_in(bytes, count, i), tail_in(bytes, count, i + 1))
  bytes.le32(restart_at(count, i / 16)) is some(at)
    and at == start
    and 0 <= start <= end <= bytes.size
    and bytes[start..end] == name_in(bytes, count, i)
}

// What opening checks of an entry.
pub spec fn passes(bytes: [u8], count: Int, i: Int) -> Bool {
  opaque

  (start, end) = (tail_in(bytes, count, i), tail_in(bytes, count, i + 1))
  is_duplicate = byte_at(bytes, shared_at(i)) == 255
  end + 64 <= bytes.size
    and (if is_duplicate { i % 16 == 0 or end == start } else { follows_well(bytes, count, i) })
    and (i % 16 != 0 or restarts_well(bytes, count, i))
}

pub proof fn tails_rise(names: [[u8]], i: Int, j: Int) {
  require 0 <= i <= j
  decreases j
  claim tail_at(names, i) <= tail_at(names, j)

  if i < j { tails_rise(names, i, j - 1) }
}

// Each byte of a name was once a lead or in a tail, so there's room for it before its tail's end.
pub proof fn origin_is_inside(names: [[u8]], i: Int) {
  require 0 <= i < names.size
  decreases i
  claim origin_of(names, i) >= names.size - i

  if i > 0 { origin_is_inside(names, i - 1) }
}

pub proof fn entry(bytes: [u8], names: [[u8]], i: Int) {
  require holds(bytes, names), 0 <= i < names.size
  claim has_entry(bytes, names, i), is_utf8(names[i]), name_at(names, i - 1).size <= 254
  claim 0 <= origin_of(names, i), tail_at(names, i + 1) + 64 <= bytes.size
  claim byte_at(bytes, low_at(names.size, i)) == tail_at(names, i) % 256
  claim shared_of(names, i) == 255
    or (byte_at(names[i], shared_of(names, i))
      > byte_at(name_at(names, i - 1), shared_of(names, i)))

  unfold holds(bytes, names)
  origin_is_inside(names, i)
}

proof fn passing_entry(bytes: [u8], count: Int, i: Int) {
  spec names = names_held(bytes, count)

  require 0 <= i < count, passes(bytes, count, i), tail_at(names, i) == tail_in(bytes, count, i)
  require name_at(names, i - 1).size <= 254, is_utf8(name_at(names, i - 1))

  claim has_entry(bytes, names, i), tail_at(names, i + 1) == tail_in(bytes, count, i + 1)
  claim is_utf8(names[i]), not names[i].less(name_at(names, i - 1))

  unfold passes(bytes, count, i)
  (name, previous) = (names[i], name_at(names, i - 1))
  shared = byte_at(bytes, shared_at(i))
  prove name == name_in(bytes, count, i), previous == name_in(bytes, count, i - 1)
  if shared != 255 {
    prove name.size == size_in(bytes, count, i)
    prove agree(name, previous, shared)
    prove byte_at(name, shared) == byte_at(bytes, lead_at(count, i))
    order.decided_at(name, previous, shared)
    prove common(name, previous) == shared
  } else {
    prove name == previous
  }

  prove shared_of(names, i) == shared
  prove tail_at(names, i + 1) == tail_in(bytes, count, i + 1)
}

proof fn passing_entries(bytes: [u8], count: Int, i: Int) {
  spec names = names_held(bytes, count)

  require 0 <= i < count, every j in 0..count { passes(bytes, count, j) }
  decreases i

  claim has_entry(bytes, names, i), tail_at(names, i + 1) == tail_in(bytes, count, i + 1)
  claim is_utf8(names[i]), not names[i].less(name_at(names, i - 1))

  if i > 0 { passing_entries(bytes, count, i - 1) }
  passing_entry(bytes, count, i)
}

proof fn held_entry(bytes: [u8], names: [[u8]], i: Int) {
  spec count = names.size

  require holds(bytes, names), 0 <= i < count
  require tail_in(bytes, count, i) == tail_at(names, i)
  require name_in(bytes, count, i - 1) == name_at(names, i - 1)

  claim tail_in(bytes, count, i + 1) == tail_at(names, i + 1), name_in(bytes, count, i) == names[i]
  claim passes(bytes, count, i)

  entry(bytes, names, i)
  prove tail_in(bytes, count, i + 1) == tail_at(names, i + 1)
  if shared_of(names, i) != 255 {
    prove size_in(bytes, count, i) == names[i].size
    prove name_in(bytes, count, i).size == names[i].size
    prove every k in 0..names[i].size { name_in(bytes, count, i)[k] == names[i][k] }
    prove name_in(bytes, count, i) == names[i]
    prove follows_well(bytes, count, i)
  }

  prove name_in(bytes, count, i) == names[i]
  prove if i % 16 == 0 { restarts_well(bytes, count, i) }
  unfold passes(bytes, count, i)
}

proof fn held_entries(bytes: [u8], names: [[u8]], i: Int) {
  spec count = names.size

  require holds(bytes, names), 0 <= i < count
  decreases i

  claim tail_in(bytes, count, i + 1) == tail_at(names, i + 1), name_in(bytes, count, i) == names[i]
  claim passes(bytes, count, i)

  if i > 0 { held_entries(bytes, names, i - 1) }
  held_entry(bytes, names, i)
}

// The bytes decide the names.
pub proof fn read_back(bytes: [u8], names: [[u8]]) {
  require holds(bytes, names)
  claim names_held(bytes, names.size) == names

  prove every i in 0..names.size { name_in(bytes, names.size, i) == names[i] } by {
    held_entries(bytes, names, i)
  }
}

pub proof fn checks_suffice(bytes: [u8], count: Int) {
  spec names = names_held(bytes, count)

  require 0 <= count

  claim holds(bytes, names)
    == (tails_at(count) + 64 <= bytes.size
      and byte_at(bytes, shared_at(count)) == 0
      and byte_at(bytes, low_at(count, 0)) == tails_at(count) % 256
      and every i in 0..count { passes(bytes, count, i) })
  claim if holds(bytes, names) { tail_in(bytes, count, count) == tail_at(names, count) }

  unfold holds(bytes, names)
  if holds(bytes, names) {
    prove every i in 0..count { passes(bytes, count, i) } by { held_entries(bytes, names, i) }
    if count > 0 { held_entries(bytes, names, count - 1) }
  } else if every i in 0..count { passes(bytes, count, i) } {
    prove every i in 0..count {
      has_entry(bytes, names, i) and is_utf8(names[i]) and not names[i].less(name_at(names, i - 1))
    } by {
      passing_entries(bytes, count, i)
    }

    unfold is_street_list(names)
    if count > 0 { passing_entries(bytes, count, count - 1) }
  }
}

// Neither the header nor what follows the columns has any part in them.
pub proof fn holds_alike(a: [u8], b: [u8], names: [[u8]]) {
  require holds(a, names), size_of(names) <= b.size
  require every at in 16..size_of(names) { byte_at(a, at) == byte_at(b, at) }
  claim holds(b, names)

  unfold holds(a, names)
  prove every i in 0..names.size { has_entry(b, names, i) } by {
    tails_rise(names, i + 1, names.size)
    at = restart_at(names.size, i / 16)
    prove every k in 0..4 { a[at + k] == b[at + k] }
  }
}

pub proof fn shared_column(bytes: [u8], names: [[u8]]) {
  require holds(bytes, names)
  claim every i in 0..=names.size { byte_at(bytes, shared_at(i)) == shared_of(names, i) }
}

// These parts of a span are enough to find its tails.
pub spec fn finds_tails(names: [[u8]], first: Int, lows: [u8], base: Int, wraps: u32) -> Bool {
  lows.size == 33
    and (first >= names.size or base == tail_at(names, first) / 256 * 256)
    and every k in 0..min(32, names.size - first) {
      name_at(names, first + k).size <= 254
        and lows[k] == tail_at(names, first + k) % 256
        and lows[k + 1] == tail_at(names, first + k + 1) % 256
        and has_bit32(wraps, k) == (lows[k + 1] < lows[k])
    }
}

spec fn ones_before(mask: u32, lane: Int) -> Int {
  require 0 <= lane < 32

  (mask & ((u32(1) << lane) - 1)).count_ones()
}

proof fn one_more_lane(mask: u32, lane: Int) {
  require 0 < lane < 32
  claim ones_before(mask, lane) == ones_before(mask, lane - 1) + Int(has_bit32(mask, lane - 1))
}

pub proof fn found_tail(names: [[u8]], first: Int, lows: [u8], base: Int, wraps: u32, lane: Int) {
  require finds_tails(names, first, lows, base, wraps)
  require 0 <= first, 0 <= lane < 32, first + lane < names.size
  decreases lane
  claim base + 256 * ones_before(wraps, lane) + lows[lane] == tail_at(names, first + lane)
  claim lows[lane + 1] -% lows[lane]
    == tail_at(names, first + lane + 1) - tail_at(names, first + lane)

  if lane > 0 {
    found_tail(names, first, lows, base, wraps, lane - 1)
    one_more_lane(wraps, lane)
  }
}
