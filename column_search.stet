// Searches of the column layout. Unless the directory has the answer, a search bisects the restart
// points of one bucket, and then scans forward without rebuilding any name.

import masks
import ./chunks { Chunk }
import ./columns { Columns, NameSize, Position, block_size }
import ./directory { Bucket, Directory }
import ./hops { Cursor }

// The cursor is at `end` if there's no hop to make.
pub data Found { first: Position, end: Position, is_whole_name: Bool, cursor: Cursor }

// Also returns the letters that the directory lists, if any.
pub inline fn search(list: Columns, shortcuts: Directory, typed: [u8]) -> (Found, [u8]) {
  from shortcuts

  match shortcuts.look_up(typed) {
    :busy(answer) => (without_hops(answer.first, answer.end, answer.is_whole_name), answer.letters)
    :bucket(bucket) => (search_bucket(list, shortcuts, bucket, typed), "")
    :nowhere(index) => (nothing_at(index), "")
  }
}

inline fn without_hops(first: Position, end: Position, is_whole_name: Bool) -> Found {
  Found { first, end, is_whole_name, cursor: hops.ended_at(end) }
}

inline fn nothing_at(index: Position) -> Found { without_hops(index, index, false) }

simd fn search_bucket(list: Columns, shortcuts: Directory, bucket: Bucket, typed: [u8]) -> Found {
  list.prefetch_from(bucket.first)
  padded = chunks.first_of(typed)
  (start, start_matched) = bisect(list, shortcuts, bucket, typed)

  // The last name that was passed agrees with `typed` in `matched` bytes, and then falls short. So
  // does each later one that shares more, or that shares those and has too low a lead.
  var matched = start_matched
  var block = start / block_size, unseen = u32.max_value() <<% (start % block_size)
  loop {
    span = list.span(block)
    loop {
      wanted = typed[matched]
      limit = matched
      stops = unseen & masks.bitmask_x32(k => span.shared[k] < limit +% u8(span.leads[k] >= wanted))
      if stops == 0 { break }
      lane = stops.trailing_zeros()
      index = block * block_size + lane
      if span.shared[lane] != matched or span.leads[lane] != wanted { return nothing_at(index) }

      placed = span.place(lane)
      agreed = min(
        first_difference(list.bytes, placed.origin, typed, padded, Int(matched) + 1),
        placed.size,
      )
      following = list.bytes[placed.origin + agreed]
      has_more = agreed < placed.size
      if agreed == typed.size { return found_at(list, index, agreed, has_more, following) }
      if has_more & (following > typed[agreed]) { return nothing_at(index) }
      matched = u8(agreed)
      unseen = u32(0xffff_fffe) <<% lane
    }

    block += 32 / block_size
    unseen = u32.max_value()
  }
}

// Returns the name to scan from, and how many bytes of `typed` the one before it has. That's the
// bucket's last restart point with a lower key than `typed`, if it has one.
inline fn bisect(
  list: Columns,
  shortcuts: Directory,
  bucket: Bucket,
  typed: [u8],
) -> (Position, u8) {
  key = directory.key_of(typed, bucket.depth)
  first_block = bucket.first / block_size
  var low = first_block, count = bucket.end.ceil_div(block_size) - low
  while count > 1 {
    half = count / 2
    low = if shortcuts.key(low + half) < key { low + half } else { low }
    count -= half
  }

  by_key = bucket.depth + (shortcuts.key(low) ^ key).leading_zeros() / 8
  at_first = Int(list.shared(bucket.first))
  start = if low == first_block { bucket.first } else { low * block_size + 1 }
  matched = if low == first_block { at_first } else { by_key }
  (start, u8(matched))
}

// Returns the first k from `start` on at which `typed` ends or differs from `bytes[origin + k]`.
inline fn first_difference(
  bytes: [u8],
  origin: Int,
  typed: [u8],
  padded: Chunk,
  start: Size,
) -> Size {
  if typed.size < 32 {
    stored = bytes[origin..origin + 32]
    differing = masks.bitmask_x32(k => stored[k] != padded[k]) | (u32(1) << typed.size)
    return (differing & (u32.max_value() <<% start)).trailing_zeros()
  }

  var done = start
  while done < typed.size and origin + done + 32 <= bytes.size {
    at = min(done, typed.size - 32)
    stored = bytes[origin + at..origin + at + 32]
    differing = masks.bitmask_x32(k => stored[k] != typed[at + k]) >> (done - at)
    if differing != 0 { return done + differing.trailing_zeros() }
    done = at + 32
  }

  done
}

inline fn found_at(
  list: Columns,
  first: Position,
  depth: NameSize,
  has_more: Bool,
  following: u8,
) -> Found {
  end = hops.next_stop(list, first, depth - 1)
  cursor = if has_more {
    hops.start(list, first, depth, following)
  } else {
    hops.start_after(list, first, depth)
  }

  Found { first, end, is_whole_name: not has_more, cursor }
}
