// Searches of the column layout. Unless the directory has the answer, a search bisects the restart
// points of one bucket, and then scans forward without rebuilding any name.

import masks
import ./chunks { Chunk }
import ./columns { Columns, Span, block_size }
import ./directory { Bucket, Directory, key_size }
import ./hops { Cursor }

// The cursor is at `end` if there's no hop to make.
pub data Found { first: Size, end: Size, is_whole_name: Bool, cursor: Cursor }

// Also returns the letters that the directory lists, if any.
pub inline fn search(list: Columns, shortcuts: Directory, typed: [u8]) -> (Found, [u8]) {
  from shortcuts

  match shortcuts.look_up(typed) {
    :busy(answer) => (without_hops(answer.first, answer.end, answer.is_whole_name), answer.letters)
    :bucket(bucket) => (search_bucket(list, shortcuts, bucket, typed), "")
    :nowhere(index) => (nothing_at(index), "")
  }
}

inline fn without_hops(first: Size, end: Size, is_whole_name: Bool) -> Found {
  Found { first, end, is_whole_name, cursor: hops.ended_at(end) }
}

inline fn nothing_at(index: Size) -> Found { without_hops(index, index, false) }

simd fn search_bucket(list: Columns, shortcuts: Directory, bucket: Bucket, typed: [u8]) -> Found {
  list.prefetch_from(bucket.first)
  chunk = chunks.first_of(typed)
  (start, start_matched) = bisect(list, shortcuts, bucket, typed)

  // The last name that was passed agrees with `typed` in `matched` bytes, and then falls short. So
  // does each later one that shares more, or that shares those and has too low a lead.
  var matched = start_matched
  var block = start / block_size, unseen = u32.max_value() <<% (start % block_size)
  loop {
    span = list.span(block)
    loop {
      decreases unseen

      wanted = typed[matched]
      stops =
        unseen & masks.bitmask_x32(k => span.shared[k] < matched +% u8(span.leads[k] >= wanted))
      if stops == 0 { break }
      lane = stops.trailing_zeros()
      if span.shared[lane] != matched or span.leads[lane] != wanted {
        return nothing_at(span.first + lane)
      }

      placed = span.place(lane)
      agreed = first_difference(list.bytes, placed.origin, typed, chunk, Int(matched) + 1)
      matched = u8(min(agreed, placed.size))
      following = list.bytes[placed.origin + matched]
      has_more = matched < placed.size
      if matched == typed.size {
        return found_at(list, span, lane, matched, has_more, following)
      }

      if has_more & (following > typed[matched]) { return nothing_at(span.first + lane) }
      unseen &= lanes_after(lane)
    }

    block += span.shared.size / block_size
    unseen = u32.max_value()
  }
}

inline fn lanes_after(lane: masks.Lane32) -> u32 { u32(0xffff_fffe) <<% lane }

// Returns the name to scan from, and how many bytes of `typed` the one before it has. That's the
// bucket's last restart point with a lower key than `typed`, if it has one. The rounds can't reach
// a ninth block, which a full bucket may just touch, but the scan then does.
inline fn bisect(list: Columns, shortcuts: Directory, bucket: Bucket, typed: [u8]) -> (Size, u8) {
  key = directory.key_of(typed, bucket.depth)
  first_block = bucket.first / block_size
  keys = shortcuts.keys_from(first_block)
  blocks = (bucket.first % block_size + bucket.count).ceil_div(block_size)
  var low = 0
  for bit in reverse 0..directory.bucket_bits {
    middle = low + (1 << bit)
    low = if (middle < blocks) & (keys.load_le32(middle * key_size) < key) { middle } else { low }
  }

  by_key = bucket.depth + (keys.load_le32(low * key_size) ^ key).leading_zeros() / 8
  at_first = Int(list.shared(bucket.first))
  start = if low == 0 { bucket.first } else { (first_block + low) * block_size + 1 }
  matched = if low == 0 { at_first } else { by_key }
  (start, u8(matched))
}

// Returns the first k from `start` on at which `typed` ends or differs from `bytes[origin + k]`.
inline fn first_difference(
  bytes: [u8],
  origin: Int,
  typed: [u8],
  chunk: Chunk,
  start: Size,
) -> Size {
  if typed.size < 32 {
    stored = bytes[origin..origin + 32]
    differing = masks.bitmask_x32(k => stored[k] != chunk[k]) | (u32(1) << typed.size)
    return (differing & (u32.max_value() <<% start)).trailing_zeros()
  }

  // The stored bytes can only run out after the name's end, where the caller stops anyway.
  var done = start
  while done < typed.size and origin + done + 32 <= bytes.size {
    at = min(done, typed.size - 32)
    stored = bytes[origin + at..origin + at + 32]
    differing = masks.bitmask_x32(k => stored[k] != typed[at + k]) >> (done - at)
    if differing != 0 { return done + differing.trailing_zeros() }
    done = at + 32
  }

  done
}

// The first match is in this lane. If it has more than the `depth` bytes typed, the next is
// `following`.
inline fn found_at(
  list: Columns,
  span: Span,
  lane: masks.Lane32,
  depth: u8,
  has_more: Bool,
  following: u8,
) -> Found {
  first = span.first + lane
  ends = lanes_after(lane) & masks.bitmask_x32(k => span.shared[k] < depth)
  if ends == 0 {
    // The matches go on past this span.
    cursor = if has_more {
      hops.start(list, first, depth, following)
    } else {
      hops.start_after(list, first, depth)
    }

    return Found {
      first,
      end: hops.next_stop(list, first, depth - 1),
      is_whole_name: not has_more,
      cursor,
    }
  }

  stops = lanes_after(lane) & masks.bitmask_x32(k => span.shared[k] <= depth)
  var cursor = Cursor { index: first, spelling: following, window: span.first, stops }
  if not has_more { cursor.move_to_stop(list, proof_only(depth)) }
  Found { first, end: span.first + ends.trailing_zeros(), is_whole_name: not has_more, cursor }
}
