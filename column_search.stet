// Searches of the column layout. Unless the directory has the answer, a search bisects the restart
// points of one bucket, and then scans forward without rebuilding any name.

import masks
import ./columns { Columns, NameSize, Position, block_size }
import ./directory { Bucket, Directory, letter_size }
import ./hops { Cursor }

// The next letters are either `listed` in the directory, or found by hopping up to `end`.
pub data Letters { listed: [u8], cursor: Cursor, end: Position, depth: Size }

// The cursor is at `end` if there's no hop to make.
pub data Found { first: Position, end: Position, is_whole_name: Bool, cursor: Cursor }

// Also returns the letters that the directory lists, if any.
pub inline fn search(list: Columns, shortcuts: Directory, typed: [u8]) -> (Found, [u8]) {
  from shortcuts

  match shortcuts.look_up(typed) {
    :busy(answer) => (without_hops(answer.first, answer.end, answer.is_whole_name), answer.letters)
    :bucket(bucket) => (search_bucket(list, shortcuts, bucket, typed), "")
    :nowhere(index) => (nothing_at(index), "")
  }
}

inline fn without_hops(first: Position, end: Position, is_whole_name: Bool) -> Found {
  Found {
    first,
    end,
    is_whole_name,
    cursor: Cursor { index: end, spelling: 0, window: 0, stops: 0 },
  }
}

inline fn nothing_at(index: Position) -> Found { without_hops(index, index, false) }

simd fn search_bucket(list: Columns, shortcuts: Directory, bucket: Bucket, typed: [u8]) -> Found {
  // Every name before this one sorts before `typed`, and this one begins with `matched` bytes of
  // it.
  var index = bisect(shortcuts, bucket, typed), matched = bucket.depth
  loop {
    placed = list.place(index)
    matched = min(first_difference(list.bytes, placed.origin, typed, matched), placed.size)
    following = list.bytes[placed.origin + matched]
    has_more = matched < placed.size
    if matched == typed.size { return found_at(list, index, matched, has_more, following) }

    wanted = typed[matched]
    if has_more & (following > wanted) { return nothing_at(index) }
    index = next_candidate(list, index, u8(matched), wanted)
    if list.shared(index) != matched or list.lead(index) != wanted { return nothing_at(index) }
    matched += 1
  }
}

// Returns the bucket's last restart point whose key is below that of `typed`, or its first name.
inline fn bisect(shortcuts: Directory, bucket: Bucket, typed: [u8]) -> Position {
  key = directory.key_of(typed[bucket.depth..])
  var low = bucket.first / block_size
  var count = bucket.end.ceil_div(block_size) - low
  while count > 1 {
    half = count / 2
    low = if shortcuts.key(low + half) < key { low + half } else { low }
    count -= half
  }

  max(low * block_size, bucket.first)
}

// Returns the first k from `start` on at which `typed` ends or differs from `bytes[origin + k]`.
inline fn first_difference(bytes: [u8], origin: Int, typed: [u8], start: NameSize) -> Size {
  if typed.size >= 32 {
    return start + bytes[origin + start..].common_prefix(typed[start..]).size
  }

  stored = bytes[origin..origin + 32]
  var row = [u8(0); 32]
  for k in 0..32 {
    row[k] = if k < typed.size { typed[k] } else { 0 }
  }

  differing = masks.bitmask_x32(k => stored[k] != row[k]) | (u32(1) << typed.size)
  (differing & (u32.max_value() <<% start)).trailing_zeros()
}

// The name at `index` agrees with what was typed in `matched` bytes, and then falls short of the
// `wanted` one. So does each later name that shares more, or shares those and has too low a lead.
// This returns the first that doesn't.
inline fn next_candidate(list: Columns, index: Position, matched: u8, wanted: u8) -> Position {
  var window: Position = index + 1
  loop {
    shared = list.shared_from(window, 32)
    leads = list.leads_from(window, 32)
    stops = masks.bitmask_x32(
      k => (shared[k] < matched) | ((shared[k] == matched) & (leads[k] >= wanted))
    )
    if stops != 0 { return window + stops.trailing_zeros() }
    window += 32
  }
}

inline fn found_at(
  list: Columns,
  first: Position,
  depth: NameSize,
  has_more: Bool,
  following: u8,
) -> Found {
  end = hops.next_stop(list, first, depth - 1)
  cursor = if has_more {
    hops.start(list, first, depth, following)
  } else {
    hops.start_after(list, first, depth)
  }

  Found { first, end, is_whole_name: not has_more, cursor }
}

pub inline fn Letters.next(edit self, list: Columns) -> Char? {
  if @listed.size >= letter_size {
    code = @listed.load_le32(0)
    @listed = @listed[letter_size..]
    return Char.of(code) else panic("the directory only lists letters")
  }

  if @cursor.index == @end { return none }
  if hops.quick_hop(list, edit @cursor) is some(letter) { return letter }
  (letter, cursor) = hops.hop(list, @cursor, @depth)
  @cursor = cursor
  letter
}
