// Hops from one next letter to another, in the column layout. Among names that share `depth` bytes,
// a new letter begins wherever a name shares less than the whole of the last letter.

import masks
import ./columns { Columns, NameSize, Position }

const window_size = 64

// Has a bit for each name in the window that shares no more than `depth` bytes.
inline fn stops_in(list: Columns, window: Position, depth: NameSize) -> u64 {
  shared = list.shared_from(window, window_size)
  limit = u8(depth)
  masks.bitmask_x64(k => shared[k] <= limit)
}

// Returns the first name after `index` that shares no more than `depth` bytes, or the list's end.
pub inline fn next_stop(list: Columns, index: Position, depth: NameSize) -> Position {
  var window: Position = index + 1
  loop {
    stops = stops_in(list, window, depth)
    if stops != 0 { return window + stops.trailing_zeros() }
    window += window_size
  }
}

// `index` is the first name with the next letter. If that letter is ASCII, it's `spelling`, and
// `stops` may have the places of those after it, counted from `window`. Otherwise `spelling` isn't
// ASCII, and has whatever bytes the letter shares with the last one.
pub data Cursor { index: Position, spelling: u32, window: Position, stops: u64 }

pub fn ended_at(end: Position) -> Cursor { Cursor { index: end, spelling: 0, window: 0, stops: 0 } }

// Starts at the name at `first`, which is the first to begin with some `depth` bytes, and has the
// byte `following` after them.
pub inline fn start(list: Columns, first: Position, depth: NameSize, following: u8) -> Cursor {
  Cursor {
    index: first,
    spelling: following,
    window: first + 1,
    stops: stops_in(list, first + 1, depth),
  }
}

// Starts after the name at `index`, and after the names that share over `depth` bytes with it.
pub inline fn start_after(list: Columns, index: Position, depth: NameSize) -> Cursor {
  next = next_stop(list, index, depth)
  start(list, next, depth, list.lead(next))
}

// Does what `hop` does in the usual case, and otherwise returns none.
pub inline fn quick_hop(list: Columns, edit cursor: Cursor) -> Char? {
  if cursor.spelling >= 0x80 or cursor.stops == 0 { return none }
  letter = Char(u8(cursor.spelling))
  cursor.index = cursor.window + cursor.stops.trailing_zeros()
  cursor.stops = masks.clear_first_set_bit(cursor.stops)
  cursor.spelling = list.lead(cursor.index)
  letter
}

// Returns the cursor's letter, and a cursor for the next.
pub simd fn hop(list: Columns, cursor: Cursor, depth: NameSize) -> (Char, Cursor) {
  if cursor.spelling < 0x80 {
    return (Char(u8(cursor.spelling)), start_after(list, cursor.index, depth))
  }

  spelling = spell(list, cursor, depth)
  (letter, size) = spelling.le_bytes().decode_char(0) else panic("every name is UTF-8")
  index = next_stop(list, cursor.index, depth + size - 1)
  (letter, Cursor { index, spelling, window: 0, stops: 0 })
}

// Returns the four bytes from `depth` on in the cursor's name, with junk for any past its end.
inline fn spell(list: Columns, cursor: Cursor, depth: NameSize) -> u32 {
  from_tail = list.bytes.load_le32(list.place(cursor.index).origin + depth)
  shared_bits = 8 * (Int(list.shared(cursor.index)) - depth)
  if shared_bits < 0 { return from_tail }

  shared_part = cursor.spelling & ((u32(1) << shared_bits) - 1)
  lead_part = u32(list.lead(cursor.index)) << shared_bits
  shared_part | lead_part | (from_tail & (u32(0xffff_ff00) <<% shared_bits))
}
