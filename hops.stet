// Hops from one next letter to another, in the column layout. Among names that share `depth` bytes,
// a new letter begins wherever a name shares less than the whole of the last letter.

import masks
import ./columns { Columns, NameSize }

// Has a bit for each of the 64 names after `index` that shares no more than `depth` bytes.
inline fn stops_after(list: Columns, index: Size, depth: NameSize) -> u64 {
  shared = list.shared_after(index)
  limit = u8(depth)
  masks.bitmask_x64(k => shared[k] <= limit)
}

// Returns the first name after `index` that shares no more than `depth` bytes, or the list's end.
pub inline fn next_stop(list: Columns, index: Size, depth: NameSize) -> Size {
  claim result > index

  var passed = index
  loop {
    stops = stops_after(list, passed, depth)
    if stops != 0 { return passed + 1 + stops.trailing_zeros() }
    passed += 64
  }
}

// `index` is the first name with the next letter. If that letter is ASCII, it's `spelling`, and
// `stops` may have the places of those after it, counted from `window`. Otherwise `spelling` isn't
// ASCII, and has whatever bytes the letter shares with the last one.
pub data Cursor { index: Size, spelling: u32, window: Size, stops: u64 }

pub fn ended_at(end: Size) -> Cursor { Cursor { index: end, spelling: 0, window: 0, stops: 0 } }

// Starts at the name at `first`, which is the first to begin with some `depth` bytes, and has the
// byte `following` after them.
pub inline fn start(list: Columns, first: Size, depth: NameSize, following: u8) -> Cursor {
  Cursor {
    index: first,
    spelling: following,
    window: first + 1,
    stops: stops_after(list, first, depth),
  }
}

// Starts after the name at `index`, and after the names that share over `depth` bytes with it.
pub inline fn start_after(list: Columns, index: Size, depth: NameSize) -> Cursor {
  next = next_stop(list, index, depth)
  start(list, next, depth, list.lead(next))
}

// Does what `hop` does in the usual case, and otherwise returns none.
pub inline fn quick_hop(list: Columns, edit cursor: Cursor) -> Char? {
  if cursor.spelling >= 0x80 or cursor.stops == 0 { return none }
  letter = Char(u8(cursor.spelling))
  cursor.move_to_stop(list)
  letter
}

pub inline fn Cursor.move_to_stop(edit self, list: Columns) {
  @index = @window + @stops.trailing_zeros()
  @stops = masks.clear_first_set_bit(@stops)
  @spelling = list.lead(@index)
}

// Returns the cursor's letter, and a cursor for the next.
pub simd fn hop(list: Columns, cursor: Cursor, depth: NameSize) -> (Char, Cursor) {
  claim result.1.index > cursor.index

  if cursor.spelling < 0x80 {
    return (Char(u8(cursor.spelling)), start_after(list, cursor.index, depth))
  }

  spelling = spell(list, cursor, depth)
  (letter, size) = spelling.le_bytes().decode_char(0) else panic("every name is UTF-8")
  index = next_stop(list, cursor.index, depth + size - 1)
  (letter, Cursor { index, spelling, window: 0, stops: 0 })
}

// Returns the four bytes from `depth` on in the cursor's name, with junk for any past its end.
inline fn spell(list: Columns, cursor: Cursor, depth: NameSize) -> u32 {
  from_tail = list.bytes.load_le32(list.place(cursor.index).origin + depth)
  shared_bits = 8 * (Int(list.shared(cursor.index)) - depth)
  if shared_bits < 0 { return from_tail }

  shared_part = cursor.spelling & ((u32(1) << shared_bits) - 1)
  lead_part = u32(list.lead(cursor.index)) << shared_bits
  shared_part | lead_part | (from_tail & (u32(0xffff_ff00) <<% shared_bits))
}
