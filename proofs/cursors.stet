// Why a cursor is ready for its next hop, however it got there.

part of hops

pub proof fn ready_at_first(cursor: Cursor, list: Columns, depth: NameSize, end: Int) {
  spec name = order.name_at(list.names, cursor.index)

  require is_run(list.names, depth, cursor.index, end), shared_of(list.names, cursor.index) <= depth
  require name.is_boundary(depth), cursor.spelling == byte_at(name, depth)
  require cursor.has_stops(list.names, depth)

  claim cursor.is_ready(list.names, depth, end)

  column_entries.entry(list.bytes, list.names, cursor.index)
}

// The name that was passed has an ASCII letter at `depth`, or ends there.
pub proof fn ready_after(cursor: Cursor, list: Columns, depth: NameSize, passed: Int, end: Int) {
  spec name = order.name_at(list.names, passed)

  require is_run(list.names, depth, passed, end), cursor.is_after(list.names, depth, passed)
  require depth <= name.size, byte_at(name, depth) < 0x80

  claim cursor.is_ready(list.names, depth, end)
  claim letters_in(list.names, depth, passed, end)
    == (if depth < name.size { [Char(name[depth])] } else { [] })
      + cursor.letters(list.names, depth, end)

  letters.hop_over(list.names, depth, passed, cursor.index, end)
  if cursor.index < end { ready_at_first(cursor, list, depth, end) }
}

proof fn ready_after_letter(cursor: Cursor, list: Columns, depth: NameSize, passed: Int, end: Int) {
  spec name = order.name_at(list.names, passed)

  require is_run(list.names, depth, passed, end),
    letter_at(name, depth) is not none,
    name[depth] >= 0x80
  require is_run(list.names, letter_end(name, depth), passed, cursor.index)
  require shared_of(list.names, cursor.index) < letter_end(name, depth), cursor.stops == 0
  require every k in depth..letter_end(name, depth) {
    byte_of(cursor.spelling, k - depth) == byte_at(name, k)
  }

  claim cursor.is_ready(list.names, depth, end)
  claim letter_at(name, depth) is some(letter)
    and letters_in(list.names, depth, passed, end)
      == [letter] + cursor.letters(list.names, depth, end)

  letters.hop_over(list.names, depth, passed, cursor.index, end)
  if cursor.index < end {
    (next, shared) = (list.names[cursor.index], shared_of(list.names, cursor.index))
    column_entries.entry(list.bytes, list.names, passed)
    column_entries.entry(list.bytes, list.names, cursor.index)
    prove order.agree(list.names[cursor.index - 1], name, letter_end(name, depth))
    order.decided_at(next, name, depth)
  }

  unfold cursor.is_ready(list.names, depth, end)
}

proof fn splices(last: u32, lead: u8, tail: u32, shared: Int) {
  require 0 <= shared < 4

  spec bits = 8 * shared
  spec word =
    (last & ((u32(1) << bits) - 1)) | (u32(lead) << bits) | (tail & (u32(0xffff_ff00) <<% bits))
  claim every k in 0..4 {
    byte_of(word, k)
      == if k < shared { byte_of(last, k) } else if k == shared { lead } else { byte_of(tail, k) }
  } by bits
}
