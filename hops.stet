// Hops from one next letter to another, in the column layout. Among names that share `depth` bytes,
// a new letter begins wherever a name shares less than the whole of the last letter.

part proofs/cursors

import masks
import ./model/column_format { shared_of }
import ./proofs/column_entries
import ./proofs/column_runs
import ./proofs/letters { has_letters, letter_at, letter_end, letters_in }
import ./proofs/order { byte_at, is_run }
import ./columns { Columns, NameSize }

// Has a bit for each of the 64 names after `index` that shares no more than `depth` bytes.
inline fn stops_after(list: Columns, index: Size, depth: NameSize) -> u64 {
  proved require index <= list.name_count

  claim every k in 0..min(64, list.name_count - index) {
    has_bit(result, k) == (shared_of(list.names, index + 1 + k) <= depth)
  }

  shared = list.shared_after(index)
  limit = u8(depth)
  masks.bitmask_x64(k => shared[k] <= limit)
}

// Returns the first name after `index` that shares no more than `depth` bytes, or the list's end.
internal inline fn next_stop(list: Columns, index: Size, depth: NameSize) -> Size {
  proved require index < list.name_count

  claim result > index
  claim is_run(list.names, depth + 1, index, result), shared_of(list.names, result) <= depth

  var passed = index
  loop {
    invariant index <= passed < list.name_count
    invariant every i in index + 1..=passed { shared_of(list.names, i) > depth }
    decreases list.name_count - passed

    stops = stops_after(list, passed, depth)
    spec stop = passed + 1 + stops.trailing_zeros()
    prove every i in passed + 1..stop {
      i < list.name_count and shared_of(list.names, i) > depth
    } by {
      prove not has_bit(stops, min(i, list.name_count) - passed - 1)
    }

    proof if stops != 0 { column_runs.run_ends(list.names, depth + 1, index, stop) }
    if stops != 0 { return passed + 1 + stops.trailing_zeros() }
    passed += 64
  }
}

// `index` is the first name with the next letter. If that letter is ASCII, it's `spelling`, and
// `stops` may have the places of those after it, counted from `window`. Otherwise `spelling` isn't
// ASCII, and has whatever bytes the letter shares with the last one.
pub data Cursor { index: Size, spelling: u32, window: Size, stops: u64 }

// Up to their highest bit, the stops are just the later names that share no more than `depth`
// bytes.
pub spec fn Cursor.has_stops(self, names: [[u8]], depth: Int) -> Bool {
  @stops == 0
    or (@window <= @index + 1 and every k in 0..min(@stops.bit_width(), names.size + 1 - @window) {
      has_bit(@stops, k) == (@window + k > @index and shared_of(names, @window + k) <= depth)
    })
}

pub spec fn byte_of(word: u32, place: Int) -> Int {
  if 0 <= place < 4 { u8.wrap(word >> (8 * place)) } else { -1 }
}

spec fn Cursor.is_spelled(self, names: [[u8]], depth: Int) -> Bool {
  (name, shared) = (order.name_at(names, @index), shared_of(names, @index))
  shared < letter_end(name, depth) <= 254
    and if byte_at(name, depth) < 0x80 {
      @spelling == byte_at(name, depth)
    } else {
      @spelling >= 0x80
        and every k in depth..shared { byte_of(@spelling, k - depth) == byte_at(name, k) }
    }
}

// The cursor is as described above, among names that share `depth` bytes and go on until `end`.
pub spec fn Cursor.is_ready(self, names: [[u8]], depth: Int, end: Int) -> Bool {
  opaque

  has_letters(names, depth, @index, end)
    and (@index == end or (@is_spelled(names, depth) and @has_stops(names, depth)))
}

// The letters that are still to come.
pub spec fn Cursor.letters(self, names: [[u8]], depth: Int, end: Int) -> List<Char> {
  letters_in(names, depth, @index, end)
}

// The cursor has just passed the names that share over `depth` bytes with the one at `passed`.
pub spec fn Cursor.is_after(self, names: [[u8]], depth: Int, passed: Int) -> Bool {
  is_run(names, depth + 1, passed, @index)
    and shared_of(names, @index) <= depth
    and 0 <= @spelling < 256
    and columns.is_lead(names, @index, @spelling)
    and (@index == names.size or @has_stops(names, depth))
}

pub fn ended_at(end: Size) -> Cursor { Cursor { index: end, spelling: 0, window: 0, stops: 0 } }

// Starts at the name at `first`, which is the first to begin with some `depth` bytes, and has the
// byte `following` after them.
internal inline fn start(list: Columns, first: Size, depth: NameSize, following: u8) -> Cursor {
  proved require first <= list.name_count

  claim result.index == first, result.spelling == following, result.has_stops(list.names, depth)

  Cursor {
    index: first,
    spelling: following,
    window: first + 1,
    stops: stops_after(list, first, depth),
  }
}

// Starts after the name at `index`, and after the names that share over `depth` bytes with it.
internal inline fn start_after(list: Columns, index: Size, depth: NameSize) -> Cursor {
  proved require index < list.name_count

  claim result.index > index
  claim result.is_after(list.names, depth, index)

  next = next_stop(list, index, depth)
  start(list, next, depth, list.lead(next))
}

// Does what `hop` does in the usual case, and otherwise returns none.
internal inline fn quick_hop(
  list: Columns,
  edit cursor: Cursor,
  depth: ProofOnly<Size>,
  end: ProofOnly<Size>,
) -> Char? {
  proved require cursor.is_ready(list.names, depth, end), cursor.index != end

  claim cursor.is_ready(list.names, depth, end)
  claim if result is some(letter) {
    (old cursor).letters(list.names, depth, end)
      == [letter] + cursor.letters(list.names, depth, end)
  } else {
    cursor == old cursor
  }

  if cursor.spelling >= 0x80 or cursor.stops == 0 { return none }
  letter = Char(u8(cursor.spelling))
  cursor.move_to_stop(list, depth)
  proof ready_after(cursor, list, depth, old cursor.index, end)
  letter
}

internal inline fn Cursor.move_to_stop(edit self, list: Columns, depth: ProofOnly<Size>) {
  proved require @index < list.name_count, depth <= 254, @stops != 0, @has_stops(list.names, depth)

  claim @is_after(list.names, depth, old @index)

  spec stop = @window + @stops.trailing_zeros()
  prove @stops.trailing_zeros() < @stops.bit_width(), has_bit(@stops, @stops.trailing_zeros())
  prove every i in @index + 1..stop {
    i < list.name_count and shared_of(list.names, i) > depth
  } by {
    prove not has_bit(@stops, min(i, list.name_count) - @window)
  }

  proof column_runs.run_ends(list.names, depth + 1, @index, stop)
  prove masks.clear_first_set_bit(@stops).bit_width() <= @stops.bit_width()
  @index = @window + @stops.trailing_zeros()
  @stops = masks.clear_first_set_bit(@stops)
  @spelling = list.lead(@index)
}

// Returns the cursor's letter, and a cursor for the next.
internal simd fn hop(
  list: Columns,
  cursor: Cursor,
  depth: NameSize,
  end: ProofOnly<Size>,
) -> (Char, Cursor) {
  proved require cursor.is_ready(list.names, depth, end), cursor.index != end

  claim result.1.index > cursor.index
  claim result.1.is_ready(list.names, depth, end)
  claim cursor.letters(list.names, depth, end)
    == [result.0] + result.1.letters(list.names, depth, end)
  claim never panics

  if cursor.spelling < 0x80 {
    next = start_after(list, cursor.index, depth)
    proof ready_after(next, list, depth, cursor.index, end)
    return (Char(u8(cursor.spelling)), next)
  }

  spec name = list.names[cursor.index]
  spelling = spell(list, cursor, depth)
  proof letters.same_bytes(name, depth, spelling.le_bytes())
  (letter, size) = spelling.le_bytes().decode_char(0) else panic("every name is UTF-8")
  proof letters.decodes(spelling.le_bytes())
  index = next_stop(list, cursor.index, depth + size - 1)
  next = Cursor { index, spelling, window: 0, stops: 0 }
  proof ready_after_letter(next, list, depth, cursor.index, end)
  (letter, next)
}

// Returns the four bytes from `depth` on in the cursor's name, with junk for any past its end.
inline fn spell(list: Columns, cursor: Cursor, depth: NameSize) -> u32 {
  spec name = order.name_at(list.names, cursor.index)
  proved require cursor.index < list.name_count, cursor.is_spelled(list.names, depth)
  proved require letter_at(name, depth) is not none, cursor.spelling >= 0x80

  claim every k in depth..letter_end(name, depth) { byte_of(result, k - depth) == byte_at(name, k) }

  proof column_entries.entry(list.bytes, list.names, cursor.index)
  from_tail = list.bytes.load_le32(list.place(cursor.index).origin + depth)
  prove every k in 0..4 {
    byte_of(from_tail, k)
      == byte_at(list.bytes, column_format.origin_of(list.names, cursor.index) + depth + k)
  }

  shared_bits = 8 * (Int(list.shared(cursor.index)) - depth)
  if shared_bits < 0 { return from_tail }

  shared_part = cursor.spelling & ((u32(1) << shared_bits) - 1)
  lead_part = u32(list.lead(cursor.index)) << shared_bits
  proof splices(cursor.spelling, list.lead(cursor.index), from_tail, shared_bits / 8)
  shared_part | lead_part | (from_tail & (u32(0xffff_ff00) <<% shared_bits))
}
