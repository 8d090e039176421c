// Finds the fill, which is the letters that all of the matching names have next.
//
// The first match shares less than was typed with the name before it, so the rest of it is stored
// in one piece, and the fill is borrowed from there. The names are sorted, so they all have what
// the first and the last have in common. That's found by comparing the first with the last restart
// point among them, and then reading how much each later one shares. So at most 17 entries are
// read, however many names match.

import ./columns { Columns }
import ./row_search { Cursor }
import ./rows { Blocks }

// The names from `first` to `end` are those that begin with the `depth` bytes that were typed.
internal simd fn in_columns(list: Columns, first: Size, end: Size, depth: Size) -> Str {
  rest = rest_of(list, first, depth)
  restart = (end - 1).round_down(columns.block_size)
  var shared = depth + rest.size
  if restart > first {
    shared = depth + rest.common_prefix(rest_of(list, restart, depth)).size
  }

  for index in max(first, restart) + 1..end { shared = min(shared, Int(list.shared(index))) }

  whole_letters(rest, shared - depth)
}

// Returns a name's bytes from `depth` on, which have to be in its tail.
inline fn rest_of(list: Columns, index: Size, depth: Size) -> [u8] {
  placed = list.place(index)
  list.bytes[placed.origin + depth..placed.origin + placed.size]
}

internal fn in_rows(blocks: Blocks, first: Cursor, end: Size, depth: Size) -> Str {
  var entry = blocks.entry(first.at, proof_only(first.index))
  rest = entry.remainder[depth - entry.shared..]
  restart = (end - 1).round_down(rows.block_size)
  var shared = depth + rest.size
  if restart > first.index {
    entry = blocks.entry(blocks.restart_at(restart / rows.block_size), proof_only(restart))
    shared = depth + rest.common_prefix(entry.remainder[depth..]).size
  }

  for index in max(first.index, restart) + 1..end {
    entry = blocks.entry(entry.next, proof_only(index))
    shared = min(shared, entry.shared)
  }

  whole_letters(rest, shared - depth)
}

// Returns the letters that fit in the first `limit` bytes. Two names may part inside a letter, as
// those with Ä and Ö do.
inline fn whole_letters(text: [u8], limit: Size) -> Str {
  var size = limit
  while size < text.size and text[size] is 0x80..=0xbf { size -= 1 }

  text[..size].utf8() else panic("every name was checked when the list was opened")
}
