// Finds the fill, which is the letters that all of the matching names have next.
//
// The first match shares less than was typed with the name before it, so the rest of it is stored
// in one piece, and the fill is borrowed from there. The names are sorted, so they all have what
// the first and the last have in common. That's found by comparing the first with the last restart
// point among them, and then reading how much each later one shares. So at most 17 entries are
// read, however many names match.

part proofs/common_letters

import ./model/column_format { shared_of }
import ./model/row_format { share_letters }
import ./model/scan
import ./proofs/column_entries
import ./proofs/letters
import ./proofs/order { agree, byte_at }
import ./proofs/row_entries
import ./columns { Columns }
import ./row_search { Cursor }
import ./rows { SortedBlocks }

// The names from `first` to `end` are those that begin with the `depth` bytes that were typed.
internal simd fn in_columns(
  list: Columns,
  first: Size,
  end: Size,
  depth: Size,
  typed: ProofOnly<List<u8>>,
) -> Str {
  spec names = list.names
  proved require are_matches(names, typed, first, end), depth == typed.size

  claim scan.is_fill(names, typed, result)
  claim never panics

  proof a_match(names, typed, first, end, first)
  rest = rest_of(list, first, depth)
  restart = (end - 1).round_down(columns.block_size)
  var shared = depth + rest.size
  if restart > first {
    proof a_match(names, typed, first, end, restart)
    shared = depth + rest.common_prefix(rest_of(list, restart, depth)).size
    proof compared(names[first], names[restart], shared)
  }

  for index in max(first, restart) + 1..end {
    // `shared` is what the first match has in common with the last one that was read.
    invariant has_in_common(names[first], names[index - 1], shared)

    proof next_in_columns(names, first, index, shared)
    shared = min(shared, Int(list.shared(index)))
  }

  fill = whole_letters(rest, shared - depth)
  proof is_the_fill(names, typed, first, end, shared, fill)
  fill
}

// Returns a name's bytes from `depth` on, which have to be in its tail.
inline fn rest_of(list: Columns, index: Size, depth: Size) -> [u8] {
  proved require columns.has_place(list.names, index)
  proved require column_format.left_out(list.names, index) <= depth <= list.names[index].size

  claim result == list.names[index][depth..]
  claim never panics

  proof column_entries.entry(list.bytes, list.names, index)
  placed = list.place(index)
  list.bytes[placed.origin + depth..placed.origin + placed.size]
}

internal fn in_rows(
  list: SortedBlocks,
  first: Cursor,
  end: Size,
  depth: Size,
  typed: ProofOnly<List<u8>>,
) -> Str {
  spec names = list.blocks.names
  proved require are_matches(names, typed, first.index, end), depth == typed.size
  proved require first.at == list.blocks.offset(first.index)

  claim scan.is_fill(names, typed, result)
  claim never panics

  spec name = names[first.index]
  blocks = list.blocks
  var entry = blocks.entry(first.at, proof_only(first.index))
  proof a_match(names, typed, first.index, end, first.index)
  rest = entry.remainder[depth - entry.shared..]
  prove rest == name[depth..]
  restart = (end - 1).round_down(rows.block_size)
  var shared = depth + rest.size
  if restart > first.index {
    entry = blocks.entry(blocks.restart_at(restart / rows.block_size), proof_only(restart))
    shared = depth + rest.common_prefix(entry.remainder[depth..]).size
    proof compared(name, names[restart], shared)
  }

  for index in max(first.index, restart) + 1..end {
    entry = blocks.entry(entry.next, proof_only(index))
    proof {
      a_match(names, typed, first.index, end, index - 1)
      row_entries.shares(names[index - 1], names[index], entry.shared, depth)
      next_in_rows(names, first.index, index, shared, entry.shared)
    }

    shared = min(shared, entry.shared)
  }

  fill = whole_letters(rest, shared - depth)
  proof is_the_fill(names, typed, first.index, end, shared, fill)
  fill
}

// Returns the letters that fit in the first `limit` bytes. Two names may part inside a letter, as
// those with Ä and Ö do.
inline fn whole_letters(text: [u8], limit: Size) -> Str {
  proved require is_utf8(text), limit <= text.size

  claim text.starts_with(result), is_last_boundary(text, limit, result.size)
  claim never panics

  var size = limit
  while size < text.size and text[size] is 0x80..=0xbf {
    decreases size
    invariant 0 <= size <= limit, every at in size + 1..=limit { not text.is_boundary(at) }

    size -= 1
  }

  text[..size].utf8() else panic("every name was checked when the list was opened")
}
