// Searches of the row layout, which never rebuild a name. UTF-8 sorts the same way by bytes as by
// letters, so these only compare bytes.

part proofs/row_runs

import ./model/row_format
import ./model/scan { is_range }
import ./proofs/column_scan { falls_short }
import ./proofs/letters { has_letters, letter_at, letter_end, letters_in }
import ./proofs/order { agree, byte_at, is_first, is_run, name_at }
import ./proofs/row_entries
import ./found { Found }
import ./rows { Blocks, Entry, SortedBlocks, block_size }

// A name's index, and the offset of its entry.
pub data Cursor { index: Size, at: Size }

// How much of a name has been typed.
type Fit = no_match | beginning | whole_name

// The start is at the first match.
pub spec fn is_answer(found: Found<Cursor>, blocks: Blocks, typed: [u8]) -> Bool {
  found.is_for(blocks.names, typed)
    and found.start.index == found.first
    and found.start.is_in(blocks)
}

internal fn search(list: SortedBlocks, typed: [u8]) -> Found<Cursor> {
  proved require is_utf8(typed)

  claim is_answer(result, list.blocks, typed)
  claim never panics

  (start, fit) = first_not_before(list, typed)
  end = if fit is :no_match { start.index } else { end_of_matches(list, start, typed) }
  proof if fit is not :no_match {
    order.range_is_run(list.blocks.names, typed, start.index, end)
  }

  Found { first: start.index, end, is_whole_name: fit is :whole_name, start }
}

// The cursor is at the first name with the next letter, among those up to `end`.
pub type Letters { list: SortedBlocks, cursor: Cursor, end: Size, typed_size: Size }
  claim can_hop(@list.blocks, @cursor, @typed_size, @end)

pub spec fn Letters.remaining(self) -> List<Char> {
  letters_in(@list.blocks.names, @typed_size, @cursor.index, @end)
}

internal inline fn Letters.of(
  list: SortedBlocks,
  found: Found<Cursor>,
  typed_size: Size,
  typed: ProofOnly<List<u8>>,
) -> Letters {
  from list
  spec names = list.blocks.names
  proved require is_answer(found, list.blocks, typed), is_utf8(typed), typed_size == typed.size

  claim result.remaining() == letters_in(names, typed_size, found.first, found.end)
  claim never panics

  proof if found.first < found.end { found_matches(names, typed, found.first, found.end) }
  cursor = if found.is_whole_name {
    skip_copies(list, found.start, found.end, typed_size)
  } else {
    found.start
  }

  Letters { list, cursor, end: found.end, typed_size }
}

// Returns the first letter, and the others.
internal fn Letters.split_first(self) -> (Char, Letters)? {
  claim match result {
    some((letter, others)) => @remaining() == [letter] + others.remaining()
    none => @remaining().size == 0
  }

  claim never panics

  if @cursor.index == @end { return none }
  var cursor = @cursor
  letter = hop(@list, edit cursor, @end, @typed_size)
  (letter, Letters { ..self, cursor })
}

// Finds the first name that doesn't sort before `typed`, or else the end of the list.
fn first_not_before(list: SortedBlocks, typed: [u8]) -> (Cursor, Fit) {
  spec names = list.blocks.names

  claim is_first(names, typed, result.0.index), result.0.is_in(list.blocks)
  claim (result.1 is :no_match)
    == (result.0.index == names.size or not names[result.0.index].starts_with(typed))
  claim if result.1 is not :no_match {
    (result.1 is :whole_name) == (names[result.0.index].size == typed.size)
  }

  claim never panics

  blocks = list.blocks
  if blocks.name_count == 0 { return (Cursor { index: 0, at: 0 }, :no_match) }

  block_count = blocks.name_count.ceil_div(block_size)
  block = bisect(blocks, 0, block_count, name => name.less(typed))

  // The name before this one sorts before `typed`, and agrees with it in `matched` bytes. A name
  // that shares more than those has the same byte too low, or the same end, and needs no look.
  var at = blocks.restart_at(block), matched: Size = 0
  for index in block * block_size..blocks.name_count {
    invariant if index == block * block_size {
      matched == 0
    } else {
      falls_short(names[index - 1], typed, matched)
    }

    spec name = names[index]
    proof if index > block * block_size { order.decided_at(names[index - 1], typed, matched) }
    entry = blocks.entry(at, proof_only(index))
    if entry.shared <= matched {
      common = entry.remainder.common_prefix(typed[entry.shared..]).size
      matched = entry.shared + common

      proof order.decided_at(name, typed, matched)
      is_used_up = common == entry.remainder.size
      if matched == typed.size {
        return (Cursor { index, at }, if is_used_up { :whole_name } else { :beginning })
      }

      if not is_used_up and entry.remainder[common] > typed[matched] {
        return (Cursor { index, at }, :no_match)
      }
    }

    at = entry.next
  }

  proof order.decided_at(names[names.size - 1], typed, matched)
  (Cursor { index: blocks.name_count, at }, :no_match)
}

// Returns the index after the last name that begins with `typed`, as the one at `start` does.
fn end_of_matches(list: SortedBlocks, start: Cursor, typed: [u8]) -> Size {
  spec names = list.blocks.names
  proved require start.index < names.size,
    start.is_in(list.blocks),
    is_utf8(typed),
    names[start.index].starts_with(typed)

  claim is_run(names, typed.size, start.index, result)
  claim never panics

  spec stop = run_end(names, typed.size, start.index)
  proof letters.text_ends_at_boundary(names[start.index], typed)

  prove every i in start.index..names.size { names[i].starts_with(typed) == (i < stop) } by {
    order.starts_with_agrees(names[i], typed)
  }

  prove every i in start.index + 1..min(stop + 1, names.size) {
    every entry: Entry {
      if follows(entry, names, i) { (entry.shared >= typed.size) == (i < stop) }
    }
  } by {
    goes_on(names, typed.size, start.index, stop, i, entry.shared)
  }

  skip_run(
    list.blocks,
    start,
    list.blocks.name_count,
    proof_only(stop),
    name => name.starts_with(typed),
    entry => entry.shared >= typed.size,
  ).index
}

// Skips the name at `start`, which is just what was typed, and its duplicates. The names up to
// `end` all begin with what was typed.
fn skip_copies(list: SortedBlocks, start: Cursor, end: Size, typed_size: Size) -> Cursor {
  spec names = list.blocks.names
  proved require is_run(names, typed_size, start.index, end),
    start.is_in(list.blocks),
    names[start.index].size == typed_size

  claim can_hop(list.blocks, result, typed_size, end)
  claim letters_in(names, typed_size, result.index, end)
    == letters_in(names, typed_size, start.index, end)
  claim never panics

  spec stop = run_end(names, typed_size + 1, start.index)
  proof letters.run_within(names, typed_size, typed_size + 1, start.index, stop, end)
  prove every i in start.index..end { (names[i].size == typed_size) == (i < stop) } by {
    order.agree_up_to_common(names[i], names[start.index], typed_size)
  }

  next = skip_run(
    list.blocks,
    start,
    end,
    proof_only(stop),
    name => name.size == typed_size,
    entry => entry.remainder.is_empty(),
  )
  proof hopped(list.blocks, typed_size, start.index, next, end)
  next
}

// Returns the letter that follows what was typed in the cursor's name, which is the first with that
// letter, and moves to the first name with another. The names up to `end` all begin with what was
// typed.
fn hop(list: SortedBlocks, edit cursor: Cursor, end: Size, typed_size: Size) -> Char {
  spec names = list.blocks.names
  proved require can_hop(list.blocks, cursor, typed_size, end), cursor.index != end

  claim can_hop(list.blocks, cursor, typed_size, end)
  claim letters_in(names, typed_size, old cursor.index, end)
    == [result] + letters_in(names, typed_size, cursor.index, end)
  claim never panics

  spec index = cursor.index
  first = list.blocks.entry(cursor.at, proof_only(cursor.index))

  // The name before doesn't have this letter, so it's in the remainder.
  prove first.shared <= typed_size
  rest = first.remainder[typed_size - first.shared..]
  prove rest == names[index][typed_size..]
  proof letters.same_bytes(names[index], typed_size, rest)
  proof letters.decodes(rest)
  (letter, size) = rest.decode_char(0) else panic("names only share whole letters")
  spelling = rest[..size]

  spec stop = run_end(names, typed_size + size, index)
  proof letters.run_within(names, typed_size, typed_size + size, index, stop, end)
  prove every i in index..end {
    (typed_size + size <= names[i].size and names[i][typed_size..typed_size + size] == spelling)
      == (i < stop)
  } by {
    goes_on_alike(names[i], names[index], typed_size, size)
  }

  prove every i in index + 1..min(stop + 1, end) {
    every entry: Entry {
      if follows(entry, names, i) { (entry.shared > typed_size) == (i < stop) }
    }
  } by {
    letter_goes_on(names, typed_size, index, stop, i, entry.shared)
  }

  cursor = skip_run(
    list.blocks,
    cursor,
    end,
    proof_only(stop),
    name => name.slice(typed_size, typed_size + size) == spelling,
    entry => entry.shared > typed_size,
  )

  proof hopped(list.blocks, typed_size, index, cursor, end)
  letter
}

// Skips a run of neighboring names that begins at `start`, and stops at `end` at the latest.
// `is_in_run` judges a restart point by its whole name. `continues_run` judges any other entry,
// given that the name before it is in the run.
inline fn skip_run(
  blocks: Blocks,
  start: Cursor,
  end: Size,
  after_run: ProofOnly<Size>,
  is_in_run: fn([u8]) -> Bool,
  continues_run: fn(Entry) -> Bool,
) -> Cursor {
  proved require start.is_in(blocks), start.index < after_run <= end <= blocks.name_count
  proved require every i in start.index..end { is_in_run(blocks.names[i]) == (i < after_run) }
  proved require every i in start.index + 1..min(after_run + 1, end) {
    every entry: Entry {
      if follows(entry, blocks.names, i) { continues_run(entry) == (i < after_run) }
    }
  }

  claim result.index == after_run, result.is_in(blocks)

  start_block = start.index / block_size
  block = gallop(blocks, start_block, end.ceil_div(block_size), is_in_run)
  last_known = if block == start_block {
    start
  } else {
    Cursor { index: block * block_size, at: blocks.restart_at(block) }
  }

  // The next restart point isn't in the run, so the scan stays in this block.
  stop = min((block + 1) * block_size, end)
  var at = blocks.entry(last_known.at, proof_only(last_known.index)).next
  for index in last_known.index + 1..stop {
    entry = blocks.entry(at, proof_only(index))
    if not continues_run(entry) { return Cursor { index, at } }
    at = entry.next
  }

  Cursor { index: stop, at }
}

// Gives the same answer as `bisect`, but in fewer steps if it's near `first`. Most runs are short.
inline fn gallop(blocks: Blocks, first: Size, end: Size, passes: fn([u8]) -> Bool) -> Size {
  proved require first < end, (end - 1) * block_size < blocks.name_count

  claim first <= result < end, result == first or passes(blocks.names[result * block_size])
  claim result + 1 == end or not passes(blocks.names[(result + 1) * block_size])

  var low = first, step = 1
  while step < end - low and passes(blocks.restart_name(low + step)) {
    invariant first <= low < end, low == first or passes(blocks.names[low * block_size])

    low += step
    step *= 2
  }

  bisect(blocks, low, min(low + step, end), passes)
}

// Returns the last block after `first` and before `end` whose restart point passes, or `first` if
// there's none. Those that pass have to come before those that don't.
inline fn bisect(blocks: Blocks, first: Size, end: Size, passes: fn([u8]) -> Bool) -> Size {
  proved require first < end, (end - 1) * block_size < blocks.name_count

  claim first <= result < end, result == first or passes(blocks.names[result * block_size])
  claim result + 1 == end or not passes(blocks.names[(result + 1) * block_size])

  var low = first, high = end
  while high - low > 1 {
    invariant first <= low < high <= end, low == first or passes(blocks.names[low * block_size])

    middle = (low + high) / 2
    if passes(blocks.restart_name(middle)) { low = middle } else { high = middle }
  }

  low
}
