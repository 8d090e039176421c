// Searches of the row layout, which never rebuild a name. UTF-8 sorts the same way by bytes as by
// letters, so these only compare bytes.

import ./rows { Blocks, Entry, block_size }

// A name's index, and the offset of its entry.
pub data Cursor { index: Size, at: Size }

// How much of a name has been typed.
type Fit = no_match | beginning | whole_name

// The cursor is at the first name with the next letter, unless it's still at a whole name.
pub data Letters {
  blocks: Blocks,
  cursor: Cursor,
  end: Size,
  typed_size: Size,
  is_at_whole_name: Bool,
}

// The matches run from the result's cursor to its end.
pub fn search(blocks: Blocks, typed: [u8]) -> Letters {
  from blocks

  (cursor, fit) = first_not_before(blocks, typed)
  end = if fit is :no_match { cursor.index } else { end_of_matches(blocks, cursor, typed) }
  Letters { blocks, cursor, end, typed_size: typed.size, is_at_whole_name: fit is :whole_name }
}

// Returns the first letter, and the others.
pub fn Letters.split_first(self) -> (Char, Letters)? {
  var cursor = if @is_at_whole_name {
    skip_copies(@blocks, @cursor, @end, @typed_size)
  } else {
    @cursor
  }

  if cursor.index == @end { return none }
  letter = hop(@blocks, edit cursor, @end, @typed_size)
  (letter, Letters { ..self, cursor, is_at_whole_name: false })
}

// Finds the first name that doesn't sort before `typed`, or else the end of the list.
fn first_not_before(blocks: Blocks, typed: [u8]) -> (Cursor, Fit) {
  if blocks.name_count == 0 { return (Cursor { index: 0, at: 0 }, :no_match) }

  block_count = blocks.name_count.ceil_div(block_size)
  block = bisect(blocks, 0, block_count, name => name.less(typed))

  // The name before this one sorts before `typed`, and agrees with it in `matched` bytes. A name
  // that shares more than those has the same byte too low, or the same end, and needs no look.
  var at = blocks.restart_at(block), matched: Size = 0
  for index in block * block_size..blocks.name_count {
    entry = blocks.entry(at, proof_only(index))
    if entry.shared <= matched {
      common = entry.remainder.common_prefix(typed[entry.shared..]).size
      matched = entry.shared + common
      is_used_up = common == entry.remainder.size
      if matched == typed.size {
        return (Cursor { index, at }, if is_used_up { :whole_name } else { :beginning })
      }

      if not is_used_up and entry.remainder[common] > typed[matched] {
        return (Cursor { index, at }, :no_match)
      }
    }

    at = entry.next
  }

  (Cursor { index: blocks.name_count, at }, :no_match)
}

// Returns the index after the last name that begins with `typed`, as the one at `start` does.
fn end_of_matches(blocks: Blocks, start: Cursor, typed: [u8]) -> Size {
  skip_run(
    blocks,
    start,
    blocks.name_count,
    name => name.starts_with(typed),
    entry => entry.shared >= typed.size,
  ).index
}

// Skips the name at `start`, which is just what was typed, and its duplicates. The names up to
// `end` all begin with what was typed.
fn skip_copies(blocks: Blocks, start: Cursor, end: Size, typed_size: Size) -> Cursor {
  skip_run(blocks, start, end, name => name.size == typed_size, entry => entry.remainder.is_empty())
}

// Returns the letter that follows what was typed in the cursor's name, which is the first with that
// letter, and moves to the first name with another. The names up to `end` all begin with what was
// typed.
fn hop(blocks: Blocks, edit cursor: Cursor, end: Size, typed_size: Size) -> Char {
  // The name before doesn't have this letter, so it's in the remainder.
  first = blocks.entry(cursor.at, proof_only(cursor.index))
  rest = first.remainder[typed_size - first.shared..]
  (letter, size) = rest.decode_char(0) else panic("names only share whole letters")
  cursor = skip_run(
    blocks,
    cursor,
    end,
    name => name[typed_size..].starts_with(rest[..size]),
    entry => entry.shared > typed_size,
  )

  letter
}

// Skips a run of neighboring names that begins at `start`, and stops at `end` at the latest.
// `is_in_run` judges a restart point by its whole name. `continues_run` judges any other entry,
// given that the name before it is in the run.
inline fn skip_run(
  blocks: Blocks,
  start: Cursor,
  end: Size,
  is_in_run: fn([u8]) -> Bool,
  continues_run: fn(Entry) -> Bool,
) -> Cursor {
  start_block = start.index / block_size
  block = gallop(blocks, start_block, end.ceil_div(block_size), is_in_run)
  last_known = if block == start_block {
    start
  } else {
    Cursor { index: block * block_size, at: blocks.restart_at(block) }
  }

  // The next restart point isn't in the run, so the scan stays in this block.
  stop = min((block + 1) * block_size, end)
  var at = blocks.entry(last_known.at, proof_only(last_known.index)).next
  for index in last_known.index + 1..stop {
    entry = blocks.entry(at, proof_only(index))
    if not continues_run(entry) { return Cursor { index, at } }
    at = entry.next
  }

  Cursor { index: stop, at }
}

// Gives the same answer as `bisect`, but in fewer steps if it's near `first`. Most runs are short.
inline fn gallop(blocks: Blocks, first: Size, end: Size, passes: fn([u8]) -> Bool) -> Size {
  var low = first, step = 1
  while step < end - low and passes(blocks.restart_name(low + step)) {
    low += step
    step *= 2
  }

  bisect(blocks, low, min(low + step, end), passes)
}

// Returns the last block after `first` and before `end` whose restart point passes, or `first` if
// there's none. Those that pass have to come before those that don't.
inline fn bisect(blocks: Blocks, first: Size, end: Size, passes: fn([u8]) -> Bool) -> Size {
  var low = first, high = end
  while high - low > 1 {
    middle = (low + high) / 2
    if passes(blocks.restart_name(middle)) { low = middle } else { high = middle }
  }

  low
}
