// Stores sorted street names in front-coded form, and says which letters can follow whatever a
// driver has typed. rows.stet describes the stored bytes.

pub module

import ./header
import ./rows { Blocks, block_size }
import ./row_search { Cursor }

pub type Damaged = header.Damaged

// The name at this index sorts before the one above it.
pub data Unsorted { index: Size }

Unsorted is Shown {
  fn text(self) -> Text { "the name at index {@index} sorts before the one above it" }
}

// Returns the stored form of the names, which have to be in the order that `sort` gives. They
// aren't sorted here, and duplicates are kept, so each name keeps its index in the caller's list.
pub fn encode(names: [Text]) -> List<u8> fails Unsorted {
  claim fails == any i in 1..names.size { names[i] < names[i - 1] }

  for index in 1..names.size {
    if names[index] < names[index - 1] { fail Unsorted { index } }
  }

  rows.write(names)
}

// A list that has been opened. It borrows the stored bytes, and keeps nothing else.
pub type Guide { blocks: Blocks }

// Checks all of the stored bytes, in a time that's proportional to their size.
pub fn Guide.open(stored: [u8]) -> Guide fails Damaged {
  claim if succeeds { header.is_sealed(stored) }
  claim never panics
  claim terminates

  Guide { blocks: rows.open(stored) }
}

pub fn Guide.name_count(self) -> Size { @blocks.name_count }

// The names that begin with what was typed are those from index `first` up to, but not including,
// `end`. If there are none, both are the index at which such a name would be inserted.
pub type Matches {
  pub readonly first: Size,
  pub readonly end: Size,
  pub readonly is_whole_name: Bool,  // What was typed is itself a name, the one at `first`.
  blocks: Blocks,
  first_at: Size,
  typed_size: Size,
}

pub fn Guide.search(self, typed: Str) -> Matches {
  from self  // The caller may go on typing while it holds the result.

  claim never allocates
  claim terminates

  (start, fit) = row_search.first_not_before(@blocks, typed)
  end = if fit is :no_match {
    start.index
  } else {
    row_search.end_of_matches(@blocks, start, typed)
  }

  Matches {
    first: start.index,
    end,
    is_whole_name: fit is :whole_name,
    blocks: @blocks,
    first_at: start.at,
    typed_size: typed.size,
  }
}

pub fn Matches.count(self) -> Size { @end - @first }

// Lists the letters that can follow what was typed, in order and once each.
pub fn Matches.letters(self) -> Letters {
  claim never allocates
  claim terminates

  var cursor = Cursor { index: @first, at: @first_at }
  if @is_whole_name {
    cursor = row_search.skip_copies(@blocks, cursor, @end, @typed_size)
  }

  Letters { blocks: @blocks, cursor, end: @end, typed_size: @typed_size }
}

// The cursor is at the first name with the next letter.
pub type Letters { blocks: Blocks, cursor: Cursor, end: Size, typed_size: Size }

pub Letters is Iterator {
  fn next(edit self) -> Char? {
    claim never allocates
    claim terminates

    if @cursor.index == @end { return none }
    row_search.hop(@blocks, edit @cursor, @end, @typed_size)
  }
}

// Lists every name, in order.
pub fn Guide.names(self) -> Names { @names_in(0, @name_count()) }

// Lists the names from index `first` up to, but not including, `end`.
pub fn Guide.names_in(self, first: Size, end: Size) -> Names {
  require first <= end <= @name_count()

  var names = Names { blocks: @blocks, index: first, end, at: 0, name: "" }
  if first < end {
    // A name can only be rebuilt from the restart point before it.
    names.index -= first % block_size
    names.at = @blocks.restart_at(first / block_size)
    for _ in 0..first % block_size { names.advance() }
  }

  names
}

// `index` and `at` belong to the next entry, and `name` is the one before it.
pub type Names { blocks: Blocks, index: Size, end: Size, at: Size, name: Text }

pub Names is Iterator {
  fn next(edit self) -> Text? {
    if @index == @end { return none }
    @advance()
    @name
  }
}

fn Names.advance(edit self) {
  entry = @blocks.entry(@at)
  @name.truncate(entry.shared)
  @name.add(entry.remainder.utf8() else panic("every name was checked when the list was opened"))
  @at = entry.next
  @index += 1
}
