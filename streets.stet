// Stores sorted street names in front-coded form, and says which letters can follow whatever a
// driver has typed. A list is stored in columns (columns.stet), which are quick to search. One that
// they can't hold is stored in rows (rows.stet), as every list was by the first version.

pub module

import ./column_search
import ./columns { Columns }
import ./directory { Directory }
import ./header
import ./hops
import ./row_search
import ./rows { Blocks }

pub type Damaged = header.Damaged

// The name at this index sorts before the one above it.
pub data Unsorted { index: Size }

Unsorted is Shown {
  fn text(self) -> Text { "the name at index {@index} sorts before the one above it" }
}

// Returns the stored form of the names, which have to be in the order that `sort` gives. They
// aren't sorted here, and duplicates are kept, so each name keeps its index in the caller's list.
pub fn encode(names: [Text]) -> List<u8> fails Unsorted {
  claim fails == any i in 1..names.size { names[i] < names[i - 1] }

  if write_columns(names) is some(stored) { return stored }
  for index in 1..names.size {
    if names[index] < names[index - 1] { fail Unsorted { index } }
  }

  rows.write(names)
}

fn write_columns(names: [Text]) -> List<u8>? {
  var stored = try columns.write(names)
  stored.append(try directory.write(columns.just_written(stored, names)))
  if stored.size > columns.max_stored_size { return none }
  header.seal(edit stored)
  stored
}

// A list that has been opened. It borrows the stored bytes, and keeps nothing else.
pub type Guide { list: Opened }

type Opened = in_columns(Columns, Directory) | in_rows(Blocks)

// Checks all of the stored bytes, in a time that's proportional to their size.
pub fn Guide.open(stored: [u8]) -> Guide fails Damaged {
  claim if succeeds { header.is_sealed(stored) }
  tested claim never panics
  claim terminates

  if stored.starts_with(header.Layout.rows.magic) {
    return Guide { list: :in_rows(rows.open(stored)) }
  }

  list = columns.open(stored)
  shortcuts = directory.open(list, stored[list.bytes.size..]) else fail :trailing_bytes
  Guide { list: :in_columns(list, shortcuts) }
}

pub fn Guide.name_count(self) -> Size {
  match @list {
    :in_columns(list, _) => list.name_count
    :in_rows(blocks) => blocks.name_count
  }
}

// The names that begin with what was typed are those from index `first` up to, but not including,
// `end`. If there are none, both are the index at which such a name would be inserted.
pub type Matches {
  pub readonly first: Size,
  pub readonly end: Size,
  pub readonly is_whole_name: Bool,  // What was typed is itself a name, the one at `first`.
  next_letters: Letters,
}

pub inline fn Guide.search(self, typed: Str) -> Matches {
  from self  // The caller may go on typing while it holds the result.

  claim never allocates
  claim terminates

  match @list {
    :in_columns(list, shortcuts) => {
      (found, listed) = column_search.search(list, shortcuts, typed)
      Matches {
        first: found.first,
        end: found.end,
        is_whole_name: found.is_whole_name,
        next_letters: Letters {
          listed,
          list,
          cursor: found.cursor,
          end: found.end,
          depth: typed.size,
          in_rows: none,
        },
      }
    }
    :in_rows(blocks) => {
      letters = row_search.search(blocks, typed)
      Matches {
        first: letters.cursor.index,
        end: letters.end,
        is_whole_name: letters.is_at_whole_name,
        next_letters: Letters {
          listed: "",
          list: columns.empty(),
          cursor: hops.ended_at(0),
          end: 0,
          depth: 0,
          in_rows: letters,
        },
      }
    }
  }
}

pub fn Matches.count(self) -> Size { @end - @first }

// Lists the letters that can follow what was typed, in order and once each.
pub fn Matches.letters(self) -> Letters {
  claim never allocates
  claim terminates

  @next_letters
}

// The letters are `listed` in the directory, or are found by hopping through `list` up to `end`, or
// are `in_rows`. The other two sources are then empty. With a variant instead, the caller's loop
// wouldn't keep these in registers.
pub type Letters {
  listed: [u8],
  list: Columns,
  cursor: hops.Cursor,
  end: columns.Position,
  depth: Size,
  in_rows: row_search.Letters?,
}

pub Letters is Iterator {
  inline fn next(edit self) -> Char? {
    claim never allocates
    claim terminates

    if @listed.size >= directory.letter_size {
      code = @listed.load_le32(0)
      @listed = @listed[directory.letter_size..]
      return Char.of(code) else panic("the directory only lists letters")
    }

    if @cursor.index != @end {
      if hops.quick_hop(@list, edit @cursor, proof_only(@depth), proof_only(@end)) is some(letter) {
        return letter
      }

      (letter, cursor) = hops.hop(@list, @cursor, @depth, proof_only(@end))
      @cursor = cursor
      return letter
    }

    (letter, rest) = try (try @in_rows).split_first()
    @in_rows = rest
    letter
  }
}

// Lists every name, in order.
pub fn Guide.names(self) -> Names { @names_in(0, @name_count()) }

// Lists the names from index `first` up to, but not including, `end`.
pub fn Guide.names_in(self, first: Size, end: Size) -> Names {
  require first <= end <= @name_count()

  source: NameSource = match @list {
    :in_columns(list, _) => :in_columns(list)
    :in_rows(blocks) => :in_rows(blocks.read_from(first))
  }

  Names { source, index: first, end }
}

pub type Names { source: NameSource, index: Size, end: Size }

type NameSource = in_columns(Columns) | in_rows(rows.Reader)

pub Names is Iterator {
  fn next(edit self) -> Text? {
    if @index == @end { return none }
    index = @index
    @index += 1
    match edit @source {
      :in_columns(list) => list.name(index)
      :in_rows(reader) => reader.next_name()
    }
  }
}
