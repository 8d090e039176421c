// The answer to a keystroke. A search finds the range of names, and the letters and the fill are
// only worked out if they're asked for.

part of streets

// The names that begin with what was typed are those from index `first` up to, but not including,
// `end`. If there are none, both are the index at which such a name would be inserted. In a
// keyed list, all of this goes by the spellings of the names and of what was typed.
pub type Matches {
  pub readonly first: Size,
  pub readonly end: Size,
  pub readonly is_whole_name: Bool,  // What was typed is itself a name, the one at `first`.
  source: Source,
  typed_size: Size,
  typed: ProofOnly<List<u8>>,
}
  claim @first <= @end, is_utf8(@typed), @typed_size == @typed.size
  claim @source.answers(@typed, @first, @end, @is_whole_name)

// The list that was searched, and where in it the letters and the fill are read from.
type Source = in_columns(Columns, column_search.Start) | in_rows(SortedBlocks, row_search.Cursor)

spec fn Source.answers(self, typed: [u8], first: Size, end: Size, is_whole_name: Bool) -> Bool {
  match self {
    :in_columns(list, start) =>
      column_search.is_answer(Found { first, end, is_whole_name, start }, list.names, typed)
    :in_rows(list, start) =>
      row_search.is_answer(Found { first, end, is_whole_name, start }, list.blocks, typed)
  }
}

spec fn Matches.searched(self) -> [[u8]] {
  match @source {
    :in_columns(list, _) => list.names
    :in_rows(list, _) => list.blocks.names
  }
}

// These are what a scan of the names gives.
pub spec fn Matches.are_for(self, names: [[u8]], typed: [u8]) -> Bool {
  scan.is_range(names, typed, @first, @end)
    and @is_whole_name == names.has(typed)
    and scan.are_next_letters(names, typed, @offered())
    and scan.is_fill(names, typed, @fill())
}

fn search_by_spelling(list: PlainList, table: keys.Keys, typed: Str) -> Matches {
  from list
  proved require list.is_sound(), every name in list.names() { name.size <= 254 }

  claim result.are_for(list.names(), spelling.spelled(table.entries, typed))
  claim never panics

  var buffer = keys.blank_buffer()
  size = table.spell(typed, edit buffer)
  matches = search_plain(list, buffer[..size])
  proof if size > 254 {
    too_long_to_match(matches, list.names(), buffer[..size], spelling.spelled(table.entries, typed))
  }

  matches
}

inline fn search_plain(plain_list: PlainList, typed: [u8]) -> Matches {
  from plain_list
  proved require plain_list.is_sound(), is_utf8(typed)

  claim result.are_for(plain_list.names(), typed)
  claim never panics

  match plain_list {
    :in_columns(list, directory) => {
      found = column_search.search(list, directory, typed)
      proof as_a_scan(list.names, typed, found.first, found.end)
      Matches.of(found, :in_columns(list, found.start), typed)
    }
    :in_rows(list) => {
      found = row_search.search(list, typed)
      proof as_a_scan(list.blocks.names, typed, found.first, found.end)
      Matches.of(found, :in_rows(list, found.start), typed)
    }
  }
}

inline fn Matches.of<Start>(found: Found<Start>, source: Source, typed: [u8]) -> Matches {
  from source
  proved require is_utf8(typed), source.answers(typed, found.first, found.end, found.is_whole_name)

  Matches {
    first: found.first,
    end: found.end,
    is_whole_name: found.is_whole_name,
    source,
    typed_size: typed.size,
    typed: proof_only(typed),
  }
}

pub fn Matches.count(self) -> Size {
  claim @first + result == @end
  claim never panics
  claim never allocates

  @end - @first
}

// Returns the letters that the driver would have to type next anyway. They stop where the matching
// names differ, or where one of them ends. They're borrowed from the stored bytes.
pub inline fn Matches.fill(self) -> Str {
  claim scan.is_fill(@searched(), @typed, result)
  claim never panics
  claim never allocates
  claim terminates

  if @first == @end { return "" }
  match @source {
    :in_columns(list, _) => fills.in_columns(list, @first, @end, @typed_size, @typed)
    :in_rows(list, start) => fills.in_rows(list, start, @end, @typed_size, @typed)
  }
}

// The letters that `letters` goes through.
pub spec fn Matches.offered(self) -> List<Char> {
  letter_proofs.letters_in(@searched(), @typed_size, @first, @end)
}

// Lists the letters that can follow what was typed, in order and once each.
pub inline fn Matches.letters(self) -> Letters {
  claim result.remaining() == @offered()
  claim never panics
  claim never allocates
  claim terminates

  match @source {
    :in_columns(list, start) => Letters {
      listed: start.listed,
      list,
      cursor: start.cursor,
      end: @end,
      depth: @typed_size,
      in_rows: none,
      left: proof_only(@offered()),
    }
    :in_rows(list, start) => {
      found = Found { first: @first, end: @end, is_whole_name: @is_whole_name, start }
      Letters.from_rows(row_search.Letters.of(list, found, @typed_size, @typed))
    }
  }
}

// The letters are `listed` in the directory, or are found by hopping through `list` up to `end`, or
// are `in_rows`. The other two sources are then empty.
pub type Letters {
  listed: [u8],
  list: Columns,
  cursor: hops.Cursor,
  end: columns.Position,
  depth: Size,
  in_rows: row_search.Letters?,
  left: ProofOnly<List<Char>>,
}
  claim match @in_rows {
    some(letters) => @listed.size == 0 and @cursor.index == @end and @left == letters.remaining()
    none => column_search.Start { listed: @listed, cursor: @cursor }.offers(
      @list.names, @depth, @end, @left,
    )
  }

const no_names = columns.write([]) else panic("an empty list fits")

// Rows have no columns, so empty ones stand in for them. A variant would be plainer, but the
// caller's loop would have to test it for each letter, and bench/main.stet would run about 3% more
// instructions.
inline fn Letters.from_rows(letters: row_search.Letters) -> Letters {
  claim result.remaining() == letters.remaining()

  Letters {
    listed: "",
    list: columns.view(no_names, proof_only([])),
    cursor: hops.ended_at(0),
    end: 0,
    depth: 0,
    in_rows: letters,
    left: proof_only(letters.remaining()),
  }
}

// The letters that are still to come.
pub spec fn Letters.remaining(self) -> List<Char> { @left }

pub Letters is Iterator {
  inline fn next(edit self) -> Char? {
    claim (old self).remaining() == match result {
      some(letter) => [letter] + @remaining()
      none => []
    }

    claim if result is none { @remaining().size == 0 }
    claim never panics
    claim never allocates
    claim terminates

    if @listed.size >= directory.letter_size {
      code = @listed.load_le32(0)
      @listed = @listed[directory.letter_size..]
      @left = proof_only(@left[1..])
      return Char.of(code) else panic("the directory only lists letters")
    }

    if @cursor.index != @end {
      quick = hops.quick_hop(@list, edit @cursor, proof_only(@depth), proof_only(@end))
      @left = proof_only(@cursor.letters(@list.names, @depth, @end))
      if quick is some(letter) { return letter }
      (letter, cursor) = hops.hop(@list, @cursor, @depth, proof_only(@end))
      @cursor = cursor
      @left = proof_only(@cursor.letters(@list.names, @depth, @end))
      return letter
    }

    (letter, rest) = try (try @in_rows).split_first()
    @in_rows = rest
    @left = proof_only(rest.remaining())
    letter
  }
}
