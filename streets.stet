// Stores sorted street names in front-coded form, and says which letters can follow whatever a
// driver has typed. A plain list (plain.stet) is searched by its names as they're written. A keyed
// list (keyed.stet) has a plain list of the names' spellings, and keeps the names beside it.

pub module

part owned, proofs/guides

import ./model/listing
import ./model/scan
import ./model/spelling
import ./proofs/beginnings
import ./proofs/letters as letter_proofs
import ./proofs/order
import ./proofs/spellings
import ./column_search
import ./columns { Columns }
import ./damage
import ./directory
import ./fills
import ./header
import ./hops
import ./keyed { Keyed }
import ./keys
import ./latin
import ./plain { PlainList }
import ./row_search
import ./rows
import ./unsorted

pub type Damaged = damage.Damaged
pub type Unsorted = unsorted.Unsorted
pub type KeyEntry = keys.KeyEntry
pub type BadKeyEntry = keys.BadKeyEntry
pub type LongSpelling = keyed.LongSpelling

// The bytes are a whole plain list of these names.
pub spec fn holds(stored: [u8], names: [[u8]]) -> Bool { plain.holds(stored, names) }

// Returns the stored form of the names, which have to be in the order that `sort` gives. They
// aren't sorted here, and duplicates are kept, so each name keeps its index in the caller's list.
pub fn encode(names: [Text]) -> List<u8> fails Unsorted {
  claim fails == any i in 1..names.size { names[i] < names[i - 1] }
  claim if fails Unsorted { index } {
    0 < index < names.size and names[index] < names[index - 1] and names[..index].is_sorted()
  }

  claim if succeeds { holds(result, names) }
  claim never panics
  claim terminates

  plain.write(names)
}

// Returns a key table for names in Latin letters, and a keyboard of capitals, digits and a space.
pub fn latin_table() -> List<KeyEntry> { latin.entries() }

// The bytes are a whole keyed list of these names, whose table has these entries in order.
pub spec fn holds_keyed(stored: [u8], table: [KeyEntry], names: [[u8]]) -> Bool {
  keyed.is_stored(stored, table, names)
}

// Returns the stored form of a keyed list, which is searched by the spellings that the table gives,
// and lists the names as written. They may be in any order.
pub fn encode_keyed(table: [KeyEntry], names: [Text]) -> List<u8> fails BadKeyEntry | LongSpelling {
  claim (fails BadKeyEntry) == not spelling.is_good(table)
  claim succeeds == (spelling.is_good(table) and listing.all_fit(table, names))
  claim if fails BadKeyEntry { index } { spelling.is_first_bad(table, index) }
  claim if fails LongSpelling { index } { listing.is_first_long(table, names, index) }

  // No other bytes hold that list.
  claim if succeeds { holds_keyed(result, keys.in_order(table), names) }
  claim every stored: List<u8> {
    if holds_keyed(stored, table, names) { succeeds and result == stored }
  }

  claim never panics
  claim terminates

  keyed.write(table, names)
}

// A list that has been opened. It borrows the stored bytes, and keeps nothing else. If it's
// keyed, `list` has the spellings.
pub type Guide { list: PlainList, keyed: Keyed? }
  claim @list.is_sound()
  claim if @keyed is some(parts) { @list.names() == parts.spellings() }

// The names that the stored bytes stand for, as they're listed.
pub spec fn Guide.listed_names(self) -> [[u8]] {
  claim @is_keyed() or scan.is_street_list(result)

  if @keyed is some(parts) { parts.names.names } else { @list.names() }
}

// The same names, in the order that the caller gave them.
pub spec fn Guide.callers_list(self) -> [[u8]] {
  if @keyed is some(parts) { parts.given } else { @list.names() }
}

// The caller's index of each name that's listed.
pub spec fn Guide.indexes(self) -> [Int] {
  if @keyed is some(parts) { parts.indexes.all } else { range_list(0, @list.names().size) }
}

pub spec fn Guide.is_keyed(self) -> Bool { @keyed is not none }

pub spec fn Guide.table(self) -> [KeyEntry] {
  if @keyed is some(parts) { parts.table.entries } else { [] }
}

pub spec fn Guide.spelled(self, text: [u8]) -> [u8] {
  if @is_keyed() { spelling.spelled(@table(), text) } else { text }
}

// The spelling of each name that's listed. The claims of a search are about a scan of these.
pub spec fn Guide.spellings(self) -> [[u8]] {
  claim scan.is_street_list(result), result.size == @listed_names().size
  claim every i in 0..result.size { result[i] == @spelled(@listed_names()[i]) }

  if @keyed is some(parts) { keyed.spellings_match(parts) }
  @list.names()
}

// Checks all of the stored bytes. That takes a time that's proportional to their size for a plain
// list, and a little more than storing did for a keyed one.
pub fn Guide.open(stored: [u8]) -> Guide fails Damaged {
  // It accepts just the bytes that hold some list, and then stands for that list.
  claim if succeeds {
    header.is_sealed(stored)
      and if result.is_keyed() {
        holds_keyed(stored, result.table(), result.callers_list())
      } else {
        holds(stored, result.listed_names())
      }
  }

  claim every names: List<Text> {
    if holds(stored, names) {
      succeeds and not result.is_keyed() and result.listed_names() == names
    }
  }

  claim every table: List<KeyEntry>, names: List<Text> {
    if holds_keyed(stored, table, names) {
      succeeds and result.is_keyed() and result.table() == table and result.callers_list() == names
    }
  }

  // A caller can tell the wrong file from a spoiled copy, and both from a faulty writer's list.
  claim (fails :not_a_list) == not header.is_present(stored)
  claim (fails :bad_checksum) == (header.is_present(stored) and not header.is_sealed(stored))

  claim if succeeds { result.is_view_of(stored) }
  claim never panics
  claim terminates

  // The bytes of a plain list decide its names.
  prove every names: List<Text> {
    if holds(stored, names) { names == plain.names_held(stored) }
  } by {
    plain.read_back(stored, names)
  }

  if not stored.starts_with(header.Layout.keyed.magic) {
    return Guide { list: plain.open(stored), keyed: none }
  }

  (parts, stored_spellings) = keyed.open(stored)
  proof plain.read_back(stored_spellings, parts.spellings())
  Guide { list: plain.open(stored_spellings), keyed: parts }
}

pub fn Guide.name_count(self) -> Size {
  claim result == @listed_names().size
  claim never panics

  @list.name_count()
}

// Returns the index, in the list that the caller stored, of the name at this position.
pub fn Guide.callers_index(self, position: Size) -> Size {
  require position < @name_count()

  claim result == @indexes()[position], @callers_list()[result] == @listed_names()[position]
  claim never panics
  claim never allocates
  claim terminates

  if @keyed is some(parts) { parts.indexes.at(position) } else { position }
}

// The names that begin with what was typed are those from index `first` up to, but not including,
// `end`. If there are none, both are the index at which such a name would be inserted. In a
// keyed list, all of this goes by the spellings of the names and of what was typed.
pub type Matches {
  pub readonly first: Size,
  pub readonly end: Size,
  pub readonly is_whole_name: Bool,  // What was typed is itself a name, the one at `first`.
  next_letters: Letters,  // These are still at their start, so the fill can use their list too.
  sought: ProofOnly<List<u8>>,
}
  claim @first <= @end, is_utf8(@sought), scan.is_range(@searched(), @sought, @first, @end)
  claim match @next_letters.in_rows {
    some(found) => found.cursor.index == @first
      and found.cursor.is_in(found.list.blocks)
      and found.typed_size == @sought.size
    none => @next_letters.depth == @sought.size
  }

spec fn Matches.searched(self) -> [[u8]] {
  if @next_letters.in_rows is some(found) {
    found.list.blocks.names
  } else {
    @next_letters.list.names
  }
}

// These are what a scan of the names gives.
pub spec fn Matches.are_for(self, names: [[u8]], typed: [u8]) -> Bool {
  scan.is_range(names, typed, @first, @end)
    and @is_whole_name == names.has(typed)
    and scan.are_next_letters(names, typed, @offered())
    and scan.is_fill(names, typed, @fill())
}

pub inline fn Guide.search(self, typed: Str) -> Matches {
  from self  // The caller may go on typing while it holds the result.

  claim result.are_for(@spellings(), @spelled(typed))
  claim never panics
  claim never allocates
  claim terminates

  if @keyed is some(parts) { return search_by_spelling(@list, parts.table, typed) }
  search_plain(@list, typed)
}

fn search_by_spelling(list: PlainList, table: keys.Keys, typed: Str) -> Matches {
  from list
  proved require list.is_sound(), every name in list.names() { name.size <= 254 }

  claim result.are_for(list.names(), spelling.spelled(table.entries, typed))
  claim never panics

  var buffer = keys.blank_buffer()
  size = table.spell(typed, edit buffer)
  matches = search_plain(list, buffer[..size])
  proof if size > 254 {
    too_long_to_match(matches, list.names(), buffer[..size], spelling.spelled(table.entries, typed))
  }

  matches
}

inline fn search_plain(plain_list: PlainList, typed: [u8]) -> Matches {
  from plain_list
  proved require plain_list.is_sound(), is_utf8(typed)

  claim result.are_for(plain_list.names(), typed)
  claim never panics

  match plain_list {
    :in_columns(list, directory) => {
      (found, listed) = column_search.search(list, directory, typed)
      proof as_a_scan(list.names, typed, found.first, found.end)
      Matches {
        first: found.first,
        end: found.end,
        is_whole_name: found.is_whole_name,
        next_letters: Letters {
          listed,
          list,
          cursor: found.cursor,
          end: found.end,
          depth: typed.size,
          in_rows: none,
          left: proof_only(
            letter_proofs.letters_in(list.names, typed.size, found.first, found.end)
          ),
        },
        sought: proof_only(typed),
      }
    }
    :in_rows(list) => {
      letters = row_search.search(list, typed)
      Matches {
        first: letters.cursor.index,
        end: letters.end,
        is_whole_name: letters.is_at_whole_name,
        next_letters: Letters {
          listed: "",
          list: columns.empty(),
          cursor: hops.ended_at(0),
          end: 0,
          depth: 0,
          in_rows: letters,
          left: proof_only(letters.remaining()),
        },
        sought: proof_only(typed),
      }
    }
  }
}

pub fn Matches.count(self) -> Size {
  claim @first + result == @end
  claim never panics
  claim never allocates

  @end - @first
}

// Returns the letters that the driver would have to type next anyway. They stop where the matching
// names differ, or where one of them ends. They're borrowed from the stored bytes.
pub inline fn Matches.fill(self) -> Str {
  claim scan.is_fill(@searched(), @sought, result)
  claim never panics
  claim never allocates
  claim terminates

  if @first == @end { return "" }
  match @next_letters.in_rows {
    some(found) => fills.in_rows(found.list, found.cursor, @end, found.typed_size, @sought)
    none => fills.in_columns(@next_letters.list, @first, @end, @next_letters.depth, @sought)
  }
}

// The letters that `letters` goes through.
pub spec fn Matches.offered(self) -> List<Char> { @next_letters.remaining() }

// Lists the letters that can follow what was typed, in order and once each.
pub fn Matches.letters(self) -> Letters {
  claim result.remaining() == @offered()
  claim never panics
  claim never allocates
  claim terminates

  @next_letters
}

// The letters are `listed` in the directory, or are found by hopping through `list` up to `end`, or
// are `in_rows`. The other two sources are then empty. With a variant instead, the caller's loop
// wouldn't keep these in registers.
pub type Letters {
  listed: [u8],
  list: Columns,
  cursor: hops.Cursor,
  end: columns.Position,
  depth: Size,
  in_rows: row_search.Letters?,
  left: ProofOnly<List<Char>>,
}
  claim match @in_rows {
    some(letters) => @listed.size == 0
      and @cursor.index == @end
      and letters.is_ready()
      and @left == letters.remaining()
    none => column_search.offers(@list.names, @listed, @cursor, @depth, @end, @left)
  }

// The letters that are still to come.
pub spec fn Letters.remaining(self) -> List<Char> { @left }

pub Letters is Iterator {
  inline fn next(edit self) -> Char? {
    claim (old self).remaining() == match result {
      some(letter) => [letter] + @remaining()
      none => []
    }

    claim if result is none { @remaining().size == 0 }
    claim never panics
    claim never allocates
    claim terminates

    if @listed.size >= directory.letter_size {
      code = @listed.load_le32(0)
      @listed = @listed[directory.letter_size..]
      @left = proof_only(@left[1..])
      return Char.of(code) else panic("the directory only lists letters")
    }

    if @cursor.index != @end {
      quick = hops.quick_hop(@list, edit @cursor, proof_only(@depth), proof_only(@end))
      @left = proof_only(@cursor.letters(@list.names, @depth, @end))
      if quick is some(letter) { return letter }
      (letter, cursor) = hops.hop(@list, @cursor, @depth, proof_only(@end))
      @cursor = cursor
      @left = proof_only(@cursor.letters(@list.names, @depth, @end))
      return letter
    }

    (letter, rest) = try (try @in_rows).split_first()
    @in_rows = rest
    @left = proof_only(rest.remaining())
    letter
  }
}

// Lists every name, in order.
pub fn Guide.names(self) -> Names {
  claim result.remaining() == @listed_names()
  claim never panics
  claim terminates

  @names_in(0, @name_count())
}

// Lists the names from index `first` up to, but not including, `end`.
pub fn Guide.names_in(self, first: Size, end: Size) -> Names {
  require first <= end <= @name_count()

  claim result.remaining() == @listed_names()[first..end]
  claim never panics
  claim terminates

  if @keyed is some(parts) {
    return Names { source: :in_rows(parts.names.read_from(first)), index: first, end }
  }

  source: NameSource = match @list {
    :in_columns(list, _) => :in_columns(list)
    :in_rows(list) => :in_rows(list.blocks.read_from(first))
  }

  Names { source, index: first, end }
}

pub type Names { source: NameSource, index: Size, end: Size }
  claim @index <= @end <= @source.all_names().size
  claim if @source is :in_rows(reader) { reader.index == @index }

// The names that are still to come.
pub spec fn Names.remaining(self) -> [[u8]] { @source.all_names()[@index..@end] }

type NameSource = in_columns(Columns) | in_rows(rows.Reader)

spec fn NameSource.all_names(self) -> [[u8]] {
  match self {
    :in_columns(list) => list.names
    :in_rows(reader) => reader.blocks.names
  }
}

pub Names is Iterator {
  fn next(edit self) -> Text? {
    claim (old self).remaining() == match result {
      some(name) => [name.bytes] + @remaining()
      none => []
    }

    claim if result is none { @remaining().size == 0 }
    claim never panics
    claim terminates

    if @index == @end { return none }
    index = @index
    @index += 1
    match edit @source {
      :in_columns(list) => list.name(index)
      :in_rows(reader) => reader.next_name()
    }
  }
}
