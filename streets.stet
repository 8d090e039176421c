// Stores sorted street names in front-coded form, and says which letters can follow whatever a
// driver has typed. A plain list (plain.stet) is searched by its names as they're written. A keyed
// list (keyed.stet) has a plain list of the names' spellings, and keeps the names beside it.

pub module

part matches, owned, proofs/guides

import ./model/listing
import ./model/scan
import ./model/spelling
import ./proofs/beginnings
import ./proofs/letters as letter_proofs
import ./proofs/order
import ./proofs/spellings
import ./column_search
import ./columns { Columns }
import ./damage
import ./directory
import ./fills
import ./found { Found }
import ./header
import ./hops
import ./keyed { Keyed }
import ./keys
import ./latin
import ./plain { PlainList }
import ./row_search
import ./rows { SortedBlocks }
import ./unsorted

pub type Damaged = damage.Damaged
pub type Unsorted = unsorted.Unsorted
pub type KeyEntry = keys.KeyEntry
pub type BadKeyEntry = keys.BadKeyEntry
pub type LongSpelling = keyed.LongSpelling

// The bytes are a whole plain list of these names.
pub spec fn holds(stored: [u8], names: [[u8]]) -> Bool { plain.holds(stored, names) }

// Returns the stored form of the names, which have to be in the order that `sort` gives. They
// aren't sorted here, and duplicates are kept, so each name keeps its index in the caller's list.
pub fn encode(names: [Text]) -> List<u8> fails Unsorted {
  claim fails == any i in 1..names.size { names[i] < names[i - 1] }
  claim if fails Unsorted { index } {
    0 < index < names.size and names[index] < names[index - 1] and names[..index].is_sorted()
  }

  claim if succeeds { holds(result, names) }
  claim never panics
  claim terminates

  plain.write(names)
}

// Returns a key table for names in Latin letters, and a keyboard of capitals, digits and a space.
pub fn latin_table() -> List<KeyEntry> { latin.entries() }

// The bytes are a whole keyed list of these names, whose table has these entries in order.
pub spec fn holds_keyed(stored: [u8], table: [KeyEntry], names: [[u8]]) -> Bool {
  keyed.is_stored(stored, table, names)
}

// Returns the stored form of a keyed list, which is searched by the spellings that the table gives,
// and lists the names as written. They may be in any order.
pub fn encode_keyed(table: [KeyEntry], names: [Text]) -> List<u8> fails BadKeyEntry | LongSpelling {
  claim (fails BadKeyEntry) == not spelling.is_good(table)
  claim succeeds == (spelling.is_good(table) and listing.all_fit(table, names))
  claim if fails BadKeyEntry { index } { spelling.is_first_bad(table, index) }
  claim if fails LongSpelling { index } { listing.is_first_long(table, names, index) }

  // No other bytes hold that list.
  claim if succeeds { holds_keyed(result, keys.in_order(table), names) }
  claim every stored: List<u8> {
    if holds_keyed(stored, table, names) { succeeds and result == stored }
  }

  claim never panics
  claim terminates

  keyed.write(table, names)
}

// A list that has been opened. It borrows the stored bytes, and keeps nothing else. If it's
// keyed, `list` has the spellings.
pub type Guide { list: PlainList, keyed: Keyed? }
  claim @list.is_sound()
  claim if @keyed is some(parts) { @list.names() == parts.spellings() }

// The names that the stored bytes stand for, as they're listed.
pub spec fn Guide.listed_names(self) -> [[u8]] {
  claim @is_keyed() or scan.is_street_list(result)

  if @keyed is some(parts) { parts.names.names } else { @list.names() }
}

// The same names, in the order that the caller gave them.
pub spec fn Guide.callers_list(self) -> [[u8]] {
  if @keyed is some(parts) { parts.given } else { @list.names() }
}

// The caller's index of each name that's listed.
pub spec fn Guide.indexes(self) -> [Int] {
  if @keyed is some(parts) { parts.indexes.all } else { range_list(0, @list.names().size) }
}

pub spec fn Guide.is_keyed(self) -> Bool { @keyed is not none }

pub spec fn Guide.table(self) -> [KeyEntry] {
  if @keyed is some(parts) { parts.table.entries } else { [] }
}

pub spec fn Guide.spelled(self, text: [u8]) -> [u8] {
  if @is_keyed() { spelling.spelled(@table(), text) } else { text }
}

// The spelling of each name that's listed. The claims of a search are about a scan of these.
pub spec fn Guide.spellings(self) -> [[u8]] {
  claim scan.is_street_list(result), result.size == @listed_names().size
  claim every i in 0..result.size { result[i] == @spelled(@listed_names()[i]) }

  if @keyed is some(parts) { keyed.spellings_match(parts) }
  @list.names()
}

// Checks all of the stored bytes. That takes a time that's proportional to their size for a plain
// list, and a little more than storing did for a keyed one.
pub fn Guide.open(stored: [u8]) -> Guide fails Damaged {
  // It accepts just the bytes that hold some list, and then stands for that list.
  claim if succeeds {
    header.is_sealed(stored)
      and if result.is_keyed() {
        holds_keyed(stored, result.table(), result.callers_list())
      } else {
        holds(stored, result.listed_names())
      }
  }

  claim every names: List<Text> {
    if holds(stored, names) {
      succeeds and not result.is_keyed() and result.listed_names() == names
    }
  }

  claim every table: List<KeyEntry>, names: List<Text> {
    if holds_keyed(stored, table, names) {
      succeeds and result.is_keyed() and result.table() == table and result.callers_list() == names
    }
  }

  // A caller can tell the wrong file from a spoiled copy, and both from a faulty writer's list.
  claim (fails :not_a_list) == not header.is_present(stored)
  claim (fails :bad_checksum) == (header.is_present(stored) and not header.is_sealed(stored))

  claim if succeeds { result.is_view_of(stored) }
  claim never panics
  claim terminates

  // The bytes of a plain list decide its names.
  prove every names: List<Text> {
    if holds(stored, names) { names == plain.names_held(stored) }
  } by {
    plain.read_back(stored, names)
  }

  if not stored.starts_with(header.Layout.keyed.magic) {
    return Guide { list: plain.open(stored), keyed: none }
  }

  (parts, stored_spellings) = keyed.open(stored)
  proof plain.read_back(stored_spellings, parts.spellings())
  Guide { list: plain.open(stored_spellings), keyed: parts }
}

pub fn Guide.name_count(self) -> Size {
  claim result == @listed_names().size
  claim never panics

  @list.name_count()
}

// Returns the index, in the list that the caller stored, of the name at this position.
pub fn Guide.callers_index(self, position: Size) -> Size {
  require position < @name_count()

  claim result == @indexes()[position], @callers_list()[result] == @listed_names()[position]
  claim never panics
  claim never allocates
  claim terminates

  if @keyed is some(parts) { parts.indexes.at(position) } else { position }
}

pub inline fn Guide.search(self, typed: Str) -> Matches {
  from self  // The caller may go on typing while it holds the result.

  claim result.are_for(@spellings(), @spelled(typed))
  claim never panics
  claim never allocates
  claim terminates

  if @keyed is some(parts) { return search_by_spelling(@list, parts.table, typed) }
  search_plain(@list, typed)
}

// Lists every name, in order.
pub fn Guide.names(self) -> Names {
  claim result.remaining() == @listed_names()
  claim never panics
  claim terminates

  @names_in(0, @name_count())
}

// Lists the names from index `first` up to, but not including, `end`.
pub fn Guide.names_in(self, first: Size, end: Size) -> Names {
  require first <= end <= @name_count()

  claim result.remaining() == @listed_names()[first..end]
  claim never panics
  claim terminates

  if @keyed is some(parts) {
    return Names { source: :in_rows(parts.names.read_from(first)), index: first, end }
  }

  source: NameSource = match @list {
    :in_columns(list, _) => :in_columns(list)
    :in_rows(list) => :in_rows(list.blocks.read_from(first))
  }

  Names { source, index: first, end }
}

pub type Names { source: NameSource, index: Size, end: Size }
  claim @index <= @end <= @source.all_names().size
  claim if @source is :in_rows(reader) { reader.index == @index }

// The names that are still to come.
pub spec fn Names.remaining(self) -> [[u8]] { @source.all_names()[@index..@end] }

type NameSource = in_columns(Columns) | in_rows(rows.Reader)

spec fn NameSource.all_names(self) -> [[u8]] {
  match self {
    :in_columns(list) => list.names
    :in_rows(reader) => reader.blocks.names
  }
}

pub Names is Iterator {
  fn next(edit self) -> Text? {
    claim (old self).remaining() == match result {
      some(name) => [name.bytes] + @remaining()
      none => []
    }

    claim if result is none { @remaining().size == 0 }
    claim never panics
    claim terminates

    if @index == @end { return none }
    index = @index
    @index += 1
    match edit @source {
      :in_columns(list) => list.name(index)
      :in_rows(reader) => reader.next_name()
    }
  }
}
