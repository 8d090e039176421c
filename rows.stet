// The row layout, which keeps each entry's parts together and holds any list. Numbers of a fixed
// size are little-endian.
//
//   16 bytes      the header, which begins "SLG1"
//   8 bytes each  the restart table, which has the offset of each block from the first entry
//   the rest      an entry for each name, in blocks of 16
//
// An entry is:
//
//   LEB128        how many bytes the name shares with the one before
//   LEB128        how many bytes remain
//   those bytes   the remainder, in UTF-8
//
// The first entry of a block is a restart point, which shares nothing and so holds its whole name.
// Every other entry shares as many whole letters as it can. So the first letter of its remainder is
// the one in which it differs from the name before, and the searches rely on that.
//
// Rows can hold names in any order. `Blocks` can list those, and only `SortedBlocks` can be
// searched.

import leb128
import ./model/row_format { holds, offset_of, row_at, share_letters, shares_rightly }
import ./model/scan
import ./proofs/letters
import ./proofs/order { name_at }
import ./proofs/row_entries { name_in, passes }
import ./proofs/row_writing { is_written }
import ./damage { Damaged }
import ./header

const offset_size = 8
pub const block_size = 16

// The parts of a stored list. Each comes from `open`, so the entries have been checked.
pub type Blocks {
  pub readonly name_count: Size,
  restart_table: [u8],
  entries: [u8],
  pub readonly names: ProofOnly<List<List<u8>>>,
}
  claim @names.size == @name_count, holds(@restart_table, @entries, @names)
  claim every name in @names { name.size <= Size.max_items() }

pub type SortedBlocks { pub readonly blocks: Blocks }
  claim scan.is_street_list(@blocks.names)

internal inline fn Blocks.as_sorted(self) -> SortedBlocks {
  proved require scan.is_street_list(@names)

  claim identical(result.blocks, self)

  SortedBlocks { blocks: self }
}

// `next` is the offset of the entry after this one.
pub data Entry { shared: Size, remainder: [u8], next: Size }

internal fn write(names: [Text]) -> List<u8> {
  claim is_stored(result, names)
  claim never panics

  var stored = header.start(:rows, names.size)
  var entries = List<u8>()
  spec head = stored
  spec var offsets: List<Int> = [0]
  for index, name in names {
    invariant stored.starts_with(head), stored.size == row_format.entries_at(index)
    invariant offsets.size == index + 1, offsets[0] == 0, offsets[index] == entries.size
    invariant every i in 0..index { is_written(stored[16..], entries, names, offsets, i) }

    spec (table, before, earlier) = (stored[16..], entries, offsets)
    is_restart = index % block_size == 0
    if is_restart { stored.put_le64(u64(entries.size)) }
    shared = if is_restart { 0 } else { shared_letters(names[index - 1], name) }
    leb128.put(edit entries, u64(shared))
    leb128.put(edit entries, u64(name.size - shared))
    entries.extend(name.bytes[shared..])
    spec offsets = offsets + [entries.size]
    proof row_writing.row_was_added(before, entries, shared, name.bytes[shared..])
    prove every i in 0..index { is_written(stored[16..], entries, names, offsets, i) } by {
      prove is_written(table, before, names, earlier, i)
      row_writing.row_stays(before, entries, offsets[i])
      prove stored[16..].le64(i / 16 * 8) == table.le64(i / 16 * 8)
    }
  }

  spec table = stored[16..]
  proof row_writing.all_written(table, entries, names, offsets)
  stored.append(entries)
  header.seal(edit stored)
  stored
}

// Whether the bytes are a header and the rows of these names.
pub spec fn is_stored(stored: [u8], names: [[u8]]) -> Bool {
  at = row_format.entries_at(names.size)
  header.heads(stored, "SLG1", names.size)
    and at <= stored.size
    and holds(stored[16..at], stored[at..], names)
}

pub spec fn names_held(stored: [u8]) -> [[u8]] {
  count = header.count_in(stored)
  row_entries.names_held(stored[min(row_format.entries_at(count), stored.size)..], count)
}

pub proof fn read_back(stored: [u8], names: [[u8]]) {
  require is_stored(stored, names)
  claim names == names_held(stored)

  at = row_format.entries_at(names.size)
  row_entries.read_back(stored[header.size..at], stored[at..], names)
}

pub fn open(stored: [u8]) -> Blocks fails Damaged {
  claim succeeds == is_stored(stored, names_held(stored))
  claim if succeeds {
    result.names == names_held(stored) and identical(result, view(stored, result.names))
  }

  claim never panics

  check(stored, must_be_sorted: false)
  view(stored, proof_only(names_held(stored)))
}

// Also refuses a name that's out of order.
pub fn open_sorted(stored: [u8]) -> SortedBlocks fails Damaged {
  claim succeeds
    == (is_stored(stored, names_held(stored)) and scan.is_street_list(names_held(stored)))
  claim if succeeds {
    result.blocks.names == names_held(stored)
      and identical(result.blocks, view(stored, result.blocks.names))
  }

  claim (fails :not_a_list) == not header.begins(stored, "SLG1")
  claim (fails :bad_checksum) == (header.begins(stored, "SLG1") and not header.is_sealed(stored))
  claim never panics

  check(stored, must_be_sorted: true)
  view(stored, proof_only(names_held(stored))).as_sorted()
}

// Views bytes that are known to hold these names, with no check (owned.stet).
internal inline fn view(stored: [u8], names: ProofOnly<List<List<u8>>>) -> Blocks {
  from stored
  proved require is_stored(stored, names)

  claim result.names == names
  claim never panics

  name_count = header.checked_count(stored)
  (restart_table, entries) = split(stored, name_count)
  prove every i in 0..name_count { names[i].size <= entries.size } by {
    row_entries.name_fits(restart_table, entries, names, i)
  }

  Blocks { name_count, restart_table, entries, names }
}

// Returns the restart table and the entries.
inline fn split(stored: [u8], name_count: Size) -> ([u8], [u8]) {
  at = entries_at(name_count)
  (stored[header.size..at], stored[at..])
}

inline fn entries_at(name_count: Size) -> Int {
  header.size + name_count.ceil_div(block_size) * offset_size
}

// The order is checked in the same pass as the rest, so a refusal has the first fault of any kind.
fn check(stored: [u8], must_be_sorted: Bool) fails Damaged {
  claim succeeds
    == (is_stored(stored, names_held(stored))
      and (not must_be_sorted or scan.is_street_list(names_held(stored))))
  claim (fails :not_a_list) == not header.begins(stored, "SLG1")
  claim (fails :bad_checksum) == (header.begins(stored, "SLG1") and not header.is_sealed(stored))
  claim never panics

  name_count = header.check(stored, :rows)
  if entries_at(name_count) > stored.size { fail :bad_count }

  (restart_table, entries) = split(stored, name_count)
  proof row_entries.checks_suffice(restart_table, entries, name_count)
  check_entries(restart_table, entries, name_count, must_be_sorted)
}

// A faulty writer gets its checksum right too, so this checks all that the readers rely on.
fn check_entries(restart_table: [u8], entries: [u8], name_count: Size, must_be_sorted: Bool)
    fails Damaged {
  claim succeeds
    == (offset_of(entries, name_count) == entries.size and every i in 0..name_count {
      passes(restart_table, entries, i) and not (must_be_sorted and row_entries.falls(entries, i))
    })

  claim succeeds or fails :bad_entry(_) or fails :trailing_bytes

  var name = "", at: Size = 0
  for index in 0..name_count {
    invariant at == offset_of(entries, index),
      at <= entries.size,
      name == name_in(entries, index - 1)
    invariant every i in 0..index { passes(restart_table, entries, i) }
    invariant not must_be_sorted or every i in 0..index { not row_entries.falls(entries, i) }

    proof unfold passes(restart_table, entries, index)
    entry = read_entry(entries, at) else fail :bad_entry(index)
    remainder = entry.remainder.utf8() else fail :bad_entry(index)
    replaced = name.slice(entry.shared, name.size) else fail :bad_entry(index)
    is_well_formed = if index % block_size == 0 {
      entry.shared == 0 and restart_table.le64(index / block_size * offset_size) == u64(at)
    } else {
      shared_letters(replaced, remainder) == 0
    }

    proof less_past(name_in(entries, index), name, entry.shared)
    if not is_well_formed or (must_be_sorted and remainder < replaced) { fail :bad_entry(index) }
    name.truncate(entry.shared)
    name.add(remainder)
    at = entry.next
  }

  if at < entries.size { fail :trailing_bytes }
}

// Counts the bytes of the whole letters that two names begin with in common. `Str.common_prefix`
// gives the same, but doesn't claim to be the longest, so a user's proof couldn't rely on it.
inline fn shared_letters(previous: Str, name: Str) -> Size {
  claim share_letters(previous, name, result)
  claim (result == 0) == share_letters(previous, name, 0)

  in_common = previous.bytes.common_prefix(name).size
  var shared = in_common
  while shared > 0 and not previous.is_boundary(shared) {
    invariant shared <= in_common,
      every at in shared + 1..=in_common { not previous.is_boundary(at) }

    shared -= 1
  }

  proof letters.boundary_is_shared(previous, name, shared)
  proof if shared < previous.size {
    letters.has_letter_at(previous, shared)
    prove order.byte_at(previous, in_common) != order.byte_at(name, in_common)
  }

  proof if previous.size > 0 { letters.has_letter_at(previous, 0) }
  shared
}

pub spec fn Blocks.offset(self, index: Int) -> Int { offset_of(@entries, index) }

pub spec fn Entry.is_of(self, names: [[u8]], index: Int) -> Bool {
  shares_rightly(names, index, @shared) and @remainder == name_at(names, index)[@shared..]
}

// Returns the offset of a block's first entry.
internal fn Blocks.restart_at(self, block: Size) -> Size {
  proved require block * block_size < @name_count

  claim result == @offset(block * block_size)
  claim never panics

  proof row_entries.entry(@restart_table, @entries, @names, block * block_size)
  Size(@restart_table.load_le64(block * offset_size))
}

internal inline fn Blocks.restart_name(self, block: Size) -> [u8] {
  proved require block * block_size < @name_count

  claim result == @names[block * block_size]

  @entry(@restart_at(block), proof_only(block * block_size)).remainder
}

// The entry at this offset is that of the name at `index`.
internal inline fn Blocks.entry(self, at: Size, index: ProofOnly<Size>) -> Entry {
  proved require index < @name_count, at == @offset(index)

  claim result.is_of(@names, index), result.next == @offset(index + 1)
  claim never panics

  // Nearly every entry has two numbers of one byte each.
  shared = @entries[at]
  size = @entries[at + 1]
  if (shared | size) < 0x80 {
    proof row_entries.short_row(@entries, at)
    next = at + 2 + size
    return Entry { shared, remainder: @entries[at + 2..next], next }
  }

  read_entry(@entries, at) else panic("every entry was read when the list was opened")
}

fn read_entry(entries: [u8], start: Size) -> Entry? {
  proved require start <= entries.size

  claim match row_at(entries, start) {
    some(row) => result is some(entry)
      and entry.shared == row.shared
      and entry.next == row.next
      and entry.remainder == entries[row.start..row.next]
    none => result is none
  }

  var at: Int = start
  shared = try Size.of(try leb128.read(entries, edit at))
  size = try Size.of(try leb128.read(entries, edit at))
  Entry { shared, remainder: try entries.slice(at, at + size), next: at + size }
}

// Rebuilds names one after another. `name` is the one before the entry at `at`.
pub type Reader {
  pub readonly blocks: Blocks,
  at: Size,
  name: Text,
  pub readonly index: ProofOnly<Size>,
}
  claim @index >= @blocks.name_count
    or (@at == @blocks.offset(@index)
      and (@index % block_size == 0 or @name == @blocks.names[@index - 1]))

// Returns a reader whose next name is the one at `first`.
pub fn Blocks.read_from(self, first: Size) -> Reader {
  claim result.blocks.names == @names, result.index == first
  claim never panics

  if first >= @name_count {
    return Reader { blocks: self, at: 0, name: "", index: proof_only(first) }
  }

  // A name can only be rebuilt from the restart point before it.
  block = first / block_size
  var reader = Reader {
    blocks: self,
    at: @restart_at(block),
    name: "",
    index: proof_only(block * block_size),
  }

  for _skipped in 0..first % block_size { reader.advance() }

  reader
}

internal fn Reader.next_name(edit self) -> Text {
  proved require @index < @blocks.name_count

  claim result == @blocks.names[old @index],
    @index == old @index + 1,
    @blocks.names == old @blocks.names
  claim never panics

  @advance()
  @name
}

fn Reader.advance(edit self) {
  proved require @index < @blocks.name_count

  claim @name == @blocks.names[old @index],
    @index == old @index + 1,
    @blocks.names == old @blocks.names
  claim never panics

  entry = @blocks.entry(@at, @index)

  @name.truncate(entry.shared)
  @name.add(entry.remainder.utf8() else panic("every name was checked when the list was opened"))
  @at = entry.next
  @index = proof_only(@index + 1)
}
