// The row layout, which keeps each entry's parts together and holds any list. Numbers of a fixed
// size are little-endian.
//
//   16 bytes      the header, which begins "SLG1"
//   8 bytes each  the restart table, which has the offset of each block from the first entry
//   the rest      an entry for each name, in blocks of 16
//
// An entry is:
//
//   LEB128        how many bytes the name shares with the one before
//   LEB128        how many bytes remain
//   those bytes   the remainder, in UTF-8
//
// The first entry of a block is a restart point, which shares nothing and so holds its whole name.
// Every other entry shares as many whole letters as it can. So the first letter of its remainder is
// the one in which it differs from the name before, and the searches rely on that.

import leb128
import ./header { Damaged }

const offset_size = 8
pub const block_size = 16

// The parts of a stored list. Only `open` makes one, so the entries have been checked.
pub type Blocks { pub readonly name_count: Size, restart_table: [u8], entries: [u8] }

// `next` is the offset of the entry after this one.
pub data Entry { shared: Size, remainder: [u8], next: Size }

pub fn write(names: [Text]) -> List<u8> {
  var stored = header.start(:rows, names.size)
  var entries = List<u8>()
  for index, name in names {
    is_restart = index % block_size == 0
    if is_restart { stored.put_le64(u64(entries.size)) }
    shared = if is_restart { 0 } else { name.common_prefix(names[index - 1]).size }
    leb128.put(edit entries, u64(shared))
    leb128.put(edit entries, u64(name.size - shared))
    entries.extend(name.bytes[shared..])
  }

  stored.append(entries)
  header.seal(edit stored)
  stored
}

pub fn open(stored: [u8]) -> Blocks fails Damaged {
  claim if succeeds { header.is_sealed(stored) }
  claim never panics

  name_count = header.check(stored, :rows)
  entries_at = header.size + name_count.ceil_div(block_size) * offset_size
  if entries_at > stored.size { fail :bad_count }

  blocks = Blocks {
    name_count,
    restart_table: stored[header.size..entries_at],
    entries: stored[entries_at..],
  }

  blocks.check_entries()
  blocks
}

// A faulty writer gets its checksum right too, so this checks all that the readers rely on.
fn Blocks.check_entries(self) fails Damaged {
  var name = "", at: Size = 0
  for index in 0..@name_count {
    entry = read_entry(@entries, at) else fail :bad_entry(index)
    remainder = entry.remainder.utf8() else fail :bad_entry(index)
    replaced = name.slice(entry.shared, name.size) else fail :bad_entry(index)
    is_well_formed = if index % block_size == 0 {
      entry.shared == 0 and @restart_table.le64(index / block_size * offset_size) == u64(at)
    } else {
      remainder.common_prefix(replaced).is_empty()
    }

    if not is_well_formed or remainder < replaced { fail :bad_entry(index) }
    name.truncate(entry.shared)
    name.add(remainder)
    at = entry.next
  }

  if at < @entries.size { fail :trailing_bytes }
}

// Returns the offset of a block's first entry.
pub fn Blocks.restart_at(self, block: Size) -> Size {
  Size(@restart_table.load_le64(block * offset_size))
}

pub inline fn Blocks.restart_name(self, block: Size) -> [u8] {
  @entry(@restart_at(block)).remainder
}

pub inline fn Blocks.entry(self, at: Size) -> Entry {
  // Nearly every entry has two numbers of one byte each.
  shared = @entries[at]
  size = @entries[at + 1]
  if (shared | size) < 0x80 {
    next = at + 2 + size
    return Entry { shared, remainder: @entries[at + 2..next], next }
  }

  read_entry(@entries, at) else panic("every entry was read when the list was opened")
}

fn read_entry(entries: [u8], start: Size) -> Entry? {
  var at: Int = start
  shared = try Size.of(try leb128.read(entries, edit at))
  size = try Size.of(try leb128.read(entries, edit at))
  Entry { shared, remainder: try entries.slice(at, at + size), next: at + size }
}

// Rebuilds names one after another. `name` is the one before the entry at `at`.
pub type Reader { blocks: Blocks, at: Size, name: Text }

// Returns a reader whose next name is the one at `first`.
pub fn Blocks.read_from(self, first: Size) -> Reader {
  var reader = Reader { blocks: self, at: 0, name: "" }
  if first < @name_count {
    // A name can only be rebuilt from the restart point before it.
    reader.at = @restart_at(first / block_size)
    for _ in 0..first % block_size { reader.advance() }
  }

  reader
}

pub fn Reader.next_name(edit self) -> Text {
  @advance()
  @name
}

fn Reader.advance(edit self) {
  entry = @blocks.entry(@at)
  @name.truncate(entry.shared)
  @name.add(entry.remainder.utf8() else panic("every name was checked when the list was opened"))
  @at = entry.next
}
