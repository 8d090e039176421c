// A plain list, whose names are sorted and are searched just as they're written. It's stored in
// columns (columns.stet) with a directory (directory.stet), which are quick to search. One that
// they can't hold is stored in rows (rows.stet).

import ./model/column_format
import ./model/directory_format
import ./model/scan
import ./proofs/column_entries
import ./columns { Columns }
import ./damage { Damaged }
import ./directory { Directory }
import ./header
import ./rows { SortedBlocks }
import ./unsorted { Unsorted }

// The bytes are a whole plain list of these names, in one layout or the other.
pub spec fn holds(stored: [u8], names: [[u8]]) -> Bool {
  directory_at = column_format.size_of(names)
  (rows.is_stored(stored, names) and scan.is_street_list(names))
    or (columns.is_stored(stored, names)
      and directory_at <= stored.size
      and directory_format.is_directory(stored[directory_at..], names))
}

pub fn write(names: [Text]) -> List<u8> fails Unsorted {
  claim fails == any i in 1..names.size { names[i] < names[i - 1] }
  claim if fails Unsorted { index } {
    0 < index < names.size and names[index] < names[index - 1] and names[..index].is_sorted()
  }

  claim if succeeds { holds(result, names) }
  claim never panics
  claim terminates

  if write_columns(names) is some(stored) { return stored }
  for index in 1..names.size {
    if names[index] < names[index - 1] { fail Unsorted { index } }
  }

  rows.write(names)
}

fn write_columns(names: [Text]) -> List<u8>? {
  claim if result is some(stored) { holds(stored, names) }

  var stored = try columns.write(names)
  spec written = stored
  stored.append(try directory.write(columns.just_written(stored, names)))
  if stored.size > columns.max_stored_size { return none }
  header.seal(edit stored)
  proof column_entries.holds_alike(written, stored, names)
  stored
}

// A plain list that has been opened, in its layout.
pub type PlainList = in_columns(Columns, Directory) | in_rows(SortedBlocks)

pub spec fn PlainList.names(self) -> [[u8]] {
  match self {
    :in_columns(list, _) => list.names
    :in_rows(list) => list.blocks.names
  }
}

pub spec fn PlainList.is_sound(self) -> Bool {
  match self {
    :in_columns(list, directory) => directory.names() == list.names
    :in_rows(_) => true
  }
}

pub fn PlainList.name_count(self) -> Size {
  claim result == @names().size
  claim never panics

  match self {
    :in_columns(list, _) => list.name_count
    :in_rows(list) => list.blocks.name_count
  }
}

pub fn open(stored: [u8]) -> PlainList fails Damaged {
  claim succeeds == holds(stored, names_held(stored))
  claim if succeeds {
    result.is_sound() and result.names() == names_held(stored) and result.lies_in(stored)
  }

  claim if not stored.starts_with("SLK3") {
    (fails :not_a_list) == (not header.is_present(stored))
      and (fails :bad_checksum) == (header.is_present(stored) and not header.is_sealed(stored))
  }

  if stored.starts_with(header.Layout.rows.magic) { return :in_rows(rows.open_sorted(stored)) }

  list = columns.open(stored)
  :in_columns(list, directory.open(list, stored[list.bytes.size..]) else fail :trailing_bytes)
}

// An opened list, without the bytes that it borrows.
pub type Outline =
  | in_columns(ProofOnly<Columns>, directory.Outline)
  | in_rows(ProofOnly<SortedBlocks>)

pub fn PlainList.outline(self) -> Outline {
  claim identical(result.opened(), self)

  match self {
    :in_columns(list, directory) => :in_columns(proof_only(list), directory.outline())
    :in_rows(list) => :in_rows(proof_only(list))
  }
}

internal inline fn Outline.view(self, stored: [u8]) -> PlainList {
  from stored
  proved require @opened().lies_in(stored)

  claim identical(result, @opened())

  match self {
    :in_columns(list, outline) => {
      at = stored.size - outline.size
      :in_columns(columns.view(stored[..at], list), directory.view(stored[at..], outline))
    }
    :in_rows(list) => :in_rows(rows.view(stored, proof_only(list.blocks)).as_sorted())
  }
}

pub spec fn names_held(stored: [u8]) -> [[u8]] {
  if stored.starts_with("SLG1") {
    rows.names_held(stored)
  } else {
    column_entries.names_held(stored, header.count_in(stored))
  }
}

pub proof fn read_back(stored: [u8], names: [[u8]]) {
  require holds(stored, names)
  claim names == names_held(stored)

  if rows.is_stored(stored, names) {
    rows.read_back(stored, names)
  } else {
    column_entries.read_back(stored, names)
  }
}

pub spec fn PlainList.lies_in(self, stored: [u8]) -> Bool {
  match self {
    :in_columns(list, directory) => stored.starts_with(list.bytes)
      and header.count_in(stored) == list.name_count
      and directory.lies_in(stored[list.bytes.size..])
    :in_rows(list) => list.blocks.lies_in(stored)
  }
}

// The list that an outline was taken from.
pub spec fn Outline.opened(self) -> PlainList {
  match self {
    :in_columns(list, outline) => :in_columns(list, outline.opened)
    :in_rows(list) => :in_rows(list)
  }
}
