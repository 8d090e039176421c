// A plain list, whose names are sorted and are searched just as they're written. It's stored in
// columns (columns.stet) with a directory (directory.stet), which are quick to search. One that
// they can't hold is stored in rows (rows.stet).

import ./model/column_format
import ./model/directory_format
import ./model/scan
import ./proofs/column_entries
import ./columns { Columns }
import ./damage { Damaged }
import ./directory { Directory, Outline }
import ./header
import ./rows { SortedBlocks }
import ./unsorted { Unsorted }

// The bytes are a whole plain list of these names, in one layout or the other.
pub spec fn holds(stored: [u8], names: [[u8]]) -> Bool {
  directory_at = column_format.size_of(names)
  (rows.is_stored(stored, names) and scan.is_street_list(names))
    or (columns.is_stored(stored, names)
      and directory_at <= stored.size
      and directory_format.is_directory(stored[directory_at..], names))
}

pub fn write(names: [Text]) -> List<u8> fails Unsorted {
  claim fails == any i in 1..names.size { names[i] < names[i - 1] }
  claim if fails Unsorted { index } {
    0 < index < names.size and names[index] < names[index - 1] and names[..index].is_sorted()
  }

  claim if succeeds { holds(result, names) }
  claim never panics
  claim terminates

  if write_columns(names) is some(stored) { return stored }
  for index in 1..names.size {
    if names[index] < names[index - 1] { fail Unsorted { index } }
  }

  rows.write(names)
}

fn write_columns(names: [Text]) -> List<u8>? {
  claim if result is some(stored) { holds(stored, names) }

  var stored = try columns.write(names)
  spec written = stored
  stored.append(try directory.write(columns.view(stored, proof_only(names))))
  if stored.size > columns.max_stored_size { return none }
  header.seal(edit stored)
  proof column_entries.holds_alike(written, stored, names)
  stored
}

// A plain list that has been opened, in its layout.
pub type PlainList = in_columns(Columns, Directory) | in_rows(SortedBlocks)

pub spec fn PlainList.names(self) -> [[u8]] {
  match self {
    :in_columns(list, _) => list.names
    :in_rows(list) => list.blocks.names
  }
}

pub spec fn PlainList.is_sound(self) -> Bool {
  match self {
    :in_columns(list, directory) => directory.names() == list.names
    :in_rows(_) => true
  }
}

pub fn PlainList.name_count(self) -> Size {
  claim result == @names().size
  claim never panics

  match self {
    :in_columns(list, _) => list.name_count
    :in_rows(list) => list.blocks.name_count
  }
}

pub fn open(stored: [u8]) -> PlainList fails Damaged {
  claim succeeds == holds(stored, names_held(stored))
  claim if succeeds {
    result.is_sound() and result.names() == names_held(stored) and result.is_view_of(stored)
  }

  claim if not stored.starts_with("SLK3") {
    (fails :not_a_list) == (not header.is_present(stored))
      and (fails :bad_checksum) == (header.is_present(stored) and not header.is_sealed(stored))
  }

  if stored.starts_with(header.Layout.rows.magic) { return :in_rows(rows.open_sorted(stored)) }

  list = columns.open(stored)
  :in_columns(list, directory.open(list, stored[list.bytes.size..]) else fail :trailing_bytes)
}

// Rows have no directory, and so no outline.
pub fn PlainList.outline(self) -> Outline? {
  match self {
    :in_columns(_, directory) => directory.outline()
    :in_rows(_) => none
  }
}

// Views bytes that are known to hold these names, with no check (owned.stet).
internal inline fn view(
  stored: [u8],
  outline: Outline?,
  names: ProofOnly<List<List<u8>>>,
) -> PlainList {
  from stored
  proved require holds(stored, names), has_outline(stored, outline, names)

  claim result.is_sound(), result.names() == names
  claim never panics

  known = outline else return :in_rows(rows.view(stored, names).as_sorted())
  proof directory.has_outline_size(stored[column_format.size_of(names)..], known)
  at = stored.size - known.size
  proof column_entries.holds_alike(stored, stored[..at], names)
  :in_columns(columns.view(stored[..at], names), directory.view(stored[at..], known))
}

spec fn has_outline(stored: [u8], outline: Outline?, names: [[u8]]) -> Bool {
  match outline {
    some(known) => stored.starts_with("SLC2") and known.names() == names
    none => stored.starts_with("SLG1")
  }
}

pub spec fn PlainList.is_view_of(self, stored: [u8]) -> Bool {
  holds(stored, @names())
    and has_outline(stored, @outline(), @names())
    and identical(self, view(stored, @outline(), @names()))
}

// The names that the bytes hold, if they're a plain list.
pub spec fn names_held(stored: [u8]) -> [[u8]] {
  if stored.starts_with("SLG1") {
    rows.names_held(stored)
  } else {
    column_entries.names_held(stored, header.count_in(stored))
  }
}

pub proof fn read_back(stored: [u8], names: [[u8]]) {
  require holds(stored, names)
  claim names == names_held(stored)

  if rows.is_stored(stored, names) {
    rows.read_back(stored, names)
  } else {
    column_entries.read_back(stored, names)
  }
}
