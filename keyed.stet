// The keyed layout, which is searched by the names' spellings, and lists them as written.
//
//   16 bytes      the header, which begins "SLK3"
//   8 bytes each  the sizes of the four parts that follow, little-endian
//   the table     as keys.stet stores it
//   the spellings a whole plain list
//   the names     a whole list in rows, of the names as written, in the order of their spellings
//   the indexes   as indexes.stet stores them
//
// All of it follows from the table and the caller's names, so it's checked by making it again. That
// makes every byte that `write` gives a part of the layout, even the spare ones among the
// spellings.

import ./columns { max_name_size }
import ./header { Damaged }
import ./indexes { Indexes }
import ./keys { BadKeyEntry, KeyEntry, Keys }
import ./rows { Blocks }
import ./streets

const parts_at = header.size + 4 * 8

// The name at this index is the first whose spelling has over 254 bytes.
pub data LongSpelling { index: Size }

pub LongSpelling is Shown {
  fn text(self) -> Text {
    "the spelling of the name at index {@index} has over {max_name_size} bytes"
  }
}

data Parts { table: [u8], spellings: [u8], names: [u8], indexes: [u8] }

pub fn write(entries: [KeyEntry], names: [Text]) -> List<u8> fails BadKeyEntry | LongSpelling {
  table = keys.write(entries)
  write_with(keys.just_written(table, entries), names)
}

fn write_with(table: Keys, names: [Text]) -> List<u8> fails LongSpelling {
  spellings = spell_all(table, names)
  order = order_of(spellings, names)
  stored_spellings = streets.encode(picked(spellings, order)) catch _ {
    panic("they've just been sorted")
  }

  stored_names = rows.write(picked(names, order))
  stored_indexes = indexes.write(order)
  join(names.size, Parts {
    table: table.bytes,
    spellings: stored_spellings,
    names: stored_names,
    indexes: stored_indexes,
  })
}

fn spell_all(table: Keys, names: [Text]) -> List<Text> fails LongSpelling {
  var spellings = List<Text>(), buffer = keys.blank_buffer()
  for index, name in names {
    size = table.spell(name, edit buffer)
    if size > max_name_size { fail LongSpelling { index } }
    spellings.push(buffer[..size].utf8() else panic("a spelling has whole letters"))
  }

  spellings
}

// Returns the caller's index for each position in the list.
fn order_of(spellings: [Text], names: [Text]) -> List<Size> {
  var order: List<Size> = List.filled_by(names.size, index => index)

  // A sort keeps ties in order, and these two are much faster than one that compares tuples.
  order.sort_by(index => names[index][..])
  order.sort_by(index => spellings[index][..])
  order
}

fn picked(texts: [Text], order: [Size]) -> List<Text> { order.map(index => texts[index]) }

fn join(name_count: Size, parts: Parts) -> List<u8> {
  var stored = header.start(:keyed, name_count)
  all = [parts.table, parts.spellings, parts.names, parts.indexes]
  for part in all { stored.put_le64(u64(part.size)) }
  for part in all { stored.extend(part) }
  header.seal(edit stored)
  stored
}

fn split(stored: [u8]) -> Parts? {
  spellings_at = parts_at + try size_of_part(stored, 0)
  names_at = spellings_at + try size_of_part(stored, 1)
  indexes_at = names_at + try size_of_part(stored, 2)
  if stored.size != indexes_at + try size_of_part(stored, 3) { return none }
  Parts {
    table: stored[parts_at..spellings_at],
    spellings: stored[spellings_at..names_at],
    names: stored[names_at..indexes_at],
    indexes: stored[indexes_at..],
  }
}

fn size_of_part(stored: [u8], part: u8) -> Size? {
  Size.of(try stored.le64(header.size + 8 * Int(part)))
}

// What a keyed list has beside the plain list of its spellings.
pub data Keyed { table: Keys, names: Blocks, indexes: Indexes }

// Also returns the stored list of the spellings.
pub fn open(stored: [u8]) -> (Keyed, [u8]) fails Damaged {
  _ = header.check(stored, :keyed)
  open_parts(stored) else fail :bad_keyed_list
}

fn open_parts(stored: [u8]) -> (Keyed, [u8])? {
  parts = try split(stored)
  table = try keys.open(parts.table)
  names = rows.open(parts.names, must_be_sorted: false) catch _ { return none }
  order = try indexes.open(parts.indexes, names.name_count)
  again = write_with(table, try callers_names(names, order)) catch _ { return none }
  if again != stored { return none }
  (Keyed { table, names, indexes: order }, parts.spellings)
}

// Puts the names back in the caller's order. An index that's given twice isn't noticed here, but
// storing the result can't give it twice.
fn callers_names(listed: Blocks, order: Indexes) -> List<Text>? {
  var names: List<Text> = List.filled(listed.name_count, ""), reader = listed.read_from(0)
  for position in 0..listed.name_count {
    index = order.at(position)
    if index >= names.size { return none }
    names[index] = reader.next_name()
  }

  names
}
