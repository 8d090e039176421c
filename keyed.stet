// The keyed layout, which is searched by the names' spellings, and lists them as written.
//
//   16 bytes      the header, which begins "SLK3"
//   8 bytes each  the sizes of the four parts that follow, little-endian
//   the table     as keys.stet stores it
//   the spellings a whole plain list
//   the names     a whole list in rows, of the names as written, in the order of their spellings
//   the indexes   as indexes.stet stores them
//
// All of it follows from the table and the caller's names, so it's checked by making it again. That
// makes every byte that `write` gives a part of the layout, even the spare ones among the
// spellings.

part proofs/keyed_parts

import ./model/key_format
import ./model/listing { all_fit, arranged, is_first_long, is_order, spellings_of }
import ./model/spelling { is_first_bad, is_good, spelled }
import ./proofs/key_entries
import ./columns { max_name_size }
import ./damage { Damaged }
import ./header
import ./indexes { Indexes }
import ./keys { BadKeyEntry, KeyEntry, Keys }
import ./plain
import ./rows { Blocks }

const parts_at = header.size + 4 * 8

// The name at this index is the first whose spelling has over 254 bytes.
pub data LongSpelling { index: Size }

pub LongSpelling is Shown {
  fn text(self) -> Text {
    "the spelling of the name at index {@index} has over {max_name_size} bytes"
  }
}

data Parts { table: [u8], spellings: [u8], names: [u8], indexes: [u8] }

// The bytes are just what storing these names gives, with a table that has these entries in order.
pub spec fn is_stored(stored: [u8], entries: [KeyEntry], names: [[u8]]) -> Bool {
  opaque

  claim if result { is_whole(stored) }

  any table: Keys, texts: List<Text> {
    table.entries == entries and texts == names and is_made(stored, table, texts)
  }
}

pub spec fn is_whole(stored: [u8]) -> Bool {
  stored.starts_with("SLK3") and stored.size <= Size.max_items() and split(stored) is not none
}

spec fn is_made(stored: [u8], table: Keys, names: [Text]) -> Bool {
  write_again(table, names) is some(made) and made == stored
}

pub fn write(entries: [KeyEntry], names: [Text]) -> List<u8> fails BadKeyEntry | LongSpelling {
  claim (fails BadKeyEntry) == not is_good(entries)
  claim succeeds == (is_good(entries) and all_fit(entries, names))
  claim if fails BadKeyEntry { index } { is_first_bad(entries, index) }
  claim if fails LongSpelling { index } { is_first_long(entries, names, index) }
  claim if succeeds { is_stored(result, keys.in_order(entries), names) }
  claim every stored: List<u8> {
    if is_stored(stored, entries, names) { succeeds and result == stored }
  }

  claim never panics

  table = keys.write(entries)
  prove every name in names {
    spelled(keys.in_order(entries), name) == spelled(entries, name)
  } by {
    key_entries.same_spelling(entries, keys.in_order(entries), name)
  }

  viewed = keys.view(table, proof_only(keys.in_order(entries)))
  prove every other: Keys {
    if other.entries == viewed.entries { identical(other, viewed) }
  } by {
    same_table(other, viewed)
  }

  write_with(viewed, names)
}

fn write_with(table: Keys, names: [Text]) -> List<u8> fails LongSpelling {
  claim succeeds == all_fit(table.entries, names)
  claim if fails LongSpelling { index } { is_first_long(table.entries, names, index) }
  claim if succeeds { has_parts(result, table, names) }

  claim never panics
  claim terminates

  spellings = spell_all(table, names)
  order = order_of(spellings, names)
  stored_spellings = plain.write(picked(spellings, order)) catch _ {
    panic("they've just been sorted")
  }

  stored_names = rows.write(picked(names, order))
  proof rows.read_back(stored_names, arranged(names, order))
  stored_indexes = indexes.write(order)
  join(names.size, Parts {
    table: table.bytes,
    spellings: stored_spellings,
    names: stored_names,
    indexes: stored_indexes,
  })
}

fn spell_all(table: Keys, names: [Text]) -> List<Text> fails LongSpelling {
  claim succeeds == all_fit(table.entries, names)
  claim if fails LongSpelling { index } { is_first_long(table.entries, names, index) }
  claim if succeeds { result == spellings_of(table.entries, names) }
  claim never panics

  var spellings = List<Text>(), buffer = keys.blank_buffer()
  for index, name in names {
    size = table.spell(name, edit buffer)
    if size > max_name_size { fail LongSpelling { index } }
    spellings.push(buffer[..size].utf8() else panic("a spelling has whole letters"))
  }

  spellings
}

// Returns the caller's index for each position in the list.
fn order_of(spellings: [Text], names: [Text]) -> List<Int> {
  require spellings.size == names.size

  claim is_order(result, spellings, names)
  claim never panics

  var order: List<Int> = List.filled_by(names.size, index => index)
  prove order == range_list(0, names.size)

  // A sort keeps ties in order, and these two are much faster than one that compares tuples.
  order.sort_by(index => names[index][..])
  order.sort_by(index => spellings[index][..])
  order
}

inline fn picked(texts: [Text], order: [Int]) -> List<Text> {
  proved require every index in order { 0 <= index < texts.size }

  claim result == arranged(texts, order)

  order.map(index => texts[index])
}

fn join(name_count: Size, parts: Parts) -> List<u8> {
  claim header.heads(result, "SLK3", name_count), split(result) == parts
  claim never panics

  var stored = header.start(:keyed, name_count)
  stored.put_le64(u64(parts.table.size))
  stored.put_le64(u64(parts.spellings.size))
  stored.put_le64(u64(parts.names.size))
  stored.put_le64(u64(parts.indexes.size))
  stored.append(concat([parts.table, parts.spellings, parts.names, parts.indexes]))
  header.seal(edit stored)
  prove size_of_part(stored, 0) == parts.table.size, size_of_part(stored, 1) == parts.spellings.size
  prove size_of_part(stored, 2) == parts.names.size, size_of_part(stored, 3) == parts.indexes.size
  prove stored[48..] == parts.table + parts.spellings + parts.names + parts.indexes
  stored
}

fn split(stored: [u8]) -> Parts? {
  spellings_at = parts_at + try size_of_part(stored, 0)
  names_at = spellings_at + try size_of_part(stored, 1)
  indexes_at = names_at + try size_of_part(stored, 2)
  if stored.size != indexes_at + try size_of_part(stored, 3) { return none }
  Parts {
    table: stored[parts_at..spellings_at],
    spellings: stored[spellings_at..names_at],
    names: stored[names_at..indexes_at],
    indexes: stored[indexes_at..],
  }
}

fn size_of_part(stored: [u8], part: u8) -> Size? {
  Size.of(try stored.le64(header.size + 8 * Int(part)))
}

// What a keyed list has beside the plain list of its spellings.
pub type Keyed {
  pub readonly table: Keys,
  pub readonly names: Blocks,
  pub readonly indexes: Indexes,
  pub readonly given: ProofOnly<List<List<u8>>>,  // The names, in the caller's order.
}
  claim all_fit(@table.entries, @given), @names.names == arranged(@given, @indexes.all)
  claim is_order(@indexes.all, spellings_of(@table.entries, @given), @given)

pub spec fn Keyed.spellings(self) -> [[u8]] {
  arranged(spellings_of(@table.entries, @given), @indexes.all)
}

// Also returns the stored list of the spellings.
pub fn open(stored: [u8]) -> (Keyed, [u8]) fails Damaged {
  claim if succeeds {
    header.is_sealed(stored)
      and is_stored(stored, result.0.table.entries, result.0.given)
      and plain.holds(result.1, result.0.spellings())
      and holds(stored, result.0.table.entries, result.0.given)
      and identical(result, view(stored, result.0.table.entries, result.0.given))
  }

  claim every entries: List<KeyEntry>, names: List<Text> {
    if is_stored(stored, entries, names) {
      succeeds and result.0.table.entries == entries and result.0.given == names
    }
  }

  claim (fails :not_a_list) == not header.begins(stored, "SLK3")
  claim (fails :bad_checksum) == (header.begins(stored, "SLK3") and not header.is_sealed(stored))
  claim never panics

  _ = header.check(stored, :keyed)
  open_parts(stored) else fail :bad_keyed_list
}

fn open_parts(stored: [u8]) -> (Keyed, [u8])? {
  claim if result is some((list, spellings)) {
    is_stored(stored, list.table.entries, list.given)
      and plain.holds(spellings, list.spellings())
      and holds(stored, list.table.entries, list.given)
      and identical((list, spellings), view(stored, list.table.entries, list.given))
  }

  claim every used: Keys, original: List<Text> {
    if is_made(stored, used, original) {
      result is some((list, _)) and list.table.entries == used.entries and list.given == original
    }
  }

  claim never panics

  parts = try split(stored)
  table = try keys.open(parts.table)
  names = rows.open(parts.names) catch _ { return none }
  order = try indexes.open(parts.indexes, names.name_count)
  given = try callers_names(names, order)
  prove every used: Keys, original: List<Text> {
    if is_made(stored, used, original) { identical(used, table) and identical(original, given) }
  }

  again = try write_again(table, given)
  if again != stored { return none }
  prove is_stored(stored, table.entries, given)
  view(stored, table.entries, proof_only(given))
}

// Views bytes that are known to hold this table and these names, with no check (owned.stet). It
// also returns the stored list of the spellings.
internal inline fn view(
  stored: [u8],
  entries: ProofOnly<List<KeyEntry>>,
  given: ProofOnly<List<List<u8>>>,
) -> (Keyed, [u8]) {
  from stored
  proved require holds(stored, entries, given)

  claim result.0.table.entries == entries, result.0.given == given
  claim plain.holds(result.1, result.0.spellings())
  claim never panics

  parts = split(stored) else panic("it was split when the list was checked")
  names =
    rows.view(parts.names, proof_only(arranged(given, indexes.all_in(parts.indexes, given.size))))
  list = Keyed {
    table: keys.view(parts.table, entries),
    names,
    indexes: indexes.open(parts.indexes, names.name_count) else panic("they've been opened before"),
    given,
  }

  (list, parts.spellings)
}

// A proof can follow a call that builds a list only if its result is optional, as this one's is.
fn write_again(table: Keys, names: [Text]) -> List<u8>? {
  claim if result is some(stored) {
    all_fit(table.entries, names) and has_parts(stored, table, names)
  }

  claim never panics
  claim terminates

  write_with(table, names) catch _ { return none }
}

// Puts the names back in the caller's order. An index that's given twice isn't noticed here, but
// storing the result can't give it twice.
fn callers_names(listed: Blocks, order: Indexes) -> List<Text>? {
  proved require order.all.size == listed.name_count

  claim every given: List<Text> {
    if is_permutation(order.all, range_list(0, given.size))
        and listed.names == arranged(given, order.all) {
      result == given
    }
  }

  claim never panics

  var names: List<Text> = List.filled(listed.name_count, ""), reader = listed.read_from(0)
  for position in 0..listed.name_count {
    invariant names.size == listed.name_count,
      reader.index == position,
      reader.blocks.names == listed.names
    invariant if order.all.all_distinct(each => each) {
      every i in 0..position { names[order.all[i]] == listed.names[i] }
    }

    index = order.at(position)
    if index >= names.size { return none }
    names[index] = reader.next_name()
  }

  names
}
