import crc
import ./slow_keys { table_of }

fn small_table() -> List<KeyEntry> { table_of([('b', "B"), ('a', "A"), ('.', "")]) }

// Joins any parts, with every checksum right, as a faulty writer would.
fn forged(table: [u8], spellings: [u8], names: [Text], order: [u8]) -> List<u8> {
  stored_names = rows.write(names)
  join(names.size, Parts { table, spellings, names: stored_names, indexes: order })
}

test "the format, worked by hand" {
  spellings = plain.write(["A", "B", "B"])
  names = rows.write(["a", "B", "b"])
  var rest = List<u8>()
  for number in [3, 3 * 21, spellings.size, names.size, 3] { rest.put_le64(u64(number)) }
  rest += concat([keys.write(small_table()), spellings, names, [1, 2, 0]])
  expect write(small_table(), ["b", "a", "B"])
    == concat(["SLK3", crc.crc32(0, rest).le_bytes(), rest])
}

test "parts that are each well formed are refused unless they agree" {
  (table, spellings) = (keys.write(small_table()), plain.write(["A", "B", "B"]))
  expect open(forged(table, spellings, ["a", "B", "b"], [1, 2, 0])) succeeds

  faults: List<(List<Text>, List<u8>)> = [
    (["b", "B", "b"], [1, 2, 0]),              // A name is under the wrong spelling.
    (["a", "B", "b"], [1, 2, 1]),              // An index is given twice.
    (["a", "B", "b"], [1, 3, 0]),              // An index is past the end.
    (["a", "b", "B"], [1, 0, 2]),              // Names with one spelling are out of order.
    (["a", "b", "b"], [1, 2, 0]),              // So are the indexes of duplicates.
    (["a", "B"], [1, 0]),                      // A spelling has no name.
    (["a", "B", "b"], [1, 2]),                 // A name has no index.
    (["a", "B", "b".repeat(255)], [1, 2, 0]),  // A spelling is too long.
  ]
  for (names, order) in faults {
    expect open(forged(table, spellings, names, order)) fails :bad_keyed_list
  }
}

test "an index that's given twice is refused, even if the name that it hides is empty" {
  spellings = plain.write(["", ""])
  expect open(forged([], spellings, ["", ""], [0, 1])) succeeds
  expect open(forged([], spellings, ["", ""], [u8(each(0, 1))].repeat(2))) fails :bad_keyed_list
}

test "a table that storing would refuse or sort is refused, though no name uses it" {
  spellings = plain.write(["Z"])
  entry_for_b = keys.write(table_of([('b', "c")]))
  expect open(forged(entry_for_b, spellings, ["Z"], [0])) succeeds

  table = entry_for_b + keys.write(table_of([(each('a', 'b', 'c'), "A")]))
  expect open(forged(table, spellings, ["Z"], [0])) fails :bad_keyed_list
}

test "spellings in a layout that storing wouldn't choose are refused" {
  for spellings in [rows.write(["Z"]), write([], ["Z"])] {
    expect open(forged([], spellings, ["Z"], [0])) fails :bad_keyed_list
  }
}

// Opening a plain list ignores its spare bytes, but these may not differ either.
test "any changed byte is refused, though all three checksums are mended" {
  original = write(small_table(), ["b.", "a", "B", "a"])
  parts = split(original) else panic("it was just written")
  spellings_at = parts_at + parts.table.size
  names_at = spellings_at + parts.spellings.size
  for at in 8..original.size {
    var stored = copy original
    stored[at] ^= u8(1) << (at % 8)
    header.seal(edit stored[spellings_at..names_at])
    header.seal(edit stored[names_at..names_at + parts.names.size])
    header.seal(edit stored)
    if stored != original { expect open(stored) fails :bad_keyed_list | :bad_count }
  }
}
