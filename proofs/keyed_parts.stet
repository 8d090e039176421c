// What each part of a keyed list holds, which is why opening finds the same table and names.

part of keyed

spec fn Parts.are_for(self, entries: [KeyEntry], names: [[u8]]) -> Bool {
  (spellings, order) = (spellings_of(entries, names), indexes.all_in(@indexes, names.size))
  key_format.holds(@table, entries)
    and indexes.is_sized_for(@indexes, names.size)
    and is_order(order, spellings, names)
    and plain.holds(@spellings, arranged(spellings, order))
    and rows.is_stored(@names, arranged(names, order))
    and rows.names_held(@names) == arranged(names, order)
}

// Each part is right for this table and these names. Unlike `is_stored`, this doesn't store them.
pub spec fn holds(stored: [u8], entries: [KeyEntry], names: [[u8]]) -> Bool {
  all_fit(entries, names) and split(stored) is some(parts) and parts.are_for(entries, names)
}

spec fn has_parts(stored: [u8], table: Keys, names: [Text]) -> Bool {
  header.heads(stored, "SLK3", names.size)
    and split(stored) is some(parts)
    and parts.table == table.bytes
    and parts.are_for(table.entries, names)
}

proof fn same_table(a: Keys, b: Keys) {
  require a.entries == b.entries
  claim identical(a, b)
}

pub proof fn spellings_match(list: Keyed) {
  claim list.indexes.all.size == list.given.size == list.names.name_count
  claim every index in list.indexes.all { 0 <= index < list.given.size }
  claim every i in 0..list.given.size {
    list.spellings()[i] == spelled(list.table.entries, list.names.names[i])
  }

  claim every spelling in list.spellings() { spelling.size <= 254 }
}

// The sizes of the parts come first, and leave no room for more or less.
pub proof fn same_size(short: [u8], long: [u8]) {
  require is_whole(short),
    is_whole(long),
    short.size <= long.size,
    short[8..] == long[8..short.size]
  claim short.size == long.size
}
