// What each part of a keyed list holds, which is why opening finds the same table and names.

part of keyed

spec fn Parts.are_for(self, table: Keys, names: [Text]) -> Bool {
  (spellings, order) = (spellings_of(table.entries, names), indexes.all_in(@indexes, names.size))
  @table == table.bytes
    and indexes.is_sized_for(@indexes, names.size)
    and is_order(order, spellings, names)
    and streets.holds(@spellings, arranged(spellings, order))
    and rows.is_stored(@names, arranged(names, order))
    and rows.names_of(@names) == arranged(names, order)
}

spec fn has_parts(stored: [u8], table: Keys, names: [Text]) -> Bool {
  header.heads(stored, "SLK3", names.size)
    and split(stored) is some(parts)
    and parts.are_for(table, names)
}

proof fn same_table(a: Keys, b: Keys) {
  require a.entries == b.entries
  claim identical(a, b)

  key_entries.same_bytes(a.bytes, b.bytes, a.entries)
}
