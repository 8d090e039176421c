// What follows from the order of a keyed list.

import ../keys { KeyEntry }
import ../model/listing { arranged, comes_before, is_order, spellings_of }
import ../model/scan { are_text, is_street_list }
import ../model/spelling { is_good, spelled }
import ./key_entries

pub proof fn each_index_once(indexes: [Int], spellings: [[u8]], names: [[u8]]) {
  require is_order(indexes, spellings, names)
  claim indexes.size == names.size, every index in indexes { 0 <= index < names.size }
  claim is_permutation(indexes, range_list(0, names.size))

  permutation_all(indexes, range_list(0, names.size), index => 0 <= index < names.size)
}

pub proof fn spellings_are_sorted(indexes: [Int], spellings: [[u8]], names: [[u8]]) {
  require is_order(indexes, spellings, names), are_text(spellings)
  claim is_street_list(arranged(spellings, indexes))

  prove every i in 1..indexes.size { comes_before(spellings, names, indexes[i - 1], indexes[i]) }
}

pub proof fn same_spellings(table: [KeyEntry], sorted: [KeyEntry], names: [[u8]]) {
  require is_good(table), is_permutation(sorted, table)
  claim spellings_of(sorted, names) == spellings_of(table, names)

  prove every i in 0..names.size { spelled(sorted, names[i]) == spelled(table, names[i]) } by {
    key_entries.same_spelling(table, sorted, names[i])
  }
}
