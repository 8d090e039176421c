// What follows from the order of a keyed list.

import ../model/listing { arranged, comes_before, is_order }
import ../model/scan { are_text, is_street_list }

pub proof fn each_index_once(indexes: [Int], spellings: [[u8]], names: [[u8]]) {
  require is_order(indexes, spellings, names)
  claim indexes.size == names.size, every index in indexes { 0 <= index < names.size }
  claim is_permutation(indexes, range_list(0, names.size))

  permutation_all(indexes, range_list(0, names.size), index => 0 <= index < names.size)
}

pub proof fn spellings_are_sorted(indexes: [Int], spellings: [[u8]], names: [[u8]]) {
  require is_order(indexes, spellings, names), are_text(spellings)
  claim is_street_list(arranged(spellings, indexes))

  prove every i in 1..indexes.size { comes_before(spellings, names, indexes[i - 1], indexes[i]) }
}
