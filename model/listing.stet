// The order of a keyed list. `indexes` has the caller's index for each position in it.

import ../keys { KeyEntry }
import ../proofs/order { name_at }
import ./spelling { spelled }

pub spec fn spellings_of(table: [KeyEntry], names: [[u8]]) -> [[u8]] {
  opaque

  claim result.size == names.size
  claim every i in 0..names.size { result[i] == spelled(table, names[i]) }

  names.map(name => spelled(table, name))
}

pub spec fn all_fit(table: [KeyEntry], names: [[u8]]) -> Bool {
  every i in 0..names.size { spelled(table, names[i]).size <= 254 }
}

pub spec fn is_first_long(table: [KeyEntry], names: [[u8]], index: Int) -> Bool {
  0 <= index < names.size
    and every i in 0..=index { (spelled(table, names[i]).size > 254) == (i == index) }
}

// UTF-8 sorts the same way by bytes as by code points.
pub spec fn comes_before(spellings: [[u8]], names: [[u8]], a: Int, b: Int) -> Bool {
  if name_at(spellings, a) != name_at(spellings, b) {
    name_at(spellings, a).less(name_at(spellings, b))
  } else if name_at(names, a) != name_at(names, b) {
    name_at(names, a).less(name_at(names, b))
  } else {
    a < b
  }
}

pub spec fn is_order(indexes: [Int], spellings: [[u8]], names: [[u8]]) -> Bool {
  opaque

  indexes.size == names.size
    and is_permutation(indexes, range_list(0, names.size))
    and every i in 1..indexes.size { comes_before(spellings, names, indexes[i - 1], indexes[i]) }
}

pub spec fn arranged(names: [[u8]], indexes: [Int]) -> [[u8]] {
  opaque

  claim result.size == indexes.size
  claim every i in 0..indexes.size { result[i] == name_at(names, indexes[i]) }

  indexes.map(index => name_at(names, index))
}
