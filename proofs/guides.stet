// Joins what is proved of each layout to the claims of a guide.

part of streets

spec fn names_in(stored: [u8]) -> [[u8]] {
  if stored.starts_with("SLG1") {
    rows.names_of(stored)
  } else {
    column_entries.names_in(stored, header.count_in(stored))
  }
}

proof fn read_back(stored: [u8], names: [[u8]]) {
  require holds(stored, names)
  claim names == names_in(stored)

  if rows.is_stored(stored, names) {
    rows.read_back(stored, names)
  } else {
    column_entries.read_back(stored, names)
  }
}

proof fn as_a_scan(names: [[u8]], typed: [u8], first: Int, end: Int) {
  require scan.is_street_list(names), is_utf8(typed), scan.is_range(names, typed, first, end)
  claim names.has(typed) == (first < end and names[first].size == typed.size)
  claim scan.are_next_letters(names, typed, letter_proofs.letters_in(names, typed.size, first, end))

  letter_proofs.same_as_scan(names, typed, first, end)
}
