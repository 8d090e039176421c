// Why sorting doesn't spoil a key table, or change what it spells, and why a table decides its
// bytes.

import ../keys { KeyEntry }
import ../model/key_format { has_entries, is_rising }
import ../model/listing { spellings_of }
import ../model/spelling { is_good, replaced, spelled }

pub proof fn stays_good(table: [KeyEntry], sorted: [KeyEntry]) {
  require is_good(table), is_permutation(sorted, table)
  require sorted.sorted((a, b) => Int(a.letter) < Int(b.letter))
  claim is_good(sorted), is_rising(sorted)
}

proof fn same_replacements(table: [KeyEntry], sorted: [KeyEntry], text: [u8]) {
  require is_good(table), is_permutation(sorted, table)
  decreases text.size
  claim replaced(sorted, text) == replaced(table, text)

  if text.size > 0 and utf8_whole(text, 0) {
    same_replacements(table, sorted, text[utf8_width(text[0])..])
  }
}

pub proof fn same_spelling(table: [KeyEntry], sorted: [KeyEntry], text: [u8]) {
  require is_good(table), is_permutation(sorted, table)
  claim spelled(sorted, text) == spelled(table, text)

  same_replacements(table, sorted, text)
}

pub proof fn same_spellings(table: [KeyEntry], sorted: [KeyEntry], names: [[u8]]) {
  require is_good(table), is_permutation(sorted, table)
  claim spellings_of(sorted, names) == spellings_of(table, names)

  prove every i in 0..names.size { spelled(sorted, names[i]) == spelled(table, names[i]) } by {
    same_spelling(table, sorted, names[i])
  }
}

pub proof fn same_bytes(a: [u8], b: [u8], table: [KeyEntry]) {
  require has_entries(a, table), has_entries(b, table)
  claim a == b
}
