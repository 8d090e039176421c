// Why sorting doesn't spoil a key table, and why a sorted table and its bytes decide each other.

import ../keys { KeyEntry }
import ../model/key_format { has_entries, is_entry, is_rising }
import ../model/spelling {
  entry_for, has_entry, is_bad_entry, is_good, is_plain, replaced, spelled,
}

pub proof fn stays_good(table: [KeyEntry], sorted: [KeyEntry]) {
  require is_good(table), is_permutation(sorted, table)
  require sorted.sorted((a, b) => Int(a.letter) < Int(b.letter))
  claim is_good(sorted), is_rising(sorted)

  prove table.all_distinct(entry => entry.letter)

  permutation_distinct(sorted, table, entry => entry.letter)
  prove every code: Int { has_entry(sorted, code) == has_entry(table, code) }
  prove every entry in table {
    utf8_chars(entry.spelling).size <= 4 and is_plain(sorted, entry.spelling)
  }

  permutation_all(
    sorted,
    table,
    entry => utf8_chars(entry.spelling).size <= 4 and is_plain(sorted, entry.spelling),
  )
}

proof fn same_replacements(table: [KeyEntry], sorted: [KeyEntry], text: [u8]) {
  require is_good(table), is_permutation(sorted, table)
  decreases text.size
  claim replaced(sorted, text) == replaced(table, text)

  if text.size > 0 and utf8_whole(text, 0) {
    code = utf8_point(text, 0)
    prove table.all_distinct(entry => entry.letter)
    prove has_entry(sorted, code) == has_entry(table, code)
    prove entry_for(sorted, code) == entry_for(table, code)
    same_replacements(table, sorted, text[utf8_width(text[0])..])
  }
}

pub proof fn same_spelling(table: [KeyEntry], sorted: [KeyEntry], text: [u8]) {
  require is_good(table), is_permutation(sorted, table)
  claim spelled(sorted, text) == spelled(table, text)

  same_replacements(table, sorted, text)
}

proof fn same_entry(a: [u8], b: [u8], entry: KeyEntry) {
  require is_entry(a, entry), is_entry(b, entry)
  claim a == b

  unfold is_entry(a, entry)
  unfold is_entry(b, entry)
  prove every k in 0..4 { a[k] == b[k] }
  prove every k in 5..5 + entry.spelling.size { a[k] == entry.spelling.bytes[k - 5] == b[k] }
}

pub proof fn same_bytes(a: [u8], b: [u8], table: [KeyEntry]) {
  require has_entries(a, table), has_entries(b, table)
  claim a == b

  prove every at in 0..a.size { a[at] == b[at] } by {
    i = at / 21
    same_entry(a[21 * i..21 * i + 21], b[21 * i..21 * i + 21], table[i])
    prove a[21 * i..21 * i + 21][at % 21] == b[21 * i..21 * i + 21][at % 21]
  }
}

pub proof fn one_more(bytes: [u8], table: [KeyEntry], more: [u8], entry: KeyEntry) {
  require has_entries(bytes, table), is_entry(more, entry)
  claim has_entries(bytes + more, table + [entry])

  prove every i in 0..table.size {
    (bytes + more)[21 * i..21 * i + 21] == bytes[21 * i..21 * i + 21]
  }

  prove (bytes + more)[bytes.size..bytes.size + 21] == more
}
