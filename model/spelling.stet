// What a key table means. The promises about keyed lists are stated in these words, which know
// nothing of how a table is stored. A letter is given by its code point.

import ../keys { KeyEntry }

pub spec fn has_entry(table: [KeyEntry], code: Int) -> Bool {
  any i in 0..table.size { Int(table[i].letter) == code }
}

// None of the text's letters has an entry.
pub spec fn is_plain(table: [KeyEntry], text: [u8]) -> Bool {
  every code in utf8_chars(text) { not has_entry(table, code) }
}

pub spec fn is_bad_entry(table: [KeyEntry], i: Int) -> Bool {
  require 0 <= i < table.size

  (any j in 0..i { table[j].letter == table[i].letter })
    or utf8_chars(table[i].spelling).size > 4
    or not is_plain(table, table[i].spelling)
}

pub spec fn is_first_bad(table: [KeyEntry], index: Int) -> Bool {
  0 <= index < table.size and every i in 0..=index { is_bad_entry(table, i) == (i == index) }
}

pub spec fn is_good(table: [KeyEntry]) -> Bool {
  every i in 0..table.size { not is_bad_entry(table, i) }
}

pub spec fn entry_for(table: [KeyEntry], code: Int) -> KeyEntry? {
  opaque

  claim (result is not none) == has_entry(table, code)
  claim if result is some(entry) { Int(entry.letter) == code and table.has(entry) }

  table[try table.find_where(entry => Int(entry.letter) == code)]
}

// Replaces each letter that has an entry.
pub spec fn replaced(table: [KeyEntry], text: [u8]) -> [u8] {
  decreases text.size

  if text.size == 0 or not utf8_whole(text, 0) { return [] }
  size = utf8_width(text[0])
  rest = replaced(table, text[size..])
  entry = entry_for(table, utf8_point(text, 0)) else return text[..size] + rest
  entry.spelling.bytes + rest
}

// Drops each space that's at the start, or that follows another.
pub spec fn tidied(text: [u8]) -> [u8] {
  last = text.last() else return []
  before = tidied(text[..text.size - 1])
  if last == ' ' and (before.size == 0 or before[before.size - 1] == ' ') {
    before
  } else {
    before + [last]
  }
}

pub spec fn spelled(table: [KeyEntry], text: [u8]) -> [u8] {
  opaque

  tidied(replaced(table, text))
}
