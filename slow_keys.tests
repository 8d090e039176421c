// A slow model of key tables for the tests, from README.md's rules for entries and for spelling a
// text. It shares nothing with the code, or with model/.

import ./keys { KeyEntry }

pub fn table_of(pairs: [(Char, Str)]) -> List<KeyEntry> {
  pairs.map(((letter, spelling)) => KeyEntry { letter, spelling })
}

pub fn first_bad_entry(entries: [KeyEntry]) -> Size? {
  for index, entry in entries {
    if entries[..index].any(earlier => earlier.letter == entry.letter) { return index }
    if entry.spelling.char_count() > 4 { return index }
    if entries.any(other => entry.spelling.contains("{other.letter}")) { return index }
  }

  none
}

pub fn spelling_of(entries: [KeyEntry], text: Str) -> Text {
  var spelled = ""
  for letter in text.chars {
    spelled.add(entries.first_where(entry => entry.letter == letter)?.spelling else "{letter}")
  }

  while spelled.contains("  ") { spelled = spelled.replace("  ", " ") }
  spelled.trim_prefix(" ")
}

// With so few letters, entries and names often overlap. They have every size.
pub table Letter | char: Char {
  zero           | '\0'
  space          | ' '
  stop           | '.'
  capital_a      | 'A'
  capital_b      | 'B'
  a              | 'a'
  a_umlaut       | 'ä'
  o_umlaut       | 'ö'
  east           | '東'
  luck           | '𠮷'
}

pub fn text_of(letters: [Letter?]) -> Text {
  Text.from_chars(letters.filter_map(letter => letter?.char))
}

pub data DrawnEntry { letter: Letter, spelling: [Letter?; 5] }

pub fn any_table(drawn: [DrawnEntry]) -> List<KeyEntry> {
  drawn.map(entry => KeyEntry { letter: entry.letter.char, spelling: text_of(entry.spelling) })
}

// Leaves out each entry that would spoil the table.
pub fn good_table(drawn: [DrawnEntry]) -> List<KeyEntry> {
  var entries = List<KeyEntry>()
  for entry in any_table(drawn) {
    if first_bad_entry(entries + [entry]) is none { entries.push(entry) }
  }

  entries
}
