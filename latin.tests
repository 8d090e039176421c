import unicode
import ./helpers { spelled_by }

// These are the letters that do more than lose an accent, as README.md lists them.
table unusual(letter: Char) -> Str? {
  'Æ' or 'æ'               => "AE"
  'Œ' or 'œ'               => "OE"
  'Ĳ' or 'ĳ'               => "IJ"
  'Þ' or 'þ'               => "TH"
  'ß' or 'ẞ'               => "SS"
  'Ð' or 'ð' or 'Đ' or 'đ' => "D"
  'Ħ' or 'ħ'               => "H"
  'ı'                      => "I"
  'ĸ'                      => "K"
  'Ŀ' or 'ŀ' or 'Ł' or 'ł' => "L"
  'ŉ' or 'Ŋ' or 'ŋ'        => "N"
  'Ø' or 'ø'               => "O"
  'ſ'                      => "S"
  'Ŧ' or 'ŧ'               => "T"
  else                     => none
}

fn wanted_for(letter: Char) -> Text? {
  if ".,'’‘ʻʼ`´·\"“”„«»)".contains("{letter}") or Int(letter) is 0x300..=0x36f { return "" }
  if letter is '-' | '(' | '/' or Int(letter) is 0x2010..=0x2014 | 0xa0 | 0x202f { return " " }
  if basic_letter(letter) is some(spelling) { return spelling }
  if Int(letter) is not 0x180..=0x24f | 0x1e00..=0x1eff { return none }

  var spelling = ""
  for piece in unicode.nfd("{letter}").chars {
    if Int(piece) is not 0x300..=0x36f { spelling.add(basic_letter(piece) else "{piece}") }
  }

  if is_capitals(spelling) { spelling } else { none }
}

fn is_capitals(text: Str) -> Bool { not text.is_empty() and text.chars.all(c => c is 'A'..='Z') }

fn basic_letter(letter: Char) -> Text? {
  if unusual(letter) is some(spelling) { return spelling }
  if Int(letter) is not 0x61..=0x7a | 0xc0..=0x17f | 0x218..=0x21b { return none }
  if not unicode.is_letter(letter) { return none }
  unicode.nfd("{letter}").first_chars(1).upper_ascii()
}

test "the Latin table has just the entries that Unicode's decompositions and README.md give" {
  var wanted = List<KeyEntry>()
  for code in 0..0x3000 {
    letter = Char.of(u32(code)) else panic("it's below the surrogates")
    if wanted_for(letter) is some(spelling) { wanted.push(KeyEntry { letter, spelling }) }
  }

  expect entries().sorted_by(entry => entry.letter) == wanted
}

test "the Latin table passes, and spells only with capitals and the space" {
  expect keys.write(entries()) succeeds
  expect entries().all(entry => entry.spelling.chars.all(c => c is 'A'..='Z' | ' '))
}

// This knows nothing of which letters the table is meant to have.
test "in all of Unicode, composing a letter's accents neither changes nor loses its keys" {
  set_time_limit(120s)
  stored = keys.write(entries())
  table = keys.open(stored) else panic("it was just written")
  with_entries = Set.of(entries().map(entry => entry.letter))
  for code in 0..=0x10ffff {
    letter = Char.of(u32(code)) else continue

    // The A keeps a space from being dropped, and gives a lone accent something to join.
    separate = spelled_by(table, unicode.nfd("A{letter}"))
    if with_entries.has(letter) { expect spelled_by(table, "A{letter}") == separate }
    if with_entries.has(letter) or is_capitals(separate) {
      expect spelled_by(table, unicode.nfc("A{letter}")) == separate
    }
  }
}
