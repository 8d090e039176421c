import unicode
import ./helpers { listing_of, spelled_by }
import ./proved { Screen, screen_of }
import ./streets { BadKeyEntry, Guide, encode_keyed, latin_table }

// These are the letters that do more than lose an accent, as README.md lists them.
table unusual(letter: Char) -> Str? {
  'Æ' or 'æ'               => "AE"
  'Œ' or 'œ'               => "OE"
  'Ĳ' or 'ĳ'               => "IJ"
  'Þ' or 'þ'               => "TH"
  'ß' or 'ẞ'               => "SS"
  'Ð' or 'ð' or 'Đ' or 'đ' => "D"
  'Ħ' or 'ħ'               => "H"
  'ı'                      => "I"
  'ĸ'                      => "K"
  'Ŀ' or 'ŀ' or 'Ł' or 'ł' => "L"
  'ŉ' or 'Ŋ' or 'ŋ'        => "N"
  'Ø' or 'ø'               => "O"
  'ſ'                      => "S"
  'Ŧ' or 'ŧ'               => "T"
  else                     => none
}

fn wanted_for(letter: Char) -> Text? {
  if ".,'’‘ʻʼ`´·\"“”„«»)".contains("{letter}") or Int(letter) is 0x300..=0x36f { return "" }
  if letter is '-' | '(' | '/' or Int(letter) is 0x2010..=0x2014 | 0xa0 | 0x202f { return " " }
  if basic_letter(letter) is some(spelling) { return spelling }
  if Int(letter) is not 0x180..=0x24f | 0x1e00..=0x1eff { return none }

  var spelling = ""
  for piece in unicode.nfd("{letter}").chars {
    if Int(piece) is not 0x300..=0x36f { spelling.add(basic_letter(piece) else "{piece}") }
  }

  if is_capitals(spelling) { spelling } else { none }
}

fn is_capitals(text: Str) -> Bool { not text.is_empty() and text.chars.all(c => c is 'A'..='Z') }

fn basic_letter(letter: Char) -> Text? {
  if unusual(letter) is some(spelling) { return spelling }
  if Int(letter) is not 0x61..=0x7a | 0xc0..=0x17f | 0x218..=0x21b { return none }
  if not unicode.is_letter(letter) { return none }
  unicode.nfd("{letter}").first_chars(1).upper_ascii()
}

test "the Latin table has just the entries that Unicode's decompositions and README.md give" {
  var wanted = List<KeyEntry>()
  for code in 0..0x3000 {
    letter = Char.of(u32(code)) else panic("it's below the surrogates")
    if wanted_for(letter) is some(spelling) { wanted.push(KeyEntry { letter, spelling }) }
  }

  expect entries().sorted_by(entry => entry.letter) == wanted
}

test "the Latin table passes, and spells only with capitals and the space" {
  expect keys.write(entries()) succeeds
  expect entries().all(entry => entry.spelling.chars.all(c => c is 'A'..='Z' | ' '))
}

// This knows nothing of which letters the table is meant to have.
test "in all of Unicode, composing a letter's accents neither changes nor loses its keys" {
  set_time_limit(120s)
  stored = keys.write(entries())
  table = keys.open(stored) else panic("it was just written")
  with_entries = Set.of(entries().map(entry => entry.letter))
  for code in 0..=0x10ffff {
    letter = Char.of(u32(code)) else continue

    // The A keeps a space from being dropped, and gives a lone accent something to join.
    separate = spelled_by(table, unicode.nfd("A{letter}"))
    if with_entries.has(letter) { expect spelled_by(table, "A{letter}") == separate }
    if with_entries.has(letter) or is_capitals(separate) {
      expect spelled_by(table, unicode.nfc("A{letter}")) == separate
    }
  }
}

test "the Latin table drops marks and accents, and leaves other letters as they are" {
  cases: List<(Text, Text)> = [
    ("Paral·lel", "PARALLEL"),
    ("Kalaniʻanaʻole", "KALANIANAOLE"),
    ("Via «Roma»", "VIA ROMA"),
    ("Dock 1/2", "DOCK 1 2"),
    ("(Old) Mill", "OLD MILL"),
    ("ǿ", "O"),
    ("\u{1e9b}", "S"),
    ("ễưǣ", "EUAE"),
    ("\u{18f}&", "\u{18f}&"),
  ]

  // The only name in a list is filled in whole.
  for (name, spelling) in cases {
    stored = encode_keyed(latin_table(), [name])
    expect screen_of(Guide.open(stored), "").fill == spelling
  }

  expect latin_table().size == 690
}

const typeset_names: List<Text> = ["Bonn\u{2013}Beuel", "Rue\u{a0}Haute", "GROẞE GASSE"]

test "a dash, a no-break space and a capital ẞ are typed on plain keys" {
  stored = encode_keyed(latin_table(), typeset_names)
  guide = Guide.open(stored)
  expect screen_of(guide, "BONN") == Screen { first: 0, end: 1, letters: [' '], fill: " BEUEL" }
  expect screen_of(guide, "GROS") == Screen { first: 1, end: 2, letters: ['S'], fill: "SE GASSE" }
  expect screen_of(guide, "RUE") == Screen { first: 2, end: 3, letters: [' '], fill: " HAUTE" }
}

test "a dash, a no-break space and a capital ẞ are filled in with plain keys" {
  stored = encode_keyed(latin_table(), typeset_names)
  guide = Guide.open(stored)
  expect screen_of(guide, "B").fill == "ONN BEUEL"
  expect screen_of(guide, "R").fill == "UE HAUTE"
  expect screen_of(guide, "G").fill == "ROSSE GASSE"
}

test "a turned comma and brackets need no keys of their own" {
  names: List<Text> = ["O‘Connell Street", "Oak Road", "Elm Road (North)", "Elm Road East"]
  stored = encode_keyed(latin_table(), names)
  guide = Guide.open(stored)
  expect listing_of(stored).1 == [3, 2, 1, 0]
  expect screen_of(guide, "O") == Screen { first: 2, end: 4, letters: ['A', 'C'] }
  expect screen_of(guide, "OC")
    == Screen { first: 3, end: 4, letters: ['O'], fill: "ONNELL STREET" }
  expect screen_of(guide, "ELM ROAD ") == Screen { first: 0, end: 2, letters: ['E', 'N'] }
  expect screen_of(guide, "ELM ROAD NORTH") == Screen { first: 1, end: 2, is_whole_name: true }
}

test "a Vietnamese name is typed on plain keys, whether its accents are composed or separate" {
  names: List<Text> = ["Nguyễn Huệ", unicode.nfd("Nguyễn Huệ"), "Trần Hưng Đạo"]
  stored = encode_keyed(latin_table(), names)
  expect screen_of(Guide.open(stored), "NGUY")
    == Screen { first: 0, end: 2, letters: ['E'], fill: "EN HUE" }
  expect screen_of(Guide.open(stored), "T").fill == "RAN HUNG DAO"
}

test "a letter that the table lacks can be given an entry" {
  table = latin_table() + [KeyEntry { letter: '&', spelling: "AND" }]
  stored = encode_keyed(table, ["Rose & Crown Yard", "Rose and Crown Yard", "Rose Lane"])
  guide = Guide.open(stored)
  expect listing_of(stored).1 == [0, 1, 2]
  expect screen_of(guide, "") == Screen { first: 0, end: 3, letters: ['R'], fill: "ROSE " }
  expect screen_of(guide, "rose ") == Screen { first: 0, end: 3, letters: ['A', 'L'] }
  expect screen_of(guide, "rose &")
    == Screen { first: 0, end: 2, letters: [' '], fill: " CROWN YARD" }
}

test "a further entry is refused if the table has its letter, or one that it spells with" {
  entry = each(KeyEntry { letter: '(', spelling: "" }, KeyEntry { letter: '&', spelling: "/" })
  expect encode_keyed(latin_table() + [entry], ["Elm"]) fails BadKeyEntry { index: 690 }
}

test "Cyrillic spells itself, so its capitals and small letters are different keys" {
  stored = encode_keyed(latin_table(), ["улица Мира", "Улица Мира", "Mira"])
  guide = Guide.open(stored)
  expect listing_of(stored).1 == [2, 1, 0]
  expect screen_of(guide, "") == Screen { first: 0, end: 3, letters: ['M', '\u{423}', '\u{443}'] }
  expect screen_of(guide, "у") == Screen { first: 2, end: 3, letters: ['л'], fill: "лица Мира" }
}
