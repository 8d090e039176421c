// Compares a guide with a slow scan of its names. The scan shares nothing with the code, or with
// model/.

import ./helpers { in_each_layout }
import ./slow_keys { spelling_of }
import ./streets { Guide, KeyEntry, Matches }

// Compares the package's answer with a scan of the plain list.
pub fn expect_same_as_scan(guide: Guide, names: [Text], typed: Str) {
  expect_matches_as_scan(guide.search(typed), names, typed)
}

fn expect_matches_as_scan(matches: Matches, names: [Text], typed: Str) {
  matching = names.filter(name => name.starts_with(typed))
  expect matches.first == names.count(name => name < typed)
  expect matches.count() == matching.size
  expect names[matches.first..matches.end] == matching
  expect matches.is_whole_name == names.any(name => name == typed)

  letters = Set.of(matching.filter_map(name => name[typed.size..].chars.first()))
  expect matches.letters().list() == letters.keys().sorted()
  expect matches.fill() == slow_fill(matching, typed)
}

// Presses keys for as long as the driver has just one thing to do. Stopping at a whole name is one.
fn slow_fill(matching: [Text], typed: Str) -> Text {
  var fill = ""
  loop {
    choices = Set.of(matching.map(name => name[typed.size + fill.size..].chars.first()))
    [some(letter)] = choices.keys() else return fill
    fill.push_char(letter)
  }
}

// Stores the names, and types every beginning of each one, alone and with each of the keys after
// it.
pub fn expect_all_typing_same_as_scan(names: [Text], keys: Str) {
  var beginnings = Set.of<Text>([""])
  for name in names {
    for count in 1..=name.char_count() { beginnings.add(name.first_chars(count)) }
  }

  for stored in in_each_layout(names) {
    guide = Guide.open(stored)
    for typed in beginnings {
      expect_same_as_scan(guide, names, typed)
      for key in keys.chars { expect_same_as_scan(guide, names, "{typed}{key}") }
    }
  }
}

// Compares a keyed list with the slow model, for the beginnings of its names and for `others`.
pub fn expect_keyed_as_model(stored: [u8], table: [KeyEntry], names: [Text], others: [Text]) {
  wanted = List.filled_by(names.size, i => (spelling_of(table, names[i]), names[i], i)).sorted()
  spellings = wanted.map(row => row.0)
  guide = Guide.open(stored)
  expect guide.names().list() == wanted.map(row => row.1)

  var tried = Set.of(others)
  for at, (spelling, name, index) in wanted {
    expect guide.callers_index(at) == index and guide.names_in(at, at + 1).list() == [name]
    for count in 0..=6 {
      tried.extend([name.first_chars(count), spelling.first_chars(count)])
    }
  }

  for typed in tried {
    expect_matches_as_scan(guide.search(typed), spellings, spelling_of(table, typed))
  }
}
