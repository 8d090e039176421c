import ./helpers { spelled_by }
import ./slow_keys { DrawnEntry, Letter, table_of }

test "the format, worked by hand" {
  expect write(table_of([('ß', "SS"), ('.', "")]))
    == concat([[0x2e, 0, 0, 0, 0], [u8(0); 16], [0xdf, 0, 0, 0, 2], "SS", [u8(0); 14]])
}

test "a table is refused at its first bad entry" {
  expect write(table_of([('a', "A"), ('b', "B"), ('a', "E")])) fails BadKeyEntry { index: 2 }
  expect write(table_of([('ä', "a"), ('a', "A")])) fails BadKeyEntry { index: 0 }
  expect write(table_of([('A', "A")])) fails BadKeyEntry { index: 0 }
  expect write(table_of([('x', "ABCDE")])) fails BadKeyEntry { index: 0 }
  expect write(table_of([('x', "𠮷𠮷𠮷𠮷")])) succeeds
}

test "just the tables with a bad entry are refused" (
  good: List<DrawnEntry>,
  more: List<DrawnEntry>,
) {
  entries = slow_keys.good_table(good) + slow_keys.any_table(more.first_items(2))
  match slow_keys.first_bad_entry(entries) {
    some(first) => {
      _ = write(entries) catch refusal {
        expect refusal.index == first
        return
      }

      panic("a bad table passed")
    }
    none => expect write(entries) succeeds
  }
}

fn spelled_with(entries: [KeyEntry], text: Str) -> Text {
  bytes = write(entries)
  spelled_by(open(bytes) else panic("it was just written"), text)
}

test "spaces are dropped at the start and joined elsewhere, once letters have been replaced" {
  entries = table_of([('-', " "), ('.', ""), ('&', " U  ")])
  expect spelled_with(entries, " .-A . -B--") == "A B "
  expect spelled_with(entries, "&A&&") == "U A U U "
  expect spelled_with(entries, each("", "...", " - ")) == ""
  expect spelled_with([], "\t a  b") == "\t a b"
  expect spelled_with(table_of([(' ', "_")]), " a  b") == "_a__b"
}

test "a spelling is whole up to 254 bytes, and stops after the letter that passes them" {
  entries = table_of([('x', "𠮷𠮷𠮷𠮷"), ('.', "")])
  longest = "A".repeat(254)
  expect spelled_with(entries, longest + "...") == longest
  expect spelled_with(entries, longest + "...BC") == longest + "B"
  expect spelled_with(entries, longest + "xx") == longest + "𠮷𠮷𠮷𠮷"
}

test "any text is spelled as the model says" (drawn: List<DrawnEntry>, letters: [Letter?; 15]) {
  (entries, text) = (slow_keys.good_table(drawn), slow_keys.text_of(letters))
  expect spelled_with(entries, text) == slow_keys.spelling_of(entries, text)
}
