// Stores one list that nearly fills the directory's offsets, and one that overflows them and so has
// to go in rows. Both have to open and give the right answers.

import streets { Guide }

// With this many copies of each street, every beginning is busy and takes an answer of its own.
const copies = 129
const name_size = 254
const digits = 5

fn street(number: Size) -> Text { number.zero_pad(digits).pad_end(name_size, 'X') }

fn try_list(street_count: Size, magic: Str) {
  stored = streets.encode(List.filled_by(street_count * copies, index => street(index / copies)))
  if not stored.starts_with(magic) { panic("the list is in the wrong layout") }

  guide = Guide.open(stored)
  if guide.search("").count() != street_count * copies { panic("a blank screen misses some names") }
  for number in 0..street_count {
    (name, first, end) = (street(number), number * copies, (number + 1) * copies)
    if guide.names_in(end - 1, end).list() != [name] { panic("a name is listed wrongly") }

    for size in [digits, name_size - 1, name_size] {
      matches = guide.search(name[..size])
      if (matches.first, matches.end, matches.is_whole_name) != (first, end, size == name_size) {
        panic("a search finds the wrong names")
      }

      if matches.letters().list() != name[size..].first_chars(1).char_list() {
        panic("a search offers the wrong letters")
      }

      if matches.fill() != name[size..] { panic("a search has the wrong fill") }
    }
  }
}

fn main() {
  try_list(16_700, "SLC2")
  try_list(16_800, "SLG1")
}
