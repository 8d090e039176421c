// The letters that a run of sorted names offers, and why they're the ones that a scan finds.

import ../model/scan { are_next_letters, is_range, is_street_list, leads_somewhere }
import ./order { agree, byte_at, common, is_run, name_at }

pub spec fn letter_at(name: [u8], at: Int) -> Char? {
  opaque

  claim (result is not none) == (0 <= at < name.size and utf8_whole(name, at))
  claim if result is some(letter) { Int(letter) == utf8_point(name, at) }

  if 0 <= at < name.size and utf8_whole(name, at) { Char(u32(utf8_point(name, at))) } else { none }
}

// Where the letter that begins at `at` ends.
pub spec fn letter_end(name: [u8], at: Int) -> Int {
  if 0 <= at < name.size { at + utf8_width(name[at]) } else { at + 1 }
}

// The letters at `depth` in the names from `first` to `end`, without repeats.
pub spec fn letters_in(names: [[u8]], depth: Int, first: Int, end: Int) -> List<Char> {
  decreases end - first

  if first >= end { return [] }
  later = letters_in(names, depth, first + 1, end)
  letter = letter_at(name_at(names, first), depth) else return later
  if first + 1 < end and letter_at(name_at(names, first + 1), depth) == letter {
    later
  } else {
    [letter] + later
  }
}

pub proof fn has_letter_at(name: [u8], at: Int) {
  require is_utf8(name), 0 <= at < name.size, name.is_boundary(at)
  claim utf8_whole(name, at), name.is_boundary(letter_end(name, at))
}

// Text that's shared ends between letters in both names.
pub proof fn boundary_is_shared(a: [u8], b: [u8], at: Int) {
  require is_utf8(a), is_utf8(b), 0 <= at, a.is_boundary(at), agree(a, b, at)
  claim b.is_boundary(at)

  text_ends_at_boundary(b, a[..at])
}

pub proof fn text_ends_at_boundary(name: [u8], typed: [u8]) {
  require is_utf8(name), is_utf8(typed), name.starts_with(typed)
  claim name.is_boundary(typed.size)

  utf8_match(name, typed, 0)
}

pub proof fn decodes(bytes: [u8]) {
  require bytes.size <= Size.max_items()
  claim if bytes.decode_char(0) is some((letter, _)) { letter_at(bytes, 0) == letter }

  prove if bytes.decode_char(0) is some((letter, _)) { Int(letter) == utf8_point(bytes, 0) }
}

// A letter can be read from a copy of its bytes.
pub proof fn same_bytes(name: [u8], at: Int, spelling: [u8]) {
  require letter_at(name, at) is not none
  require every k in at..letter_end(name, at) { byte_at(spelling, k - at) == byte_at(name, k) }
  claim letter_at(spelling, 0) == letter_at(name, at), spelling[0] == name[at]
}

// UTF-8 sorts the same way by bytes as by letters.
proof fn letters_rise(a: [u8], b: [u8], at: Int) {
  require 0 <= at < min(a.size, b.size), utf8_whole(a, at), utf8_whole(b, at)
  require agree(a, b, at), not b.less(a)
  claim utf8_point(a, at) <= utf8_point(b, at)
}

// Names that end at `depth` offer nothing.
pub proof fn past_whole_names(names: [[u8]], depth: Int, first: Int, next: Int, end: Int) {
  require 0 <= first <= next <= end <= names.size
  require every i in first..next { names[i].size <= depth }
  decreases next - first

  claim letters_in(names, depth, first, end) == letters_in(names, depth, next, end)

  if first < next { past_whole_names(names, depth, first + 1, next, end) }
}

proof fn past_repeats(names: [[u8]], depth: Int, first: Int, next: Int, end: Int, letter: Char) {
  require 0 <= first < next <= end <= names.size
  require every i in first..next { letter_at(names[i], depth) == letter }
  require next == end or letter_at(names[next], depth) != letter
  decreases next - first
  claim letters_in(names, depth, first, end) == [letter] + letters_in(names, depth, next, end)

  if first + 1 < next { past_repeats(names, depth, first + 1, next, end, letter) }
}

// A run that shares more bytes lies within one that shares fewer, and the rest of that is a run
// too.
pub proof fn run_within(names: [[u8]], depth: Int, deeper: Int, first: Int, next: Int, end: Int) {
  require is_run(names, depth, first, end), is_run(names, deeper, first, next), depth <= deeper
  claim next <= end
  claim if next < end {
    is_run(names, depth, next, end) and agree(names[next], names[first], depth)
  }
}

// The names from `first` to `end` are a run, and unless there are none, the first has a letter
// after the `depth` bytes that they share.
pub spec fn has_letters(names: [[u8]], depth: Int, first: Int, end: Int) -> Bool {
  first == end or (is_run(names, depth, first, end) and letter_at(names[first], depth) is not none)
}

// A hop passes the names that have the first one's letter, or else the copies of a whole name.
pub proof fn hop_over(names: [[u8]], depth: Int, first: Int, next: Int, end: Int) {
  require is_street_list(names), is_run(names, depth, first, end)
  require 0 <= depth, names[first].is_boundary(depth)
  require is_run(names, letter_end(names[first], depth), first, next)
  claim next <= end, has_letters(names, depth, next, end)
  claim letters_in(names, depth, first, end) == match letter_at(names[first], depth) {
    some(letter) => [letter] + letters_in(names, depth, next, end)
    none => letters_in(names, depth, next, end)
  }

  name = names[first]
  order.is_text(names, first)
  if next < end {
    boundary_is_shared(name, names[next], depth)
    has_letter_at(names[next], depth)
  }

  if letter_at(name, depth) is some(letter) {
    past_repeats(names, depth, first, next, end, letter)
  } else {
    prove every i in first..next { names[i].size <= depth } by {
      prove byte_at(names[i], depth) == byte_at(name, depth)
    }

    past_whole_names(names, depth, first, next, end)
  }
}

proof fn lists_each_letter(names: [[u8]], depth: Int, first: Int, end: Int, letter: Char) {
  require 0 <= first <= end <= names.size
  decreases end - first
  claim letters_in(names, depth, first, end).has(letter)
    == any i in first..end { letter_at(names[i], depth) == letter }

  if first < end { lists_each_letter(names, depth, first + 1, end, letter) }
}

proof fn lists_in_order(names: [[u8]], typed: [u8], first: Int, end: Int) {
  spec letters = letters_in(names, typed.size, first, end)

  require is_street_list(names), is_utf8(typed), 0 <= first <= end <= names.size
  require every i in first..end { names[i].starts_with(typed) }
  decreases end - first

  claim every i in 1..letters.size { letters[i - 1] < letters[i] }
  claim if first < end and letter_at(names[first], typed.size) is some(letter) {
    letters.size > 0 and letters[0] == letter
  }

  if first < end { lists_in_order(names, typed, first + 1, end) }
  if first + 1 < end and letter_at(names[first], typed.size) is not none {
    (name, next) = (names[first], names[first + 1])
    text_ends_at_boundary(next, typed)
    letters_rise(name, next, typed.size)
  }
}

proof fn rising_past(letters: [Char], i: Int) {
  require 0 <= i < letters.size, every k in 1..letters.size { letters[k - 1] < letters[k] }
  decreases i
  claim Int(letters[i]) >= i

  if i > 0 { rising_past(letters, i - 1) }
}

pub proof fn no_more_than_unicode(names: [[u8]], typed: [u8], first: Int, end: Int) {
  spec letters = letters_in(names, typed.size, first, end)

  require is_street_list(names), is_utf8(typed), is_range(names, typed, first, end)

  claim letters.size <= 0x11_0000

  lists_in_order(names, typed, first, end)
  if letters.size > 0 { rising_past(letters, letters.size - 1) }
}

pub proof fn same_as_scan(names: [[u8]], typed: [u8], first: Int, end: Int) {
  spec letters = letters_in(names, typed.size, first, end)

  require is_street_list(names), is_utf8(typed), is_range(names, typed, first, end)

  claim are_next_letters(names, typed, letters)

  lists_in_order(names, typed, first, end)
  prove every letter: Char {
    letters.has(letter) == leads_somewhere(names, typed + "{letter}")
  } by {
    lists_each_letter(names, typed.size, first, end, letter)
  }
}
