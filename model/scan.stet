// What a scan of the plain list gives. The package's promises are stated in these words, which know
// nothing of how a list is stored.

pub spec fn are_text(names: [[u8]]) -> Bool {
  every i in 0..names.size { is_utf8(names[i]) }
}

// The names are text, and are in order.
pub spec fn is_street_list(names: [[u8]]) -> Bool {
  opaque

  (every i in 0..names.size { is_utf8(names[i]) })
    and every i in 1..names.size { not names[i].less(names[i - 1]) }
}

// Just the names before `first` sort before `typed`, and just those from there to `end` begin with
// it.
pub spec fn is_range(names: [[u8]], typed: [u8], first: Int, end: Int) -> Bool {
  0 <= first <= end <= names.size and every i in 0..names.size {
    names[i].less(typed) == (i < first) and names[i].starts_with(typed) == (first <= i < end)
  }
}

// The letters are in order with none twice, and are just those that lead on to some name.
pub spec fn are_next_letters(names: [[u8]], typed: [u8], letters: [Char]) -> Bool {
  (every i in 1..letters.size { letters[i - 1] < letters[i] }) and every letter: Char {
    letters.has(letter) == leads_somewhere(names, typed + "{letter}")
  }
}

pub spec fn leads_somewhere(names: [[u8]], typed: [u8]) -> Bool {
  any i in 0..names.size { names[i].starts_with(typed) }
}

// Every name that begins with `typed` begins with `longer` too.
pub spec fn keeps_every_match(names: [[u8]], typed: [u8], longer: [u8]) -> Bool {
  every i in 0..names.size {
    if names[i].starts_with(typed) { names[i].starts_with(longer) }
  }
}

// The fill is whole letters that rule out no name, and any further letter would rule one out.
pub spec fn is_fill(names: [[u8]], typed: [u8], fill: [u8]) -> Bool {
  opaque

  if not leads_somewhere(names, typed) { return fill.size == 0 }
  is_utf8(fill) and keeps_every_match(names, typed, typed + fill) and every letter: Char {
    not keeps_every_match(names, typed, typed + fill + "{letter}")
  }
}
