// What follows from the meaning of a fill, however it was found.

import ../model/scan {
  are_next_letters, is_fill, is_range, is_street_list, keeps_every_match, leads_somewhere,
}
import ./letters { letter_at }
import ./order

spec fn first_letter(text: [u8]) -> Char {
  opaque

  require is_utf8(text), text.size > 0
  claim text.starts_with("{result}")

  letters.has_letter_at(text, 0)
  letter_at(text, 0) else ' '
}

pub proof fn same_range(
  names: [[u8]],
  typed: [u8],
  fill: [u8],
  first: Int,
  end: Int,
  new_first: Int,
  new_end: Int,
) {
  require keeps_every_match(names, typed, typed + fill), first < end
  require is_range(names, typed, first, end), is_range(names, typed + fill, new_first, new_end)
  claim new_first == first, new_end == end
}

pub proof fn nothing_after(names: [[u8]], typed: [u8], fill: [u8], next: [u8]) {
  require leads_somewhere(names, typed),
    is_fill(names, typed, fill),
    is_fill(names, typed + fill, next)
  claim next.size == 0

  unfold is_fill(names, typed, fill)
  unfold is_fill(names, typed + fill, next)
  if next.size > 0 {
    letter = first_letter(next)
    prove keeps_every_match(names, typed, typed + fill + "{letter}")
  }
}

pub proof fn as_the_keys(names: [[u8]], typed: [u8], fill: [u8], lit: [Char]) {
  require is_street_list(names),
    is_utf8(typed),
    is_fill(names, typed, fill),
    are_next_letters(names, typed, lit)
  claim (fill.size > 0) == (lit.size == 1 and not names.has(typed))
  claim if fill.size > 0 { fill.starts_with("{lit[0]}") }

  unfold is_fill(names, typed, fill)
  if fill.size > 0 {
    letter = first_letter(fill)
    prove keeps_every_match(names, typed, typed + "{letter}")
    prove lit.has(letter)
    prove every other: Char {
      if leads_somewhere(names, typed + "{other}") { other == letter }
    }

    prove lit.has(lit[0]), if lit.size > 1 { lit.has(lit[1]) }
  } else if lit.size == 1 and not names.has(typed) {
    prove lit.has(lit[0]), leads_somewhere(names, typed)
    prove every i in 0..names.size {
      if names[i].starts_with(typed) { names[i].starts_with(typed + "{lit[0]}") }
    } by {
      order.is_text(names, i)
      letters.text_ends_at_boundary(names[i], typed)
      letter = first_letter(names[i][typed.size..])
      prove names[i].starts_with(typed + "{letter}")
      prove lit.has(letter)
    }

    prove keeps_every_match(names, typed, typed + fill + "{lit[0]}")
  }
}
