// Why the letters that the first and the last match have in common are the fill.

part of fills

// Just the names from `first` to `end` begin with `typed`, and there are some.
spec fn are_matches(names: [[u8]], typed: [u8], first: Int, end: Int) -> Bool {
  scan.is_street_list(names)
    and is_utf8(typed)
    and scan.is_range(names, typed, first, end)
    and first < end
}

// `other` begins with just those of the name's letters that fit in `shared` bytes.
spec fn has_in_common(name: [u8], other: [u8], shared: Int) -> Bool {
  opaque

  0 <= shared <= name.size and every count in 0..=name.size {
    if name.is_boundary(count) { agree(name, other, count) == (count <= shared) }
  }
}

proof fn a_match(names: [[u8]], typed: [u8], first: Int, end: Int, i: Int) {
  require are_matches(names, typed, first, end), first <= i < end
  claim is_utf8(names[i]), names[i].starts_with(typed), names[i].is_boundary(typed.size)
  claim if i > 0 { agree(names[i], names[i - 1], typed.size) == (i > first) }

  letters.text_ends_at_boundary(names[i], typed)
}

proof fn compared(name: [u8], other: [u8], shared: Int) {
  require 0 <= shared <= name.size, agree(name, other, shared)
  require shared == name.size or byte_at(name, shared) != byte_at(other, shared)
  claim has_in_common(name, other, shared)
}

// Sorted names that have parted never agree again.
proof fn one_further(names: [[u8]], first: Int, i: Int, count: Int) {
  require scan.is_street_list(names), 0 <= first < i < names.size
  claim agree(names[first], names[i], count)
    == (agree(names[first], names[i - 1], count) and agree(names[i - 1], names[i], count))

  if agree(names[first], names[i], count) {
    order.between(names[first], names[i - 1], names[i], count)
  }
}

proof fn next_in_columns(names: [[u8]], first: Int, i: Int, shared: Int) {
  require scan.is_street_list(names), 0 <= first < i < names.size, names[first].size <= 254
  require has_in_common(names[first], names[i - 1], shared)
  claim has_in_common(names[first], names[i], min(shared, shared_of(names, i)))

  (name, least) = (names[first], min(shared, shared_of(names, i)))
  prove every count in 0..=name.size {
    if name.is_boundary(count) { agree(name, names[i], count) == (count <= least) }
  } by {
    one_further(names, first, i, count)
  }
}

proof fn next_in_rows(names: [[u8]], first: Int, i: Int, shared: Int, stored: Int) {
  require scan.is_street_list(names), 0 <= first < i < names.size
  require has_in_common(names[first], names[i - 1], shared),
    share_letters(names[i - 1], names[i], stored)
  claim has_in_common(names[first], names[i], min(shared, stored))

  (name, least) = (names[first], min(shared, stored))
  prove every count in 0..=name.size {
    if name.is_boundary(count) { agree(name, names[i], count) == (count <= least) }
  } by {
    one_further(names, first, i, count)
    if name.is_boundary(count) and agree(name, names[i - 1], count) {
      letters.boundary_is_shared(name, names[i - 1], count)
      row_entries.shares(names[i - 1], names[i], stored, count)
    }
  }
}

// `size` is the last place between letters that isn't past `limit`.
spec fn is_last_boundary(text: [u8], limit: Int, size: Int) -> Bool {
  0 <= size <= limit <= text.size
    and text.is_boundary(size)
    and every at in size + 1..=limit { not text.is_boundary(at) }
}

proof fn is_the_fill(names: [[u8]], typed: [u8], first: Int, end: Int, shared: Int, fill: [u8]) {
  require are_matches(names, typed, first, end), has_in_common(names[first], names[end - 1], shared)
  require typed.size <= names[first].size,
    is_utf8(fill),
    names[first][typed.size..].starts_with(fill)
  require is_last_boundary(names[first][typed.size..], shared - typed.size, fill.size)
  claim scan.is_fill(names, typed, fill)

  (name, longer) = (names[first], typed + fill)
  prove name.starts_with(longer)
  ends_decide(names, typed, first, end, shared, longer)
  prove every letter: Char {
    not scan.keeps_every_match(names, typed, longer + "{letter}")
  } by {
    if name.starts_with(longer + "{letter}") {
      letters.text_ends_at_boundary(name, longer + "{letter}")
    }
  }
}

// The first match and the last decide whether all of them begin with some text.
proof fn ends_decide(names: [[u8]], typed: [u8], first: Int, end: Int, shared: Int, longer: [u8]) {
  require are_matches(names, typed, first, end), has_in_common(names[first], names[end - 1], shared)
  require is_utf8(longer)
  claim scan.keeps_every_match(names, typed, longer)
    == (names[first].starts_with(longer) and longer.size <= shared)

  (name, last) = (names[first], names[end - 1])
  if name.starts_with(longer) {
    order.is_text(names, first)
    letters.text_ends_at_boundary(name, longer)
    unfold has_in_common(name, last, shared)
    order.starts_with_agrees(last, longer)
    if longer.size <= shared {
      prove every i in first..end { names[i].starts_with(longer) } by {
        order.in_order(names, first, i)
      }
    }
  }
}
