// How sorted names agree and differ, a byte at a time. The proofs of both layouts rest on these.

import /model/scan { is_range, is_street_list }

// Past its end a name has -1, which sorts before every byte.
pub spec fn byte_at(bytes: [u8], at: Int) -> Int {
  if 0 <= at < bytes.size { bytes[at] } else { -1 }
}

// The name before the first is taken to be empty.
pub spec fn name_at(names: [[u8]], i: Int) -> [u8] {
  if 0 <= i < names.size { names[i] } else { [] }
}

// Equal names agree in any number of bytes.
pub spec fn agree(a: [u8], b: [u8], count: Int) -> Bool {
  every k in 0..count { byte_at(a, k) == byte_at(b, k) }
}

// How many bytes two names begin with in common.
pub spec fn common(a: [u8], b: [u8]) -> Int {
  opaque

  claim 0 <= result <= min(a.size, b.size), agree(a, b, result)
  claim (byte_at(a, result) == byte_at(b, result)) == (a == b)
  claim if a == b { result == a.size }

  for k in 0..min(a.size, b.size) {
    invariant agree(a, b, k)

    if a[k] != b[k] { return k }
  }

  min(a.size, b.size)
}

pub proof fn starts_with_agrees(name: [u8], typed: [u8]) {
  claim name.starts_with(typed) == agree(name, typed, typed.size)
  claim if name.starts_with(typed) { not name.less(typed) }

  prove if agree(name, typed, typed.size) { typed.size <= name.size } by {
    prove typed.size == 0 or byte_at(name, typed.size - 1) >= 0
  }

  if name.starts_with(typed) { less_past(name, typed, typed.size) }
}

// The first byte in which two names differ decides their order.
pub proof fn decided_at(a: [u8], b: [u8], at: Int) {
  require at >= 0, agree(a, b, at)
  claim if byte_at(a, at) < byte_at(b, at) { a.less(b) and not b.less(a) }
  claim if byte_at(a, at) > byte_at(b, at) { b.less(a) and not a.less(b) }

  if byte_at(a, at) != byte_at(b, at) {
    prove at == 0 or byte_at(a, at - 1) == byte_at(b, at - 1)
    prove every k in 0..at { a[k] == b[k] } by { prove byte_at(a, k) == byte_at(b, k) }
    less_past(a, b, at)
    less_past(b, a, at)
  }
}

pub proof fn decided_where_they_part(a: [u8], b: [u8]) {
  claim a.less(b) == (byte_at(a, common(a, b)) < byte_at(b, common(a, b)))

  decided_at(a, b, common(a, b))
}

pub proof fn agree_up_to_common(a: [u8], b: [u8], count: Int) {
  claim agree(a, b, count) == (count <= common(a, b) or a == b)
}

// A name that sorts between two others has all that they have in common.
pub proof fn between(low: [u8], name: [u8], high: [u8], count: Int) {
  require not name.less(low), not high.less(name), agree(low, high, count)
  claim agree(name, low, count)

  at = common(name, low)
  if at < count and name != low {
    decided_at(name, low, at)
    decided_at(name, high, at)
  }
}

pub proof fn is_text(names: [[u8]], i: Int) {
  require is_street_list(names)
  claim is_utf8(name_at(names, i))

  unfold is_street_list(names)
}

pub proof fn in_order(names: [[u8]], i: Int, j: Int) {
  require is_street_list(names), 0 <= i <= j < names.size
  decreases j
  claim not names[j].less(names[i])

  if i < j {
    in_order(names, i, j - 1)
    prove not names[j].less(names[j - 1]) by { unfold is_street_list(names) }
    less_order(names[j], names[j - 1], names[i])
  }
}

// From `first` on, just the names before `end` agree with that one in `depth` bytes.
pub spec fn is_run(names: [[u8]], depth: Int, first: Int, end: Int) -> Bool {
  0 <= first < end <= names.size
    and every i in first..names.size { agree(names[i], names[first], depth) == (i < end) }
}

pub proof fn run_from_its_ends(names: [[u8]], depth: Int, first: Int, end: Int) {
  require is_street_list(names), 0 <= first < end <= names.size
  require agree(names[end - 1], names[first], depth)
  require end == names.size or not agree(names[end], names[first], depth)
  claim is_run(names, depth, first, end)

  prove every i in first..end { agree(names[i], names[first], depth) } by {
    in_order(names, first, i)
    in_order(names, i, end - 1)
    between(names[first], names[i], names[end - 1], depth)
  }

  prove every i in end..names.size { not agree(names[i], names[first], depth) } by {
    in_order(names, first, end)
    in_order(names, end, i)
    between(names[first], names[end], names[i], depth)
  }
}

// The name at `index` is the first that doesn't sort before `typed`.
pub spec fn is_first(names: [[u8]], typed: [u8], index: Int) -> Bool {
  0 <= index <= names.size
    and (index == 0 or names[index - 1].less(typed))
    and (index == names.size or not names[index].less(typed))
}

proof fn first_splits(names: [[u8]], typed: [u8], first: Int) {
  require is_street_list(names), is_first(names, typed, first)
  claim every i in 0..names.size { names[i].less(typed) == (i < first) }

  prove every i in 0..first { names[i].less(typed) } by {
    in_order(names, i, first - 1)
    less_order(names[first - 1], names[i], typed)
  }

  prove every i in first..names.size { not names[i].less(typed) } by {
    in_order(names, first, i)
    less_order(names[i], names[first], typed)
  }
}

pub proof fn range_is_empty(names: [[u8]], typed: [u8], first: Int) {
  require is_street_list(names), is_first(names, typed, first)
  require first == names.size or not names[first].starts_with(typed)
  claim is_range(names, typed, first, first)

  first_splits(names, typed, first)
  prove every i in 0..names.size { not names[i].starts_with(typed) } by {
    starts_with_agrees(names[i], typed)
    in_order(names, first, i)
    between(typed, names[first], names[i], typed.size)
    starts_with_agrees(names[first], typed)
  }
}

pub proof fn range_is_run(names: [[u8]], typed: [u8], first: Int, end: Int) {
  require is_street_list(names), 0 <= first < names.size
  claim (is_range(names, typed, first, end) and first < end)
    == (is_first(names, typed, first)
      and names[first].starts_with(typed)
      and is_run(names, typed.size, first, end))

  if names[first].starts_with(typed) {
    starts_with_agrees(names[first], typed)
    prove every i in 0..names.size {
      names[i].starts_with(typed) == agree(names[i], names[first], typed.size)
    } by {
      starts_with_agrees(names[i], typed)
    }

    prove every i in 0..names.size {
      not (names[i].starts_with(typed) and names[i].less(typed))
    } by {
      starts_with_agrees(names[i], typed)
    }

    if is_first(names, typed, first) { first_splits(names, typed, first) }
  }
}

// If what was typed is a name, it's the first that matches.
pub proof fn whole_name_is_first(names: [[u8]], typed: [u8], first: Int, end: Int) {
  require is_street_list(names), is_range(names, typed, first, end)
  claim names.has(typed) == (first < end and names[first].size == typed.size)

  prove every i in 0..names.size {
    if names[i] == typed { first < end and names[first] == typed }
  } by {
    prove names[i].starts_with(typed)
    in_order(names, first, i)
    less_order(names[first], typed, typed)
  }

  prove if first < end and names[first].size == typed.size { names[first] == typed }
}
