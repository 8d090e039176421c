// How sorted names agree and differ, a byte at a time. The proofs of both layouts rest on these.

import ../model/scan { is_range, is_street_list }

// Past its end a name has -1, which sorts before every byte.
pub spec fn byte_at(bytes: [u8], at: Int) -> Int {
  if 0 <= at < bytes.size { bytes[at] } else { -1 }
}

// The name before the first is taken to be empty.
pub spec fn name_at(names: [[u8]], i: Int) -> [u8] {
  if 0 <= i < names.size { names[i] } else { [] }
}

// Equal names agree in any number of bytes.
pub spec fn agree(a: [u8], b: [u8], count: Int) -> Bool {
  every k in 0..count { byte_at(a, k) == byte_at(b, k) }
}

// How many bytes two names begin with in common.
pub spec fn common(a: [u8], b: [u8]) -> Int {
  opaque

  claim 0 <= result <= min(a.size, b.size), agree(a, b, result)
  claim (byte_at(a, result) == byte_at(b, result)) == (a == b)
  claim if a == b { result == a.size }

  for k in 0..min(a.size, b.size) {
    invariant agree(a, b, k)

    if a[k] != b[k] { return k }
  }

  min(a.size, b.size)
}

pub proof fn starts_with_agrees(name: [u8], typed: [u8]) {
  claim name.starts_with(typed) == agree(name, typed, typed.size)
  claim if name.starts_with(typed) { not name.less(typed) }
}

// The first byte in which two names differ decides their order.
pub proof fn decided_at(a: [u8], b: [u8], at: Int) {
  require at >= 0, agree(a, b, at)
  claim if byte_at(a, at) < byte_at(b, at) { a.less(b) and not b.less(a) }
  claim if byte_at(a, at) > byte_at(b, at) { b.less(a) and not a.less(b) }
}

pub proof fn agree_up_to_common(a: [u8], b: [u8], count: Int) {
  claim agree(a, b, count) == (count <= common(a, b) or a == b)
}

// A name that sorts between two others has all that they have in common.
pub proof fn between(low: [u8], name: [u8], high: [u8], count: Int) {
  require not name.less(low), not high.less(name), agree(low, high, count)
  claim agree(name, low, count)

  at = common(name, low)
  if at < count and name != low {
    decided_at(name, low, at)
    decided_at(name, high, at)
  }
}

pub proof fn is_text(names: [[u8]], i: Int) {
  require is_street_list(names)
  claim is_utf8(name_at(names, i))
}

pub proof fn in_order(names: [[u8]], i: Int, j: Int) {
  require is_street_list(names), 0 <= i <= j < names.size
  decreases j
  claim not names[j].less(names[i])

  if i < j { in_order(names, i, j - 1) }
}

// From `first` on, just the names before `end` agree with that one in `depth` bytes.
pub spec fn is_run(names: [[u8]], depth: Int, first: Int, end: Int) -> Bool {
  0 <= first < end <= names.size
    and every i in first..names.size { agree(names[i], names[first], depth) == (i < end) }
}

pub proof fn run_from_its_ends(names: [[u8]], depth: Int, first: Int, end: Int) {
  require is_street_list(names), 0 <= first < end <= names.size
  require agree(names[end - 1], names[first], depth)
  require end == names.size or not agree(names[end], names[first], depth)
  claim is_run(names, depth, first, end)

  prove every i in first..end { agree(names[i], names[first], depth) } by {
    between(names[first], names[i], names[end - 1], depth)
  }

  prove every i in end..names.size { not agree(names[i], names[first], depth) } by {
    between(names[first], names[end], names[i], depth)
  }
}

// The name at `index` is the first that doesn't sort before `typed`.
pub spec fn is_first(names: [[u8]], typed: [u8], index: Int) -> Bool {
  0 <= index <= names.size
    and (index == 0 or names[index - 1].less(typed))
    and (index == names.size or not names[index].less(typed))
}

pub proof fn range_is_run(names: [[u8]], typed: [u8], first: Int, end: Int) {
  require is_street_list(names), 0 <= first < names.size
  claim (is_range(names, typed, first, end) and first < end)
    == (is_first(names, typed, first)
      and names[first].starts_with(typed)
      and is_run(names, typed.size, first, end))

  if names[first].starts_with(typed) {
    prove every i in 0..names.size {
      names[i].starts_with(typed) == agree(names[i], names[first], typed.size)
    } by {
      starts_with_agrees(names[i], typed)
    }
  }
}
