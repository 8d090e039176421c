// Why each run that a search of the rows skips can be told by its restart points and its entries.

part of row_search

// Where the names that agree with the one at `first` in `depth` bytes end.
spec fn run_end(names: [[u8]], depth: Int, first: Int) -> Int {
  opaque

  require scan.is_street_list(names), 0 <= first < names.size
  claim is_run(names, depth, first, result)

  for end in first + 1..names.size {
    invariant agree(names[end - 1], names[first], depth)

    if not agree(names[end], names[first], depth) {
      order.run_from_its_ends(names, depth, first, end)
      return end
    }
  }

  order.run_from_its_ends(names, depth, first, names.size)
  names.size
}

pub spec fn Cursor.is_in(self, blocks: Blocks) -> Bool {
  @index >= blocks.name_count or @at == blocks.offset(@index)
}

// The name before the one at `index` doesn't have its letter at `depth`.
spec fn has_new_letter(names: [[u8]], depth: Int, index: Int) -> Bool {
  name = name_at(names, index)
  not agree(name, name_at(names, index - 1), letter_end(name, depth))
}

// The letters from the cursor on can be found by hopping.
spec fn can_hop(blocks: Blocks, cursor: Cursor, depth: Int, end: Int) -> Bool {
  has_letters(blocks.names, depth, cursor.index, end)
    and (cursor.index == end
      or (cursor.is_in(blocks) and has_new_letter(blocks.names, depth, cursor.index)))
}

proof fn hopped(blocks: Blocks, depth: Int, first: Int, next: Cursor, end: Int) {
  spec names = blocks.names

  require scan.is_street_list(names)
  require is_run(names, depth, first, end), 0 <= depth, names[first].is_boundary(depth)
  require is_run(names, letter_end(names[first], depth), first, next.index), next.is_in(blocks)

  claim can_hop(blocks, next, depth, end)
  claim letters_in(names, depth, first, end) == match letter_at(names[first], depth) {
    some(letter) => [letter] + letters_in(names, depth, next.index, end)
    none => letters_in(names, depth, next.index, end)
  }

  letters.hop_over(names, depth, first, next.index, end)
  if next.index < end {
    (name, last) = (names[next.index], names[next.index - 1])
    prove agree(last, names[first], letter_end(names[first], depth))
  }
}

// Within a block, a name is in its neighbor's run if it shares all of the run's whole letters.
proof fn goes_on(names: [[u8]], depth: Int, first: Int, end: Int, i: Int, shared: Int) {
  require scan.is_street_list(names),
    is_run(names, depth, first, end),
    names[first].is_boundary(depth)
  require first < i <= end, i < names.size, row_format.share_letters(names[i - 1], names[i], shared)
  claim (shared >= depth) == (i < end)

  letters.boundary_is_shared(names[first], names[i - 1], depth)
  row_entries.shares(names[i - 1], names[i], shared, depth)
}

// A name that has the letter at `depth` shares all of it, or none.
proof fn letter_goes_on(names: [[u8]], depth: Int, first: Int, end: Int, i: Int, shared: Int) {
  require scan.is_street_list(names),
    is_run(names, letter_end(name_at(names, first), depth), first, end)
  require letter_at(names[first], depth) is not none
  require first < i <= end, i < names.size, row_format.share_letters(names[i - 1], names[i], shared)
  claim (shared > depth) == (i < end)
}

// The entry is that of the name at `i`, which isn't a restart point.
spec fn follows(entry: Entry, names: [[u8]], i: Int) -> Bool {
  i % 16 != 0 and entry.is_of(names, i)
}

proof fn goes_on_alike(a: [u8], b: [u8], depth: Int, size: Int) {
  require 0 <= depth, 0 < size <= b.size - depth, agree(a, b, depth)
  claim depth <= a.size and a[depth..].starts_with(b[depth..][..size]) == agree(a, b, depth + size)
}

proof fn found_matches(names: [[u8]], typed: [u8], first: Int, end: Int) {
  require scan.is_street_list(names),
    is_utf8(typed),
    is_range(names, typed, first, end),
    first < end
  claim is_run(names, typed.size, first, end)
  claim if names[first].size > typed.size {
    has_letters(names, typed.size, first, end) and has_new_letter(names, typed.size, first)
  }

  order.range_is_run(names, typed, first, end)
  if names[first].size > typed.size { letters.text_ends_at_boundary(names[first], typed) }
}
