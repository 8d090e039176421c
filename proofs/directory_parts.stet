// What the answers, the branches and the previews of a directory say about its names.

part of directory

// The bytes are these letters, at four to each.
pub spec fn lists(bytes: [u8], letters: [Char]) -> Bool {
  bytes.size == 4 * letters.size
    and every k in 0..letters.size { number_at(bytes, 4 * k) == Int(letters[k]) }
}

pub spec fn number_at(bytes: [u8], at: Int) -> Int {
  if 0 <= at <= bytes.size - 4 { bytes.load_le32(at) } else { -1 }
}

proof fn numbers_stay(before: [u8], after: [u8]) {
  require before.is_prefix_of(after)
  claim every at in 0..=before.size - 4 { number_at(after, at) == number_at(before, at) }
}

// The answer that's stored at `at` is the one for `text`.
spec fn has_answer(answers: [u8], at: Int, names: [[u8]], text: [u8]) -> Bool {
  opaque

  (first, end, sizes) =
    (number_at(answers, at), number_at(answers, at + 4), number_at(answers, at + 8))
  offered = letters_in(names, text.size, first, end)
  is_range(names, text, first, end)
    and sizes >= 0
    and (sizes % 2 == 1) == (first < end and names[first].size == text.size)
    and at + 12 + sizes / 2 * 2 <= answers.size
    and (not is_utf8(text)
      or (sizes / 2 * 2 == 4 * offered.size
        and every k in 0..offered.size { number_at(answers, at + 12 + 4 * k) == Int(offered[k]) }))
}

// The beginning that a run's names share.
spec fn Run.text(self, names: [[u8]]) -> [u8] {
  opaque

  name = name_at(names, @first)
  name[..min(@depth, name.size)]
}

spec fn Run.is_of(self, names: [[u8]], text: [u8]) -> Bool {
  @depth == text.size and is_range(names, text, @first, @end) and (@first < @end or @depth == 0)
}

proof fn run_has_its_text(run: Run, names: [[u8]], text: [u8]) {
  require run.is_of(names, text)
  claim run.text(names) == text
}

// The cursor is at the first name that goes on after `text`.
spec fn is_start(cursor: hops.Cursor, run: Run, names: [[u8]], text: [u8]) -> Bool {
  run.first <= cursor.index <= run.end
    and cursor.spelling < 256
    and (every i in run.first..cursor.index { name_at(names, i).size == run.depth })
    and (cursor.index == run.end
      or (cursor.spelling == byte_at(name_at(names, cursor.index), run.depth)
        and shared_of(names, cursor.index) <= run.depth))
    and (not is_utf8(text)
      or (cursor.is_ready(names, run.depth, run.end)
        and cursor.letters(names, run.depth, run.end)
          == letters_in(names, run.depth, run.first, run.end)))
}

proof fn first_of_run(list: Columns, run: Run, text: [u8]) {
  spec (names, first) = (list.names, run.first)

  require run.is_of(names, text), names.size > 0

  claim is_run(names, run.depth, first, run.end), names[first].starts_with(text)
  claim is_utf8(names[first]), columns.has_place(names, first)
  claim 0 <= column_format.origin_of(names, first) <= list.bytes.size - 64 - names[first].size
  claim if names[first].size > run.depth {
    shared_of(names, first) <= run.depth
      and byte_at(list.bytes, column_format.origin_of(names, first) + run.depth)
        == names[first][run.depth]
  }

  order.range_is_run(names, text, first, run.end)
  column_entries.entry(list.bytes, names, first)
}

proof fn started_after(cursor: hops.Cursor, list: Columns, run: Run, text: [u8]) {
  spec names = list.names

  require run.is_of(names, text), is_run(names, run.depth, run.first, run.end)
  require names[run.first].size == run.depth, cursor.is_after(names, run.depth, run.first)

  claim is_start(cursor, run, names, text)

  hops.ready_after(cursor, list, run.depth, run.first, run.end)
}

proof fn inside_letter(list: Columns, text: [u8], i: Int) {
  require 0 <= i < list.name_count, list.names[i].starts_with(text)
  claim is_utf8(text) == list.names[i].is_boundary(text.size)

  if is_utf8(text) { letters.text_ends_at_boundary(list.names[i], text) }
}

spec fn Branch.is_of(self, names: [[u8]], text: [u8]) -> Bool {
  opaque

  @label != unused_label and @names.is_of(names, text + [@label])
}

// The branches are all those of the beginning `text`.
spec fn are_branches(branches: [Branch], names: [[u8]], text: [u8]) -> Bool {
  (every branch in branches { branch.is_of(names, text) }) and every label: u8 {
    if leads_somewhere(names, text + [label]) {
      any branch in branches { branch.label == label }
    }
  }
}

proof fn next_branch(
  list: Columns,
  run: Run,
  text: [u8],
  first: Position,
  end: Position,
  label: u8,
) {
  spec names = list.names

  require run.is_of(names, text), run.first <= first < run.end
  require label == byte_at(names[first], run.depth), shared_of(names, first) <= run.depth
  require is_run(names, run.depth + 1, first, end), shared_of(names, end) <= run.depth

  claim run.depth < 254, label != 255, is_range(names, text + [label], first, end), end <= run.end
  claim every i in first..end { byte_at(names[i], run.depth) == label }
  claim end == run.end
    or (shared_of(names, end) == run.depth and byte_at(names[end], run.depth) > label)

  column_entries.entry(list.bytes, names, first)
  beginnings.text_lacks_255(names[first])
  beginnings.one_byte_more(names[first], text, label)
  beginnings.range_of_run(names, text + [label], first, end)
  prove every i in first..end { byte_at(names[i], run.depth) == label and i < run.end }

  prove end - 1 < run.end
}

// The previews are right for the restart points from `first` to `end`.
pub spec fn has_previews(previews: [u8], names: [[u8]], first: Int, end: Int, depth: Int) -> Bool {
  every block in (first + 15) / 16..(end + 15) / 16 {
    number_at(previews, 4 * block) == beginnings.preview(name_at(names, 16 * block), depth)
  }
}
