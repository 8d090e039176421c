// The directory, which shortens the searches of the column layout. A beginning is *busy* if it's
// empty, or if more than `max_bucket_size` names have it. Nearly every driver types those, and they
// take the most hops, so their answers are worked out once and stored. The names that have a busy
// beginning and one more byte are a *bucket*, and any other search only has to bisect one of those.
//
//   4 bytes each  a *preview* of each restart point, which is the 4 bytes after its bucket's
//                 beginning, and then a few spare ones
//   8 bytes each  the cells
//   the rest      the answers
//
// Each busy beginning has a *base*, and its cell for a following byte is at the base plus that
// byte. Their cells are interleaved to fill the gaps, as in a double-array trie. A cell is:
//
//   1 byte   its label, which is that following byte
//   1 byte   how many names its bucket has, or 0 if it leads to a longer busy beginning
//   6 bytes  the bucket's first name in the last 4, or else 3 each for that beginning's answer and
//            base. An answer's offset is counted in fours
//
// An answer has 4 bytes each for the first name, the end, the size of its letters plus 1 for a
// whole name, and each letter. The empty beginning has the base 0, and the first answer.
//
// All of it follows from the columns, so it's checked by making it again. That makes every choice
// in `make` a part of the layout, down to where a cell goes: change one, and the lists that are
// already stored are refused.

part proofs/directory_cells, proofs/directory_drafts, proofs/directory_parts

import masks
import ./model/column_format { shared_of }
import ./model/directory_format {
  Busy, Draft, answer_of, busy_after, count_of, eights, first_of, follows, fours, is_directory,
  is_on,
}
import ./model/scan { is_range, leads_somewhere }
import ./proofs/beginnings
import ./proofs/column_entries
import ./proofs/letters { letters_in }
import ./proofs/order { byte_at, is_run, name_at }
import ./columns { Columns, NameSize, Position, block_size }
import ./hops

pub const bucket_bits = 3
const bucket_blocks = 1 << bucket_bits
pub const max_bucket_size = bucket_blocks * block_size
pub const preview_size = 4
pub const letter_size = 4
const cell_size = 8
const letters_at = 12

const unused_label: u8 = 255  // UTF-8 doesn't have this byte.

pub type Directory { previews: [u8], cells: [u8], answers: [u8], made: ProofOnly<Maker> }
  claim @previews == @made.previews, @cells == @made.cells, @answers == @made.answers
  claim @made.is_whole()

// The names that it was made for.
pub spec fn Directory.names(self) -> [[u8]] { @made.names }

pub data Answer { first: Position, end: Position, is_whole_name: Bool, letters: [u8] }

// All of the names that begin with the first `depth` bytes of what was typed.
pub data Bucket { first: Position, count: u8, depth: NameSize }

// `nowhere` has the index at which such a name would be inserted.
pub type Route = busy(Answer) | bucket(Bucket) | nowhere(Position)

type ThreeBytes = Int where 0 <= it < 1 << 24

type Cell { bits: u64 }

fn Cell.to_bucket(label: u8, count: u8, first: Position) -> Cell {
  claim result.label() == label, result.count() == count, result.first() == first
  claim result.bits == label + count * (1 << 8) + first * (1 << 32)

  Cell { bits: u64(label) | (u64(count) << 8) | (u64(first) << 32) }
}

fn Cell.to_busy(label: u8, answer: ThreeBytes, base: ThreeBytes) -> Cell {
  claim result.label() == label,
    result.count() == 0,
    result.answer() == answer,
    result.base() == base
  claim result.bits == label + answer * (1 << 16) + base * (1 << 40)

  Cell { bits: u64(label) | (u64(answer) << 16) | (u64(base) << 40) }
}

fn Cell.label(self) -> u8 { u8.wrap(@bits) }
fn Cell.is_busy_with(self, label: u8) -> Bool { u16.wrap(@bits) == label }
fn Cell.count(self) -> u8 { u8.wrap(@bits >> 8) }
fn Cell.first(self) -> Position { Int(@bits >> 32) }
fn Cell.answer(self) -> ThreeBytes { Int((@bits >> 16) & 0xff_ffff) }
fn Cell.base(self) -> ThreeBytes { Int(@bits >> 40) }

pub spec fn Answer.is_for(self, names: [[u8]], typed: [u8]) -> Bool {
  is_range(names, typed, @first, @end)
    and @is_whole_name == (@first < @end and names[@first].size == typed.size)
    and (not is_utf8(typed) or lists(@letters, letters_in(names, typed.size, @first, @end)))
}

pub spec fn Bucket.is_for(self, directory: Directory, typed: [u8]) -> Bool {
  0 < @depth <= typed.size
    and 0 < @count <= max_bucket_size
    and is_range(directory.names(), typed[..@depth], @first, @first + @count)
    and has_previews(directory.previews, directory.names(), @first, @first + @count, @depth)
}

pub spec fn Directory.preview(self, block: Int) -> Int { number_at(@previews, 4 * block) }

internal inline fn Directory.look_up(self, typed: [u8]) -> Route {
  from self
  proved require is_utf8(typed)

  claim match result {
    :busy(answer) => answer.is_for(@names(), typed)
    :bucket(bucket) => bucket.is_for(self, typed)
    :nowhere(index) => is_range(@names(), typed, index, index)
  }

  claim never panics

  proof beginnings.text_lacks_255(typed)
  var cell = Cell.to_busy(0, 0, 0)
  for at, byte in typed {
    invariant @made.is_busy_cell(cell, typed[..at])

    prove typed[..at] + [byte] == typed[..at + 1]
    proof child_is_right(@made, cell.base(), typed[..at], byte)
    parent = cell
    cell = @child(parent, byte)
    if not cell.is_busy_with(byte) {
      if cell.label() != byte {
        return :nowhere(@first_after(parent, byte, proof_only(typed), proof_only(at)))
      }

      first = cell.first()
      return :bucket(Bucket { first, count: cell.count(), depth: at + 1 })
    }
  }

  :busy(@answer(cell, proof_only(typed)))
}

// Returns the previews of the restart points that a bucket may have, from the one in `block` on.
internal inline fn Directory.previews_from(self, block: Size) -> [u8] {
  proved require block <= @names().size / block_size

  claim result.size == 32, every k in 0..8 { result.load_le32(4 * k) == @preview(block + k) }

  @previews[block * preview_size..(block + bucket_blocks) * preview_size]
}

// The four bytes from `depth` on, each plus 1, with 0 for those past the end. Previews that differ
// sort as their names do, and first differ in the same byte.
internal inline fn preview_of(name: [u8], depth: NameSize) -> u32 {
  proved require is_utf8(name), depth <= name.size

  claim result == beginnings.preview(name, depth)
  claim never panics

  proof beginnings.text_lacks_255(name)
  if name.size < preview_size {
    var preview: u32 = 0
    for at in depth..name.size { preview |= (u32(name[at]) + 1) << (24 - 8 * (at - depth)) }
    return preview
  }

  at = min(depth, name.size - preview_size)
  u32.wrap((u64(name.load_be32(at)) + 0x0101_0101) <<% (8 * (depth - at)))
}

inline fn Directory.child(self, busy: Cell, label: u8) -> Cell {
  proved require (busy.base() + 256) * cell_size <= @cells.size

  claim result == cell_at(@cells, busy.base() + label)

  at = busy.base() * cell_size
  Cell { bits: @cells[at..at + 256 * cell_size].load_le64(Int(label) * cell_size) }
}

inline fn Directory.answer(self, busy: Cell, text: ProofOnly<List<u8>>) -> Answer {
  proved require has_answer(@answers, 4 * busy.answer(), @names(), text)

  claim result.is_for(@names(), text)

  at = 4 * busy.answer()
  fields = @answers[at..at + letters_at]
  sizes = Int(fields.load_le32(8))
  Answer {
    first: fields.load_le32(0),
    end: fields.load_le32(4),
    is_whole_name: sizes % 2 == 1,
    letters: @answers[at + letters_at..at + letters_at + sizes.round_down(2)],
  }
}

// Returns the first name that sorts after a busy beginning and a byte that never follows it.
fn Directory.first_after(
  self,
  busy: Cell,
  byte: u8,
  typed: ProofOnly<List<u8>>,
  depth: ProofOnly<Size>,
) -> Position {
  spec text = typed[..depth]
  proved require depth < typed.size, typed[depth] == byte, byte != unused_label
  proved require @made.is_busy_cell(busy, text), not leads_somewhere(@names(), text + [byte])

  claim is_range(@names(), typed, result, result)
  claim never panics

  for label in Int(byte) + 1..Int(unused_label) {
    invariant every gap: u8 {
      if byte <= gap < label { not leads_somewhere(@names(), text + [gap]) }
    }

    proof child_is_right(@made, busy.base(), text, u8(label))
    cell = @child(busy, u8(label))
    if cell.label() == label {
      proof unfold @made.leads_to(cell, text + [u8(label)])
      first = if cell.is_busy_with(u8(label)) {
        @answer(cell, proof_only(text + [u8(label)])).first
      } else {
        cell.first()
      }

      proof beginnings.in_a_gap(@names(), text, typed, u8(label), first)
      return first
    }
  }

  all = @answer(busy, proof_only(text))
  proof beginnings.all_sort_before_255(@names(), text, all.first, all.end)
  proof beginnings.in_a_gap(@names(), text, typed, unused_label, all.end)
  all.end
}

// Returns none if the directory is too large for its offsets.
pub fn write(list: Columns) -> List<u8>? {
  claim if result is some(bytes) { is_directory(bytes, list.names) }

  made = try make(list)
  concat([made.previews, made.cells, made.answers])
}

// Returns none unless `stored` is just what `write` gives.
pub fn open(list: Columns, stored: [u8]) -> Directory? {
  from stored

  claim if result is some(directory) {
    directory.names() == list.names and identical(directory, view(stored, directory.outline()))
  }

  claim (result is not none) == is_directory(stored, list.names)

  made = try make(list)
  proof only_directory(made, stored)
  after_previews = try stored.strip_prefix(made.previews)
  answers = try after_previews.strip_prefix(made.cells)
  if answers != made.answers { return none }
  view(stored, Outline.of(made.previews, made.cells, answers, proof_only(made)))
}

// Where a directory's parts are. The stored bytes don't say, so only `open` can find that out.
pub type Outline {
  cells_at: Size,
  answers_at: Size,
  pub readonly size: Size,
  made: ProofOnly<Maker>,
}
  claim @cells_at == @made.previews.size, @answers_at == @cells_at + @made.cells.size
  claim @size == @answers_at + @made.answers.size, @made.is_whole()

pub spec fn Outline.names(self) -> [[u8]] { @made.names }

inline fn Outline.of(
  previews: [u8],
  cells: [u8],
  answers: [u8],
  made: ProofOnly<Maker>,
) -> Outline {
  proved require previews == made.previews, cells == made.cells, answers == made.answers
  proved require made.is_whole()

  answers_at = previews.size + cells.size
  Outline { cells_at: previews.size, answers_at, size: answers_at + answers.size, made }
}

pub fn Directory.outline(self) -> Outline { Outline.of(@previews, @cells, @answers, @made) }

// Views bytes that are known to be the outline's directory, with no check (owned.stet).
internal inline fn view(stored: [u8], outline: Outline) -> Directory {
  from stored
  proved require is_directory(stored, outline.names())

  claim result.names() == outline.names(), identical(result.outline(), outline)
  claim never panics

  proof only_directory(outline.made, stored)
  Directory {
    previews: stored[..outline.cells_at],
    cells: stored[outline.cells_at..outline.answers_at],
    answers: stored[outline.answers_at..],
    made: outline.made,
  }
}

type Maker {
  previews: List<u8>,
  cells: List<u8> = [],
  answers: List<u8> = [],
  is_taken: List<Bool> = [],
  is_base: List<Bool> = [],  // Two beginnings with one base would mistake each other's cells.
  names: ProofOnly<List<List<u8>>>,
  beginnings: ProofOnly<SpecMap<Int, List<u8>>> = proof_only(SpecMap()),  // What each base is for.
  labels: ProofOnly<SpecMap<Int, u8>> = proof_only(SpecMap()),  // What each cell was taken for.
}

// All of the names that begin with some `depth` bytes.
data Run { first: Position, end: Position, depth: NameSize }

// The names that have a busy beginning and then `label`.
data Branch { label: u8, names: Run }

// A busy beginning that's still to be added.
data Pending { branch: Branch, parent_base: ThreeBytes? }

simd fn make(list: Columns) -> Maker? {
  claim if result is some(made) { made.is_finished() and made.names == list.names }
  claim directory_format.draft_of(list.names)
    == if result is some(made) { made.draft() } else { none }
  claim never panics

  preview_count = list.name_count / block_size + bucket_blocks
  var maker = Maker {
    previews: List.filled(preview_count * preview_size, u8(0)),
    names: list.names,
  }

  root = Branch { label: 0, names: Run { first: 0, end: list.name_count, depth: 0 } }
  var pending: List<Pending> = [Pending { branch: root, parent_base: none }]
  var branches = List<Branch>()
  proof {
    beginnings.everything_begins_empty(list.names)
    beginnings.busy_by_count(list.names, [], 0, list.name_count)
    run_has_its_text(root.names, list.names, [])
    unfold maker.is_sound()
    unfold maker.draft()
    prove maker.draft().previews == range_list(0, preview_count).map(_ => 0)
    prove all_busy(pending, list.names) == [Busy { text: [], cell: none }]
  }

  while pending.pop() is some(busy) {
    decreases max((4 << 24) - maker.answers.size, 0)
    invariant maker.is_under_way(list.names)
    invariant if maker.is_taken.is_empty() {
      maker.answers.is_empty() and pending == [Pending { branch: root, parent_base: none }]
    } else {
      maker.has_root() and every other in pending { other.is_due(maker) }
    }

    invariant every at in 0..maker.is_taken.size { maker.is_set(at) or is_pending(pending, at) }
    invariant maker.draft().finished(list.names, all_busy(pending, list.names))
      == directory_format.draft_of(list.names)

    Branch { label, names } = busy.branch
    spec text = names.text(list.names)
    spec before = maker
    spec others = all_busy(pending, list.names)
    prove all_busy(pending + [busy], list.names) == others + [busy.busy(list.names)]
    proof unfold maker.draft().finished(list.names, others + [busy.busy(list.names)])
    start = first_letter(list, names)
    answer = try ThreeBytes.of(maker.answers.size / 4)
    maker.add_answer(list, names, start)
    proof stays_sound(before, maker)
    proof drafted_answer(before, maker, names, text)

    find_branches(list, names, start, edit branches)
    base = try ThreeBytes.of(maker.take_cells(branches, proof_only(text)))
    if busy.parent_base is some(parent) {
      proof unfold maker.leads_to(Cell.to_busy(label, answer, base), text)
      maker.set_cell(parent, Cell.to_busy(label, answer, base))
    }

    spec linked = maker.draft()
    for _left, branch in reverse branches {
      invariant maker.draft()
        == linked.with_buckets(list.names, text, base, label_from(branches, _left))
      invariant all_busy(pending, list.names)
        == others + busy_after(list.names, text, base, label_from(branches, _left))
      invariant maker.is_under_way(list.names), maker.has_root(), not maker.is_taken.is_empty()
      invariant maker.beginnings.get(base) == text
      invariant every other in branches { maker.labels.get(base + other.label) == other.label }
      invariant every other in pending { other.is_due(maker) }
      invariant every at in 0..maker.is_taken.size {
        maker.is_set(at)
          or is_pending(pending, at)
          or any k in 0.._left { base + branches[k].label == at }
      }

      proof {
        unfold branch.is_of(list.names, text)
        run_has_its_text(branch.names, list.names, text + [branch.label])
        counted(branch.names, list.names, text + [branch.label])
        between_branches(linked, branches, list.names, text, base, _left + 1)
        beginnings.busy_by_count(
          list.names,
          text + [branch.label],
          branch.names.first,
          branch.names.end,
        )
      }

      count = branch.names.end - branch.names.first
      if count > max_bucket_size {
        pending.push(Pending { branch, parent_base: base })
      } else {
        maker.add_bucket(list, base, branch, proof_only(text))
      }
    }

    proof between_branches(linked, branches, list.names, text, base, 0)
  }

  proof unfold maker.draft().finished(list.names, all_busy(pending, list.names))
  maker
}

inline fn Maker.add_bucket(
  edit self,
  list: Columns,
  base: ThreeBytes,
  branch: Branch,
  parent: ProofOnly<List<u8>>,
) {
  spec run = branch.names
  spec label = branch.label
  spec text = parent + [branch.label]
  proved require @is_under_way(list.names), @has_root(), @labels.get(base + label) == label
  proved require @beginnings.get(base) == parent
  proved require run.is_of(list.names, text), run.end - run.first <= max_bucket_size
  proved require beginnings.begins_bucket(list.names, text)

  claim @is_under_way(list.names), @has_root()
  claim @beginnings == old @beginnings, @labels == old @labels, @is_taken == old @is_taken
  claim @draft() == (old self).draft().with_bucket(list.names, parent, base, label)
  claim every at in 0..@is_taken.size {
    @is_set(at) == (at == base + label or (old self).is_set(at))
  }

  claim never panics

  @add_previews(list, branch.names)
  proof previews_were_added(old @previews, @previews, list.names, run, text)
  proof stays_sound(old self, self)
  proof drafted_bucket(old self, self, parent, base, branch)
  cell = Cell.to_bucket(branch.label, u8(branch.names.end - branch.names.first), branch.names.first)
  @set_cell(base, cell)
}

inline fn find_branches(
  list: Columns,
  names: Run,
  start: hops.Cursor,
  edit branches: List<Branch>,
) {
  spec text = names.text(list.names)
  proved require names.is_of(list.names, text), is_start(start, names, list.names, text)

  claim are_branches(branches, list.names, text), are_in_order(branches)
  claim never panics

  branches.clear()
  var first = start.index, label = u8(start.spelling)
  while first < names.end {
    invariant first == names.end
      or (label == byte_at(list.names[first], names.depth)
        and shared_of(list.names, first) <= names.depth)
    invariant every branch in branches { branch.is_of(list.names, text) }
    invariant are_in_order(branches),
      first == names.end or every branch in branches { branch.label < label }
    invariant every i in names.first..first {
      list.names[i].size == names.depth
        or any branch in branches { branch.label == byte_at(list.names[i], names.depth) }
    }

    end = hops.next_stop(list, first, names.depth)
    proof next_branch(list, names, text, first, end, label)
    branches.push(Branch { label, names: Run { first, end, depth: names.depth + 1 } })

    (first, label) = (end, list.lead(end))
  }
}

inline fn first_letter(list: Columns, names: Run) -> hops.Cursor {
  spec text = names.text(list.names)
  proved require names.is_of(list.names, text)

  claim is_start(result, names, list.names, text)
  claim never panics

  if list.name_count == 0 { return hops.ended_at(0) }

  proof first_of_run(list, names, text)
  placed = list.place(names.first)
  if placed.size == names.depth {
    cursor = hops.start_after(list, names.first, names.depth)
    proof started_after(cursor, list, names, text)
    return cursor
  }

  // Only the list's first name can have its lead at `depth`, and that's stored whole.
  cursor = hops.start(list, names.first, names.depth, list.bytes[placed.origin + names.depth])
  proof if is_utf8(text) {
    letters.text_ends_at_boundary(list.names[names.first], text)
    hops.ready_at_first(cursor, list, names.depth, names.end)
  }

  cursor
}

inline fn Maker.add_answer(edit self, list: Columns, names: Run, start: hops.Cursor) {
  spec text = names.text(list.names)
  proved require names.is_of(list.names, text), is_start(start, names, list.names, text)

  claim (old @answers).is_prefix_of(@answers), @answers.size > old @answers.size
  claim @answers.size % 4 == old @answers.size % 4
  claim has_answer(@answers, old @answers.size, list.names, text)
  claim ends_with_answer(@answers, old @answers.size, text)
  claim never panics

  spec offered = letters_in(list.names, names.depth, names.first, names.end)
  @answers.put_le32(u32(names.first))
  @answers.put_le32(u32(names.end))
  sizes_at = @answers.size
  @answers.put_le32(0)

  // Nobody can type part of a letter, so no letters are listed after one.
  is_inside_letter = start.spelling is 0x80..=0xbf
  proof if start.index < names.end { inside_letter(list, text, start.index) }
  proof if is_utf8(text) {
    letters.no_more_than_unicode(list.names, text, names.first, names.end)
  }

  var cursor = start, sizes = u32(start.index > names.first)
  while cursor.index < names.end and not is_inside_letter {
    decreases max(names.end - cursor.index, 0)
    invariant (old @answers).is_prefix_of(@answers), @answers.size == sizes_at + 4 + sizes / 4 * 4
    invariant number_at(@answers, sizes_at - 8) == names.first,
      number_at(@answers, sizes_at - 4) == names.end
    invariant sizes % 4 == Int(start.index > names.first)
    invariant if is_utf8(text) {
      cursor.is_ready(list.names, names.depth, names.end)
        and cursor.index <= names.end
        and sizes / 4 <= offered.size
        and cursor.letters(list.names, names.depth, names.end) == offered[sizes / 4..]
        and every k in 0..sizes / 4 { number_at(@answers, sizes_at + 4 + 4 * k) == Int(offered[k]) }
    } else {
      cursor == start and sizes < 4
    }

    spec before = @answers
    (letter, next) = hops.hop(list, cursor, names.depth, proof_only(names.end))
    @answers.put_le32(u32(Int(letter)))
    proof numbers_stay(before, @answers)
    prove next.index <= names.end by { unfold next.is_ready(list.names, names.depth, names.end) }
    cursor = next
    sizes += letter_size
  }

  spec listed = @answers
  @answers.store_le32(sizes_at, sizes)
  prove every at in 0..=listed.size - 4 {
    if at <= sizes_at - 4 or at >= sizes_at + 4 { number_at(@answers, at) == number_at(listed, at) }
  }

  proof unfold has_answer(@answers, old @answers.size, list.names, text)
}

inline fn Maker.add_previews(edit self, list: Columns, bucket: Run) {
  spec low = (bucket.first + 15) / 16
  spec high = (bucket.end + 15) / 16
  proved require bucket.end <= list.name_count, @previews.size >= 4 * (list.name_count / 16 + 1)
  proved require every i in bucket.first..bucket.end { list.names[i].size >= bucket.depth }

  claim @previews.size == old @previews.size,
    has_previews(@previews, list.names, bucket.first, bucket.end, bucket.depth)
  claim every block in 0..@previews.size / 4 {
    low <= block < high or number_at(@previews, 4 * block) == number_at(old @previews, 4 * block)
  }

  claim never panics

  for block in bucket.first.ceil_div(block_size)..bucket.end.ceil_div(block_size) {
    invariant @previews.size == old @previews.size
    invariant every other in 0..@previews.size / 4 {
      number_at(@previews, 4 * other)
        == if low <= other < block {
          beginnings.preview(name_at(list.names, 16 * other), bucket.depth)
        } else {
          number_at(old @previews, 4 * other)
        }
    }

    proof column_entries.entry(list.bytes, list.names, block * block_size)
    placed = list.place(block * block_size)
    name = list.bytes[placed.origin..placed.origin + placed.size]
    prove name == list.names[block * block_size]
    @previews.store_le32(block * preview_size, preview_of(name, bucket.depth))
  }
}

// Takes a cell for each branch, and returns their base. To stay quick, it only looks near the end.
inline fn Maker.take_cells(edit self, branches: [Branch], text: ProofOnly<List<u8>>) -> Size {
  spec draft = (old self).draft()
  proved require @has_true_flags(),
    @is_sound(),
    text.size <= 254,
    are_branches(branches, @names, text)

  claim @has_true_flags(),
    @is_sound(),
    @builds_on(old self),
    if (old self).has_root() { @has_root() }
  claim @beginnings.get(result) == text, if (old @is_taken).is_empty() { result == 0 }
  claim result == draft.first_fit(@names, text, draft.first_tried()),
    @draft() == draft.with_base(@names, text, result)
  claim every branch in branches { @labels.get(result + branch.label) == branch.label }
  claim every at in 0..@is_taken.size {
    @is_set(at)
      or (at < old @is_taken.size and not (old self).is_set(at))
      or any branch in branches { result + branch.label == at }
  }

  claim never panics

  end = @is_taken.size
  for window in max(end - 512, 0)..end + 32 by 32 {
    invariant every at: Int { cell_at(@cells, at) == cell_at(old @cells, at) }
    invariant @is_base.size
      == if window == draft.first_tried() { end } else { max(end, window + 256) }
    invariant every tried in draft.first_tried()..window { not draft.fits(@names, text, tried) }

    spec cells = @cells
    cell_count = window + 32 + 256
    @is_taken.grow_to(cell_count, false)
    @is_base.grow_to(cell_count, false)
    @cells.grow_to(cell_count * cell_size, unused_label)

    proof new_cells_are_unused(cells, @cells)
    prove @has_true_flags()

    var fitting = unset_among(@is_base, window)
    for _done, branch in branches {
      invariant every k in 0..32 {
        has_bit32(fitting, k)
          == (not @is_base[window + k]
            and every i in 0.._done { not @is_taken[window + branches[i].label + k] })
      }

      fitting &= unset_among(@is_taken, window + branch.label)
    }

    // The last window is past the end, where everything is free, so the panic is never reached.
    prove if window >= end { has_bit32(fitting, 0) } by {
      prove not @beginnings.has(window),
        every branch in branches { not @labels.has(window + branch.label) }
    }

    prove every tried in window..window + 32 {
      draft.fits(@names, text, tried) == has_bit32(fitting, tried - window)
    } by {
      fits_by_flags(old self, self, branches, text, tried)
    }

    if fitting != 0 {
      base = window + fitting.trailing_zeros()
      @is_base[base] = true
      @beginnings = proof_only(@beginnings.with_entry(base, text))
      for _done, branch in branches {
        invariant @has_true_flags(), every at, label in old @labels { @labels.get(at) == label }
        invariant every i in 0.._done { @labels.get(base + branches[i].label) == branches[i].label }

        @is_taken[base + branch.label] = true
        @labels = proof_only(@labels.with_entry(base + branch.label, branch.label))
      }

      prove @has_cells_for(base, text)
      proof stays_sound(old self, self)
      proof drafted_base(old self, self, branches, text, base)
      return base
    }
  }

  panic("all of the cells past the end are free")
}

inline fn unset_among(flags: [Bool], at: Size) -> u32 {
  proved require at + 32 <= flags.size

  claim every k in 0..32 { has_bit32(result, k) == not flags[at + k] }

  row = flags[at..at + 32]
  masks.bitmask_x32(k => not row[k])
}

fn Maker.set_cell(edit self, base: ThreeBytes, cell: Cell) {
  spec at = base + cell.label()
  proved require @is_sound(),
    @has_true_flags(),
    @is_right(at, cell),
    @labels.get(at) == cell.label()

  claim @is_sound(), @has_true_flags(), @draft() == (old self).draft().with_cell(at, cell.bits)
  claim every other in 0..@is_taken.size {
    @is_set(other) == (other == at or (old self).is_set(other))
  }

  claim never panics

  @cells.store_le64((base + cell.label()) * cell_size, cell.bits)
  prove every other in 0..@is_taken.size {
    cell_at(@cells, other) == if other == at { cell } else { cell_at(old @cells, other) }
  }

  proof if @beginnings.get(base) is some(text) {
    still_leads_to(old self, self, cell, text + [cell.label()])
  }
}
