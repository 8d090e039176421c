// The directory, which shortens the searches of the column layout. A beginning is *busy* if it's
// empty, or if more than `max_bucket_size` names have it. Nearly every driver types those, and they
// take the most hops, so their answers are worked out once and stored. The names that have a busy
// beginning and one more byte are a *bucket*, and any other search only has to bisect one of those.
//
//   4 bytes each  a key for each restart point, which is the 4 bytes after its bucket's beginning
//   8 bytes each  the cells
//   the rest      the answers
//
// Each busy beginning has a *base*, and its cell for a following byte is at the base plus that
// byte. Their cells are interleaved to fill the gaps, as in a double-array trie. A cell is:
//
//   1 byte   its label, which is that following byte
//   3 bytes  how many names the bucket has, or 0 if the longer beginning is busy too
//   4 bytes  the bucket's first name, or else the longer beginning's base
//
// The cell with the label 255 has the offset of the answer instead. An answer has 4 bytes each for
// the first name, the end, twice the count of letters plus 1 for a whole name, and each letter.
//
// All of it follows from the columns, so it's checked by making it again.

import masks
import ./columns { Columns, NameSize, Position, block_size }
import ./hops

pub const max_bucket_size = 128
pub const key_size = 4
pub const letter_size = 4
const cell_size = 8
const letters_at = 12

// UTF-8 has neither of these bytes.
const unused_label: u8 = 254
const answer_label: u8 = 255

pub type Directory { keys: [u8], cells: [u8], answers: [u8] }

pub data Answer { first: Position, end: Position, is_whole_name: Bool, letters: [u8] }

// The names from `first` up to `end` share `depth` bytes with what was typed. No others do.
pub data Bucket { first: Position, end: Position, depth: NameSize }

// `nowhere` has the index at which such a name would be inserted.
pub type Route = busy(Answer) | bucket(Bucket) | nowhere(Position)

data Cell { label: u8, count: u32 = 0, target: u32 }

pub inline fn Directory.look_up(self, typed: [u8]) -> Route {
  from self

  var base: u32 = 0
  for at, byte in typed {
    cell = @cell(base, byte)
    if cell.label != byte { return :nowhere(@first_after(base, byte)) }
    if cell.count > 0 {
      return :bucket(Bucket { first: cell.target, end: cell.target + cell.count, depth: at + 1 })
    }

    base = cell.target
  }

  :busy(@answer(base))
}

pub inline fn Directory.key(self, block: Position) -> u32 { @keys.load_le32(block * key_size) }

// The four bytes from `depth` on, each plus 1, with 0 for those past the end. Keys that differ sort
// as their names do, and first differ in the same byte.
pub inline fn key_of(name: [u8], depth: NameSize) -> u32 {
  if name.size < key_size {
    var key: u32 = 0
    for at in depth..name.size { key |= (u32(name[at]) + 1) << (24 - 8 * (at - depth)) }
    return key
  }

  at = min(depth, name.size - key_size)
  u32.wrap((u64(name.load_be32(at)) + 0x0101_0101) <<% (8 * (depth - at)))
}

inline fn Directory.cell(self, base: u32, label: u8) -> Cell {
  bits = @cells.load_le64((Int(base) + label) * cell_size)
  Cell { label: u8.wrap(bits), count: u32.wrap(bits) >> 8, target: u32(bits >> 32) }
}

inline fn Directory.answer(self, base: u32) -> Answer {
  at = Int(@cell(base, answer_label).target)
  fields = @answers[at..at + letters_at]
  counts = Int(fields.load_le32(8))
  Answer {
    first: fields.load_le32(0),
    end: fields.load_le32(4),
    is_whole_name: counts % 2 == 1,
    letters: @answers[at + letters_at..at + letters_at + counts / 2 * letter_size],
  }
}

// Returns the first name that sorts after a busy beginning and a byte that never follows it.
fn Directory.first_after(self, base: u32, byte: u8) -> Position {
  for label in Int(byte) + 1..Int(unused_label) {
    cell = @cell(base, u8(label))
    if cell.label == label {
      return if cell.count > 0 { cell.target } else { @answer(cell.target).first }
    }
  }

  @answer(base).end
}

// Returns none if the directory is too large for its offsets.
pub fn write(list: Columns) -> List<u8>? {
  made = try make(list)
  concat([made.keys, made.cells, made.answers])
}

// Returns none unless `stored` is just what `write` gives.
pub fn open(list: Columns, stored: [u8]) -> Directory? {
  from stored

  made = try make(list)
  after_keys = try stored.strip_prefix(made.keys)
  answers = try after_keys.strip_prefix(made.cells)
  if answers != made.answers { return none }
  Directory { keys: stored[..made.keys.size], cells: after_keys[..made.cells.size], answers }
}

// `labels` has each cell's label again, so that many can be tested at once.
type Maker { keys: List<u8>, cells: List<u8> = [], answers: List<u8> = [], labels: List<u8> = [] }

// A busy beginning that's still to be added, and the cell that's waiting for its base.
data Pending { names: Bucket, parent_cell: Size? }

simd fn make(list: Columns) -> Maker? {
  var maker = Maker { keys: List.filled(list.name_count.ceil_div(block_size) * key_size, u8(0)) }
  everything = Bucket { first: 0, end: list.name_count, depth: 0 }
  var pending: List<Pending> = [Pending { names: everything, parent_cell: none }]
  var cells = List<Cell>()
  while pending.pop() is some(busy) {
    cells.clear()
    cells.push(Cell { label: answer_label, target: try u32.of(maker.answers.size) })
    start = first_letter(list, busy.names)
    maker.add_answer(list, busy.names, start)

    var first = start.index, label = u8(start.spelling)
    while first < busy.names.end {
      end = hops.next_stop(list, first, busy.names.depth)
      cells.push(Cell { label, count: u32(end - first), target: u32(first) })
      (first, label) = (end, list.lead(end))
    }

    base = try u32.of(maker.find_room(cells))
    if busy.parent_cell is some(parent) { maker.cells.store_le32(parent * cell_size + 4, base) }
    for cell in cells {
      at = Int(base) + cell.label
      maker.set_cell(at, cell)
      if cell.label == answer_label { continue }
      names = Bucket {
        first: cell.target,
        end: cell.target + cell.count,
        depth: busy.names.depth + 1,
      }

      if cell.count > max_bucket_size {
        pending.push(Pending { names, parent_cell: at })
      } else {
        maker.add_keys(list, names)
      }
    }
  }

  maker
}

inline fn first_letter(list: Columns, names: Bucket) -> hops.Cursor {
  if list.name_count == 0 { return hops.ended_at(0) }

  placed = list.place(names.first)
  if placed.size == names.depth { return hops.start_after(list, names.first, names.depth) }

  // Only the list's first name can have its lead at `depth`, and that's stored whole.
  hops.start(list, names.first, names.depth, list.bytes[placed.origin + names.depth])
}

inline fn Maker.add_answer(edit self, list: Columns, names: Bucket, start: hops.Cursor) {
  @answers.put_le32(u32(names.first))
  @answers.put_le32(u32(names.end))
  counts_at = @answers.size
  @answers.put_le32(0)

  // Nobody can type part of a letter, so no letters are listed after one.
  is_inside_letter = start.spelling is 0x80..=0xbf
  var cursor = start, counts = u32(start.index > names.first)
  while cursor.index < names.end and not is_inside_letter {
    (letter, next) = hops.hop(list, cursor, names.depth)
    @answers.put_le32(u32(Int(letter)))
    cursor = next
    counts += 2
  }

  @answers.store_le32(counts_at, counts)
}

inline fn Maker.add_keys(edit self, list: Columns, bucket: Bucket) {
  for block in bucket.first.ceil_div(block_size)..bucket.end.ceil_div(block_size) {
    placed = list.place(block * block_size)
    name = list.bytes[placed.origin..placed.origin + placed.size]
    @keys.store_le32(block * key_size, key_of(name, bucket.depth))
  }
}

// Returns a base at which all of these cells are unused. To stay quick, it only looks near the end.
inline fn Maker.find_room(edit self, cells: [Cell]) -> Size {
  var window = max(@labels.size - 512, 0)
  loop {
    while @labels.size < window + 32 + 256 {
      @labels.push(unused_label)
      @cells.put_le64(unused_label)
    }

    var fitting = u32.max_value()
    for cell in cells {
      labels = @labels[window + cell.label..window + cell.label + 32]
      fitting &= masks.bitmask_x32(k => labels[k] == unused_label)
    }

    if fitting != 0 { return window + fitting.trailing_zeros() }
    window += 32
  }
}

inline fn Maker.set_cell(edit self, at: Size, cell: Cell) {
  count = if cell.count > max_bucket_size { 0 } else { u64(cell.count) }
  @labels[at] = cell.label
  @cells.store_le64(at * cell_size, u64(cell.label) | (count << 8) | (u64(cell.target) << 32))
}
