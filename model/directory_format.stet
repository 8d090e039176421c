// The directory that goes with some names. directory.stet describes the layout. A stored directory
// has to be just this one, so every choice is made again here, slowly and from the plain list. A
// change to the code's choices then can't be proved.

import ../proofs/beginnings { preview }
import ../proofs/letters { letters_in }
import ../proofs/order { name_at }
import ./scan { leads_somewhere }

// The previews, the cells and the answers so far, as numbers, and which cells and bases are in use.
pub spec data Draft {
  previews: List<Int>,
  cells: List<Int> = [],
  answers: List<Int> = [],
  is_taken: List<Bool> = [],
  is_base: List<Bool> = [],
}

// A busy beginning that's still to be added, and the cell that will lead to it.
pub spec data Busy { text: List<u8>, cell: Int? }

pub spec fn first_of(names: [[u8]], text: [u8]) -> Int { names.count(name => name.less(text)) }

pub spec fn count_of(names: [[u8]], text: [u8]) -> Int {
  names.count(name => name.starts_with(text))
}

pub spec fn answer_of(names: [[u8]], text: [u8]) -> List<Int> {
  opaque

  claim result.size >= 3

  first = first_of(names, text)
  end = first + count_of(names, text)
  is_whole_name = first < end and name_at(names, first).size == text.size
  offered: List<Char> = if is_utf8(text) { letters_in(names, text.size, first, end) } else { [] }
  [first, end, 4 * offered.size + Int(is_whole_name)] + offered.map(letter => Int(letter))
}

pub spec fn is_on(flags: [Bool], at: Int) -> Bool { 0 <= at < flags.size and flags[at] }

pub spec fn follows(names: [[u8]], text: [u8], label: Int) -> Bool {
  0 <= label < 256 and leads_somewhere(names, text + [u8(label)])
}

pub spec fn Draft.fits(self, names: [[u8]], text: [u8], base: Int) -> Bool {
  opaque

  not is_on(@is_base, base) and every label in 0..256 {
    not (follows(names, text, label) and is_on(@is_taken, base + label))
  }
}

pub spec fn Draft.first_fit(self, names: [[u8]], text: [u8], base: Int) -> Int {
  decreases @cells.size - base

  if base >= @cells.size or @fits(names, text, base) {
    base
  } else {
    @first_fit(names, text, base + 1)
  }
}

// Bases are tried from here on, 32 at a time, and each 32 get room for all of their cells.
pub spec fn Draft.first_tried(self) -> Int { max(@cells.size - 512, 0) }

pub spec fn Draft.with_base(self, names: [[u8]], text: [u8], base: Int) -> Draft {
  opaque

  claim result.answers == @answers

  size = max(@cells.size, base - (base - @first_tried()) % 32 + 32 + 256)
  Draft {
    ..self,
    cells: range_list(0, size).map(at => if at < @cells.size { @cells[at] } else { (1 << 64) - 1 }),
    is_taken: range_list(0, size)
      .map(at => is_on(@is_taken, at) or follows(names, text, at - base)),
    is_base: range_list(0, size).map(at => is_on(@is_base, at) or at == base),
  }
}

pub spec fn Draft.with_cell(self, at: Int, cell: Int) -> Draft {
  if 0 <= at < @cells.size { Draft { ..self, cells: @cells.with_item_at(at, cell) } } else { self }
}

pub spec fn Draft.with_bucket(self, names: [[u8]], text: [u8], base: Int, label: u8) -> Draft {
  opaque

  claim result.answers == @answers

  (first, count) = (first_of(names, text + [label]), count_of(names, text + [label]))
  previews = range_list(0, @previews.size).map(block => if first <= 16 * block < first + count {
    preview(name_at(names, 16 * block), text.size + 1)
  } else {
    @previews[block]
  })

  Draft { ..self, previews }.with_cell(base + label, label + count * (1 << 8) + first * (1 << 32))
}

// Adds the buckets whose labels are at least `low`.
pub spec fn Draft.with_buckets(self, names: [[u8]], text: [u8], base: Int, low: Int) -> Draft {
  decreases 256 - low
  claim result.answers == @answers

  if not 0 <= low < 256 { return self }
  higher = @with_buckets(names, text, base, low + 1)
  is_bucket = follows(names, text, low) and count_of(names, text + [u8(low)]) <= 128
  if is_bucket { higher.with_bucket(names, text, base, u8(low)) } else { higher }
}

// The busy beginnings whose labels are at least `low`, with the highest first.
pub spec fn busy_after(names: [[u8]], text: [u8], base: Int, low: Int) -> List<Busy> {
  decreases 256 - low

  if not 0 <= low < 256 { return [] }
  higher = busy_after(names, text, base, low + 1)
  is_busy = follows(names, text, low) and count_of(names, text + [u8(low)]) > 128
  if is_busy { higher + [Busy { text: text + [u8(low)], cell: base + low }] } else { higher }
}

pub spec fn Draft.with_link(self, busy: Busy, answer: Int, base: Int) -> Draft {
  cell = busy.cell else return self
  @with_cell(cell, (busy.text.last() else 0) + answer * (1 << 16) + base * (1 << 40))
}

// Adds the last beginning that's pending, and then the rest. It's none if an offset is too large.
pub spec fn Draft.finished(self, names: [[u8]], pending: [Busy]) -> Draft? {
  opaque

  decreases max((1 << 24) - @answers.size, 0)

  busy = pending.last() else return self
  answer = @answers.size
  answered = Draft { ..self, answers: @answers + answer_of(names, busy.text) }
  base = answered.first_fit(names, busy.text, answered.first_tried())
  if answer >= 1 << 24 or base >= 1 << 24 { return none }

  answered.with_base(names, busy.text, base)
    .with_link(busy, answer, base)
    .with_buckets(names, busy.text, base, 0)
    .finished(names, pending[..pending.size - 1] + busy_after(names, busy.text, base, 0))
}

pub spec fn draft_of(names: [[u8]]) -> Draft? {
  blank = Draft { previews: range_list(0, names.size / 16 + 8).map(_ => 0) }
  blank.finished(names, [Busy { text: [], cell: none }])
}

// The little-endian numbers that some bytes have, at four or at eight to each.
pub spec fn fours(bytes: [u8]) -> List<Int> {
  range_list(0, bytes.size / 4).map(k => Int(bytes.load_le32(4 * k)))
}

pub spec fn eights(bytes: [u8]) -> List<Int> {
  range_list(0, bytes.size / 8).map(k => Int(bytes.load_le64(8 * k)))
}

pub spec fn is_directory(bytes: [u8], names: [[u8]]) -> Bool {
  opaque

  draft = draft_of(names) else return false
  cells_at = 4 * draft.previews.size
  answers_at = cells_at + 8 * draft.cells.size
  bytes.size == answers_at + 4 * draft.answers.size
    and fours(bytes[..cells_at]) == draft.previews
    and eights(bytes[cells_at..answers_at]) == draft.cells
    and fours(bytes[answers_at..]) == draft.answers
}
