// Why each step of making a directory is the one that model/directory_format.stet takes.

part of directory

spec fn Maker.draft(self) -> Draft {
  opaque

  claim result.cells.size == @cells.size / 8, result.answers.size == @answers.size / 4

  Draft {
    previews: fours(@previews),
    cells: eights(@cells),
    answers: fours(@answers),
    is_taken: @is_taken,
    is_base: @is_base,
  }
}

spec fn Pending.busy(self, names: [[u8]]) -> Busy {
  Busy {
    text: @branch.names.text(names),
    cell: if @parent_base is some(base) { base + @branch.label } else { none },
  }
}

spec fn all_busy(pending: [Pending], names: [[u8]]) -> List<Busy> {
  pending.map(item => item.busy(names))
}

proof fn counted(run: Run, names: [[u8]], text: [u8]) {
  require run.is_of(names, text)
  claim first_of(names, text) == run.first, count_of(names, text) == run.end - run.first
}

proof fn drafted_answer(before: Maker, after: Maker, run: Run, text: [u8]) {
  spec at = before.answers.size

  require identical(after, Maker { ..before, answers: after.answers }),
    run.is_of(before.names, text)
  require before.answers.is_prefix_of(after.answers), at % 4 == 0
  require has_answer(after.answers, at, before.names, text),
    ends_with_answer(after.answers, at, text)

  claim after.draft()
    == Draft { ..before.draft(), answers: before.draft().answers + answer_of(before.names, text) }

  names = before.names
  counted(run, names, text)
  same_range(
    names,
    text,
    run.first,
    run.end,
    number_at(after.answers, at),
    number_at(after.answers, at + 4),
  )
}

// The answer at `at` is the last, and has no letters if its beginning ends inside one.
spec fn ends_with_answer(answers: [u8], at: Int, text: [u8]) -> Bool {
  size = number_at(answers, at + 8) / 2 * 2
  answers.size == at + 12 + size and (size == 0 or is_utf8(text))
}

proof fn same_range(
  names: [[u8]],
  text: [u8],
  first: Int,
  end: Int,
  other_first: Int,
  other_end: Int,
) {
  require is_range(names, text, first, end), is_range(names, text, other_first, other_end)
  claim first == other_first, end == other_end
}

proof fn labels_follow(branches: [Branch], names: [[u8]], text: [u8]) {
  require are_branches(branches, names, text)
  claim every label in 0..256 {
    follows(names, text, label) == any branch in branches { branch.label == label }
  } by {
    if branches.first_where(branch => branch.label == label) is some(branch) {
      prove names[branch.names.first].starts_with(text + [branch.label])
    }
  }
}

proof fn fits_by_flags(before: Maker, now: Maker, branches: [Branch], text: [u8], base: Int) {
  require before.has_true_flags(), now.has_true_flags(), are_branches(branches, before.names, text)
  require now.labels == before.labels,
    now.beginnings == before.beginnings,
    0 <= base <= now.is_base.size - 256
  claim before.draft().fits(before.names, text, base)
    == (not now.is_base[base]
      and every branch in branches { not now.is_taken[base + branch.label] })

  labels_follow(branches, before.names, text)
}

proof fn is_first_fit(draft: Draft, names: [[u8]], text: [u8], tried: Int, base: Int) {
  require tried <= base <= draft.cells.size, draft.fits(names, text, base)
  require every other in tried..base { not draft.fits(names, text, other) }
  decreases base - tried
  claim draft.first_fit(names, text, tried) == base

  if tried < base { is_first_fit(draft, names, text, tried + 1, base) }
}

proof fn drafted_base(before: Maker, after: Maker, branches: [Branch], text: [u8], base: Int) {
  spec draft = before.draft()
  spec names = before.names

  require before.has_true_flags(), after.has_true_flags(), are_branches(branches, names, text)
  require after.previews == before.previews, after.answers == before.answers
  require every at: Int { cell_at(after.cells, at) == cell_at(before.cells, at) }
  require draft.first_tried() <= base <= after.is_base.size - 256, draft.fits(names, text, base)
  require every other in draft.first_tried()..base { not draft.fits(names, text, other) }
  require after.is_base.size
    == max(before.is_base.size, base - (base - draft.first_tried()) % 32 + 32 + 256)
  require every at in 0..after.is_base.size {
    after.beginnings.has(at) == (before.beginnings.has(at) or at == base)
      and after.labels.has(at)
        == (before.labels.has(at) or any branch in branches { base + branch.label == at })
  }

  claim base == draft.first_fit(names, text, draft.first_tried()),
    after.draft() == draft.with_base(names, text, base)

  prove draft.fits(names, text, draft.cells.size)

  is_first_fit(draft, names, text, draft.first_tried(), base)
  labels_follow(branches, names, text)
  drafted = draft.with_base(names, text, base)
  prove every at in 0..after.is_base.size {
    eights(after.cells)[at] == drafted.cells[at]
      and after.is_taken[at] == drafted.is_taken[at]
      and after.is_base[at] == drafted.is_base[at]
  }
}

proof fn drafted_bucket(before: Maker, after: Maker, text: [u8], base: Int, branch: Branch) {
  spec run = branch.names
  spec names = before.names

  require identical(after, Maker { ..before, previews: after.previews }),
    after.previews.size == before.previews.size
  require run.is_of(names, text + [branch.label]),
    has_previews(after.previews, names, run.first, run.end, run.depth)
  require every block in 0..after.previews.size / 4 {
    (run.first + 15) / 16 <= block < (run.end + 15) / 16
      or number_at(after.previews, 4 * block) == number_at(before.previews, 4 * block)
  }

  claim before.draft().with_bucket(names, text, base, branch.label) == after.draft().with_cell(
    base + branch.label,
    branch.label + (run.end - run.first) * (1 << 8) + run.first * (1 << 32),
  )

  counted(run, names, text + [branch.label])
}

// The least label from the branch at `k` on.
spec fn label_from(branches: [Branch], k: Int) -> Int {
  if 0 <= k < branches.size { branches[k].label } else { 256 }
}

proof fn skips_labels(draft: Draft, names: [[u8]], text: [u8], base: Int, low: Int, high: Int) {
  require 0 <= low <= high <= 256, every label in low..high { not follows(names, text, label) }
  decreases high - low
  claim draft.with_buckets(names, text, base, low) == draft.with_buckets(names, text, base, high)
  claim busy_after(names, text, base, low) == busy_after(names, text, base, high)

  if low < high { skips_labels(draft, names, text, base, low + 1, high) }
}

// No label lies between the branch before `k`, if there is one, and the branch at `k`.
proof fn between_branches(
  draft: Draft,
  branches: [Branch],
  names: [[u8]],
  text: [u8],
  base: Int,
  k: Int,
) {
  spec low = if k == 0 { 0 } else { label_from(branches, k - 1) + 1 }
  spec high = label_from(branches, k)

  require are_branches(branches, names, text), are_in_order(branches), 0 <= k <= branches.size

  claim draft.with_buckets(names, text, base, low) == draft.with_buckets(names, text, base, high)
  claim busy_after(names, text, base, low) == busy_after(names, text, base, high)
  claim k == 0 or follows(names, text, low - 1)

  labels_follow(branches, names, text)
  skips_labels(draft, names, text, base, low, high)
}

spec fn are_in_order(branches: [Branch]) -> Bool {
  every k in 0..branches.size {
    every j in 0..k { branches[j].label < branches[k].label }
  }
}

proof fn same_fours(a: [u8], b: [u8]) {
  require a.size == b.size, a.size % 4 == 0, fours(a) == fours(b)
  claim a == b

  prove every at in 0..a.size { a[at] == b[at] } by { prove fours(a)[at / 4] == fours(b)[at / 4] }
}

proof fn same_eights(a: [u8], b: [u8]) {
  require a.size == b.size, a.size % 8 == 0, eights(a) == eights(b)
  claim a == b

  prove every at in 0..a.size { a[at] == b[at] } by { prove eights(a)[at / 8] == eights(b)[at / 8] }
}

// It has made all of the directory that goes with its names.
spec fn Maker.is_whole(self) -> Bool {
  @is_finished() and scan.is_street_list(@names) and directory_format.draft_of(@names) == @draft()
}

pub proof fn has_outline_size(stored: [u8], outline: Outline) {
  require is_directory(stored, outline.names())
  claim stored.size == outline.size
}

proof fn only_directory(made: Maker, bytes: [u8]) {
  require made.is_finished(), directory_format.draft_of(made.names) == made.draft()
  claim is_directory(bytes, made.names) == (bytes == made.previews + made.cells + made.answers)

  (cells_at, answers_at) = (made.previews.size, made.previews.size + made.cells.size)
  if is_directory(bytes, made.names) {
    same_fours(bytes[..cells_at], made.previews)
    same_eights(bytes[cells_at..answers_at], made.cells)
    same_fours(bytes[answers_at..], made.answers)
  }
}
