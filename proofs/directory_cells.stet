// Why the cells of a directory lead each beginning to its own answer or bucket.

part of directory

// Past the end, every cell is unused.
spec fn cell_at(cells: [u8], at: Int) -> Cell {
  Cell {
    bits: if 0 <= at and 8 * at + 8 <= cells.size {
      cells.load_le64(8 * at)
    } else {
      u64.max_value()
    },
  }
}

proof fn new_cells_are_unused(before: [u8], after: [u8]) {
  require before.is_prefix_of(after), before.size % 8 == 0
  require every at in before.size..after.size { after[at] == unused_label }
  claim every at: Int { cell_at(after, at) == cell_at(before, at) }
}

spec fn Maker.is_busy_cell(self, cell: Cell, text: [u8]) -> Bool {
  @beginnings.get(cell.base()) == text and has_answer(@answers, 4 * cell.answer(), @names, text)
}

// The cell is right for the beginning `text`.
spec fn Maker.leads_to(self, cell: Cell, text: [u8]) -> Bool {
  opaque

  if cell.count() == 0 {
    @is_busy_cell(cell, text)
  } else {
    (first, end) = (cell.first(), cell.first() + cell.count())
    cell.count() <= max_bucket_size
      and text.size <= 254
      and is_range(@names, text, first, end)
      and beginnings.begins_bucket(@names, text)
      and has_previews(@previews, @names, first, end, text.size)
  }
}

// A cell's label says which base it belongs to.
spec fn Maker.is_right(self, at: Int, cell: Cell) -> Bool {
  @beginnings.get(at - cell.label()) is some(text) and @leads_to(cell, text + [cell.label()])
}

// A cell has been taken for each byte that can follow `text`.
spec fn Maker.has_cells_for(self, base: Int, text: [u8]) -> Bool {
  every label: u8 {
    if leads_somewhere(@names, text + [label]) { @labels.get(base + label) == label }
  }
}

spec fn Maker.has_true_flags(self) -> Bool {
  @is_base.size == @is_taken.size
    and @cells.size == 8 * @is_taken.size
    and (every at: Int {
      @labels.has(at) == (0 <= at < @is_taken.size and @is_taken[at])
    })
    and every base: Int {
      @beginnings.has(base) == (0 <= base < @is_base.size and @is_base[base])
        and (not @beginnings.has(base) or base + 256 <= @is_base.size)
    }
}

// All that has been written so far is right.
spec fn Maker.is_sound(self) -> Bool {
  opaque

  (every base, text in @beginnings { @has_cells_for(base, text) })
    and every at in 0..@cells.size / 8 {
      cell_at(@cells, at).label() == unused_label or @is_right(at, cell_at(@cells, at))
    }
}

spec fn Maker.has_root(self) -> Bool {
  @beginnings.get(0) is some(text) and text.size == 0 and has_answer(@answers, 0, @names, [])
}

spec fn Maker.is_set(self, at: Int) -> Bool {
  @labels.get(at) is none or @labels.get(at) == cell_at(@cells, at).label()
}

spec fn Maker.is_under_way(self, names: [[u8]]) -> Bool {
  @names == names
    and @is_sound()
    and @has_true_flags()
    and @previews.size == 4 * (names.size / 16 + 8)
    and @answers.size % 4 == 0
}

spec fn Maker.is_finished(self) -> Bool {
  @is_under_way(@names) and @has_root() and every at in 0..@is_taken.size { @is_set(at) }
}

// Whatever previews were right for a bucket still are.
spec fn keeps_previews(before: [u8], after: [u8], names: [[u8]]) -> Bool {
  opaque

  every block in 0..(names.size + 15) / 16 {
    number_at(after, 4 * block) == number_at(before, 4 * block)
      or every depth in 1..=names[16 * block].size {
        if beginnings.begins_bucket(names, names[16 * block][..depth]) {
          number_at(after, 4 * block) == beginnings.preview(names[16 * block], depth)
        }
      }
  }
}

spec fn Maker.builds_on(self, before: Maker) -> Bool {
  @names == before.names
    and before.answers.is_prefix_of(@answers)
    and (@previews == before.previews or keeps_previews(before.previews, @previews, @names))
    and (every base, text in before.beginnings { @beginnings.get(base) == text })
    and every at, label in before.labels { @labels.get(at) == label }
}

proof fn still_leads_to(before: Maker, after: Maker, cell: Cell, text: [u8]) {
  require before.leads_to(cell, text), after.builds_on(before)
  claim after.leads_to(cell, text)
}

proof fn stays_sound(before: Maker, after: Maker) {
  require before.is_sound(), after.builds_on(before)
  require every base, text in after.beginnings {
    before.beginnings.has(base) or after.has_cells_for(base, text)
  }

  require every at in 0..after.cells.size / 8 {
    cell_at(after.cells, at) == cell_at(before.cells, at)
      or after.is_right(at, cell_at(after.cells, at))
  }

  claim after.is_sound(), if before.has_root() { after.has_root() }

  prove every at in 0..after.cells.size / 8 {
    cell_at(after.cells, at).label() == unused_label or after.is_right(at, cell_at(after.cells, at))
  } by {
    cell = cell_at(after.cells, at)
    if before.beginnings.get(at - cell.label()) is some(text) {
      still_leads_to(before, after, cell, text + [cell.label()])
    }
  }
}

// A name is in one bucket at most, so a bucket's previews never spoil another's.
proof fn previews_were_added(before: [u8], after: [u8], names: [[u8]], bucket: Run, text: [u8]) {
  require bucket.is_of(names, text), beginnings.begins_bucket(names, text)
  require has_previews(after, names, bucket.first, bucket.end, bucket.depth)
  require every block in 0..(names.size + 15) / 16 {
    (bucket.first + 15) / 16 <= block < (bucket.end + 15) / 16
      or number_at(after, 4 * block) == number_at(before, 4 * block)
  }

  claim keeps_previews(before, after, names)
}

// A cell has been taken for this busy beginning, which is yet to be set.
spec fn Pending.is_due(self, maker: Maker) -> Bool {
  (run, label) = (@branch.names, @branch.label)
  text = run.text(maker.names)
  run.is_of(maker.names, text)
    and beginnings.is_busy(maker.names, text)
    and @parent_base is some(base)
    and maker.labels.get(base + label) == label
    and maker.beginnings.get(base) is some(parent)
    and parent + [label] == text
}

spec fn is_pending(pending: [Pending], at: Int) -> Bool {
  any busy in pending {
    busy.parent_base is some(base) and base + busy.branch.label == at
  }
}

// What a search finds in a cell of a finished directory.
proof fn child_is_right(maker: Maker, base: Int, text: [u8], label: u8) {
  spec cell = cell_at(maker.cells, base + label)

  require maker.is_finished(), maker.beginnings.get(base) == text, label != unused_label

  claim 0 <= base, 8 * (base + 256) <= maker.cells.size
  claim if cell.label() == label {
    maker.leads_to(cell, text + [label])
  } else {
    not leads_somewhere(maker.names, text + [label])
  }
}
