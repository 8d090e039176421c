// The column layout, which keeps like parts of all the entries together, so that a search can test
// dozens of entries with one instruction. Numbers are little-endian.
//
//   16 bytes        the header, which begins "SLC2"
//   a byte a name   how many bytes it shares with the one before, or 255 if it's a duplicate
//   a byte a name   its lead, which is the first byte of its remainder, or 0 if it's a duplicate
//   a byte a name   the low byte of its tail's offset, and then that of the last tail's end
//   4 bytes each    the restart table, which has the offset of every 16th tail
//   the tails       the rest of each remainder, but the whole name at a restart point
//   the rest        the directory (directory.stet)
//
// The three columns and the tails are each followed by 64 spare bytes, which a wide read may cover.
//
// A name shares as many bytes as it can, even if that splits a letter, so its lead is where it
// first differs from the name before. That goes for restart points too, so a scan can pass through
// them. The name before the first is taken to be empty.

import masks
import ./model/column_format { holds, origin_of, shared_of, tail_at }
import ./model/scan
import ./proofs/column_entries { name_in, names_held, passes, tail_in }
import ./proofs/column_runs { is_part, least_shared }
import ./proofs/column_writing { is_written }
import ./proofs/order { byte_at }
import ./chunks
import ./damage { Damaged }
import ./header

pub const block_size = 16
pub const duplicate: u8 = 255
const spare_size = 64
const offset_size = 4

// A list that doesn't fit these is stored in rows.
pub const max_name_size = 254
pub const max_stored_size = 0xffff_ffff

// An offset in the stored bytes, or a count of names.
pub type Position = Int where 0 <= it <= max_stored_size
pub type NameSize = Int where 0 <= it <= max_name_size

// `bytes` runs from the header to the spare bytes after the tails.
pub type Columns {
  pub readonly bytes: [u8],
  pub readonly name_count: Position,
  pub readonly names: ProofOnly<List<List<u8>>>,
} where tails_at(name_count) + spare_size <= bytes.size
  claim @names.size == @name_count, @bytes.size <= max_stored_size, holds(@bytes, @names)
  claim scan.is_street_list(@names)

const shared_at = header.size
fn leads_at(name_count: Position) -> Size { shared_at + name_count + spare_size }
fn lows_at(name_count: Position) -> Size { shared_at + 2 * (name_count + spare_size) }
fn restarts_at(name_count: Position) -> Size { shared_at + 3 * (name_count + spare_size) }

fn tails_at(name_count: Position) -> Size {
  restarts_at(name_count) + name_count.ceil_div(block_size) * offset_size
}

// Sorted names are scattered over the heap, so each is fetched this many turns before it's needed.
const names_fetched_ahead = 32

// Returns all but the directory, or none if the names are out of order or don't fit this layout.
pub simd fn write(names: [Text]) -> List<u8>? {
  claim if result is not none {
    every i in 1..names.size { not (names[i] < names[i - 1]) }
  }

  claim if result is some(stored) {
    stored.starts_with("SLC2")
      and header.count_in(stored) == names.size
      and holds(stored, names)
      and stored.size == column_format.size_of(names) <= max_stored_size
  }

  claim never panics

  count = try Position.of(names.size)
  var stored = header.start(:columns, count)
  spec head = stored
  stored.reserve(16 * count)  // Most lists then never move, and unused pages cost nothing.

  var at = tails_at(count), previous: [u8] = "", previous_chunk = chunks.first_of("")
  for index, name in names {
    // No later write spoils an entry, though each may leave junk after its tail.
    invariant every i in 0..index { is_written(stored, names, i) }
    invariant if index == 0 {
      previous.size == 0 and stored.size == 16
    } else {
      stored.size >= at and stored[shared_at + count] == 0
    }

    invariant at == tail_at(names, index), stored.starts_with(head)

    spec before = stored

    if names.get(index + names_fetched_ahead) is some(later) { later.bytes.prefetch(0) }
    if name.size > max_name_size { return none }
    if stored.size < at + 256 { stored.grow_to(at + 4096, 0) }

    chunk = chunks.first_of(name)
    shared = chunks.shared_size(name, chunk, previous, previous_chunk)
    if not is_in_order(previous, name, shared) { return none }
    prove previous == order.name_at(names, index - 1), name == order.name_at(names, index)
    prove shared == order.common(name, previous)

    prove (shared == name.size) == (name == previous)
    stored[shared_at + index] = if shared == name.size { duplicate } else { u8(shared) }
    stored[leads_at(count) + index] = name.get(shared) else 0
    stored[lows_at(count) + index] = u8.wrap(at)

    var left_out = min(shared + 1, name.size)
    if index % block_size == 0 {
      stored.store_le32(restarts_at(count) + index / block_size * offset_size, try u32.of(at))
      left_out = 0
    }

    chunks.copy_rest(name, chunk, left_out, edit stored[at..at + 256])
    prove left_out == column_format.left_out(names, index)
    prove is_written(stored, names, index)
    proof column_writing.stay_written(before, stored, names, index)
    at += name.size - left_out
    (previous, previous_chunk) = (name.bytes, chunk)
  }

  spec before = stored
  stored.truncate(at)
  stored.grow_to(at + spare_size, 0)
  stored[lows_at(count) + count] = u8.wrap(at)
  if stored.size > max_stored_size { return none }
  proof {
    column_writing.stay_written(before, stored, names, count)
    column_writing.all_written(stored, names)
  }

  stored
}

inline fn is_in_order(previous: [u8], name: [u8], shared: Size) -> Bool {
  proved require chunks.share_exactly(name, previous, shared)

  claim result == not name.less(previous)

  shared == previous.size or (shared < name.size and name[shared] > previous[shared])
}

// Views bytes that are known to hold these names, with no check (owned.stet).
internal inline fn view(bytes: [u8], names: ProofOnly<List<List<u8>>>) -> Columns {
  from bytes
  proved require holds(bytes, names), header.count_in(bytes) == names.size
  proved require bytes.size <= max_stored_size

  claim result.bytes == bytes, result.names == names
  claim never panics

  Columns { bytes, name_count: header.checked_count(bytes), names }
}

// Whether the bytes are a header and the columns of these names, and then anything.
pub spec fn is_stored(stored: [u8], names: [[u8]]) -> Bool {
  header.heads(stored, "SLC2", names.size) and stored.size < 1 << 32 and holds(stored, names)
}

// Checks all that comes before the directory. A faulty writer gets its checksum right too, so this
// checks all that the readers rely on.
pub fn open(stored: [u8]) -> Columns fails Damaged {
  spec names = names_held(stored, header.count_in(stored))

  claim succeeds == is_stored(stored, names)
  claim if succeeds {
    result.names == names
      and result.bytes == stored[..column_format.size_of(names)]
      and holds(result.bytes, names)
  }

  claim (fails :not_a_list) == not header.begins(stored, "SLC2")
  claim (fails :bad_checksum) == (header.begins(stored, "SLC2") and not header.is_sealed(stored))
  claim never panics

  proof column_entries.checks_suffice(stored, header.count_in(stored))
  name_count = Position.of(header.check(stored, :columns)) else fail :bad_count
  if tails_at(name_count) + spare_size > stored.size { fail :bad_count }
  if stored.size > max_stored_size { fail :trailing_bytes }

  // The first spare byte shares nothing, which ends every scan.
  if stored[shared_at + name_count] != 0 { fail :trailing_bytes }
  tails_end = check_entries(stored, name_count)
  proof column_entries.holds_alike(stored, stored[..tails_end + spare_size], names)
  view(stored[..tails_end + spare_size], proof_only(names))
}

// Returns where the tails end.
simd fn check_entries(bytes: [u8], name_count: Position) -> Size fails Damaged {
  require tails_at(name_count) + spare_size <= bytes.size

  claim succeeds
    == (byte_at(bytes, lows_at(name_count)) == tails_at(name_count) % 256
      and every i in 0..name_count { passes(bytes, name_count, i) })
  claim if succeeds { result == tail_in(bytes, name_count, name_count) }
  claim succeeds or fails :bad_entry(_)

  shareds = bytes[shared_at..shared_at + name_count]
  leads = bytes[leads_at(name_count)..leads_at(name_count) + name_count]
  ends = bytes[lows_at(name_count) + 1..lows_at(name_count) + 1 + name_count]
  var name: NameBuffer = [0; 256], size: u8 = 0, at = tails_at(name_count)
  if bytes[lows_at(name_count)] != u8.wrap(at) { fail :bad_entry(0) }
  for index in 0..name_count {
    invariant at == tail_in(bytes, name_count, index),
      name[..size] == name_in(bytes, name_count, index - 1)
    invariant every i in 0..index { passes(bytes, name_count, i) }

    (shared, lead, tail_size) = (shareds[index], leads[index], ends[index] -% u8.wrap(at))
    end = at + tail_size
    prove end == tail_in(bytes, name_count, index + 1)
    proof unfold passes(bytes, name_count, index)
    if end + spare_size > bytes.size { fail :bad_entry(index) }

    is_restart = index % block_size == 0
    if shared != duplicate {
      new_size = if is_restart { Int(tail_size) } else { Int(shared) + 1 + tail_size }
      sorts_later = (shared == size) | ((shared < size) & (lead > name[shared]))
      if not sorts_later { fail :bad_entry(index) }
      if new_size <= shared or new_size > max_name_size or new_size > end { fail :bad_entry(index) }
      spec previous = name[..size]
      size = u8(new_size)
      overwrite(edit name, shared, lead, bytes[end - size..], size)
      prove name_in(bytes, name_count, index).size == size
      prove every k in 0..size {
        name[k] == column_entries.laid_over(previous, shared, lead, bytes, end - size, k)
      }

      prove name[..size] == name_in(bytes, name_count, index)
      if not chunks.is_utf8(name, size) { fail :bad_entry(index) }
    } else if not is_restart and tail_size > 0 {
      fail :bad_entry(index)
    }

    if is_restart
        and (restart_in(bytes, name_count, index / block_size) != at
          or bytes[at..end] != name[..size]) {
      fail :bad_entry(index)
    }

    at = end
  }

  at
}

type NameBuffer = [u8; 256]

spec fn overwritten(name: [u8], shared: u8, lead: u8, placed: [u8], k: Int) -> Int {
  if k < shared { byte_at(name, k) } else if k == shared { lead } else { byte_at(placed, k) }
}

// Turns one name into the next, which has `size` bytes. `placed` begins at that one's origin.
inline fn overwrite(edit name: NameBuffer, shared: u8, lead: u8, placed: [u8], size: u8) {
  require Int(size) + chunks.size <= placed.size

  claim every k in 0..size { name[k] == overwritten(old name, shared, lead, placed, k) }

  overwrite_chunk(edit name, 0, shared, lead, placed)
  if size > chunks.size {
    for at in chunks.size..Int(size) by chunks.size {
      invariant every k in 0..256 {
        name[k]
          == if k < at { overwritten(old name, shared, lead, placed, k) } else { (old name)[k] }
      }

      overwrite_chunk(edit name, at, shared, lead, placed)
    }
  }
}

inline fn overwrite_chunk(edit name: NameBuffer, at: Size, shared: u8, lead: u8, placed: [u8]) {
  require at + chunks.size <= name.size, at + chunks.size <= placed.size

  claim every k in 0..256 {
    name[k]
      == if at <= k < at + 32 {
        overwritten(old name, shared, lead, placed, k)
      } else {
        (old name)[k]
      }
  }

  var chunk = [u8(0); chunks.size]
  for k in 0..chunks.size {
    position = u8(at) + u8(k)
    (kept, from_tail) = (name[at + k], placed[at + k])
    chunk[k] = if position == shared { lead } else if position >= shared { from_tail } else { kept }
  }

  for k in 0..chunks.size { name[at + k] = chunk[k] }
}

internal inline fn Columns.shared(self, index: Size) -> u8 {
  proved require index <= @name_count

  claim result == shared_of(@names, index)

  @bytes[shared_at + index]
}

// The byte in which a name first differs from the one before. The list's end has junk for it.
pub spec fn is_lead(names: [[u8]], index: Int, lead: Int) -> Bool {
  shared = shared_of(names, index)
  index >= names.size or shared == 255 or lead == byte_at(order.name_at(names, index), shared)
}

internal inline fn Columns.lead(self, index: Size) -> u8 {
  proved require index <= @name_count

  claim is_lead(@names, index, result)

  @bytes[leads_at(@name_count) + index]
}

// Returns `count` bytes of the column that begins at `at`, which may include its spare ones.
inline fn Columns.part_of(self, at: Size, index: Size, count: Size) -> [u8] {
  @bytes[at..at + @name_count + spare_size][index..index + count]
}

// Returns what each of the 64 names after `index` shares.
internal inline fn Columns.shared_after(self, index: Size) -> [u8] {
  proved require index <= @name_count

  claim result.size == 64
  claim every k in 0..min(64, @name_count - index) { result[k] == shared_of(@names, index + 1 + k) }

  @bytes[shared_at + 1 + index..shared_at + 1 + index + 64]
}

inline fn Columns.restart_at(self, block: Size) -> Position {
  restart_in(@bytes, @name_count, block)
}

inline fn restart_in(bytes: [u8], name_count: Position, block: Size) -> Position {
  bytes.load_le32(restarts_at(name_count) + block * offset_size)
}

// The next few keystrokes will probably need these entries, so they're all fetched at once.
pub inline fn Columns.prefetch_from(self, index: Size) {
  for line in 0..2 {
    @bytes.prefetch(shared_at + index + 64 * line)
    @bytes.prefetch(leads_at(@name_count) + index + 64 * line)
    @bytes.prefetch(lows_at(@name_count) + index + 64 * line)
  }

  at = @restart_at(index / block_size)
  for line in 0..8 { @bytes.prefetch(at + 64 * line) }
}

// The 32 entries from a restart point on. `wraps` has a bit for each tail that crosses a multiple
// of 256, and `base` is the multiple before the first.
pub type Span {
  pub readonly first: Size,
  pub readonly shared: [u8],
  pub readonly leads: [u8],
  lows: [u8],
  base: Position,
  wraps: u32,
  pub readonly names: ProofOnly<List<List<u8>>>,
} where shared.size == 32 and leads.size == 32 and lows.size == 33
  claim @first % block_size == 0, @first <= @names.size
  claim every k in 0..min(32, @names.size + 1 - @first) {
    @shared[k] == shared_of(@names, @first + k) and is_lead(@names, @first + k, @leads[k])
  }
  claim column_entries.finds_tails(@names, @first, @lows, @base, @wraps)

internal inline fn Columns.span(self, block: Size) -> Span {
  proved require block * block_size <= @name_count

  claim result.first == block * block_size, result.names == @names

  first = block * block_size
  lows = @part_of(lows_at(@name_count), first, 33)
  proof column_entries.shared_column(@bytes, @names)
  prove every i in first..@name_count {
    column_format.has_entry(@bytes, @names, i)
      and byte_at(@bytes, lows_at(@name_count) + i) == tail_at(@names, i) % 256
  } by {
    column_entries.entry(@bytes, @names, i)
  }

  Span {
    first,
    shared: @part_of(shared_at, first, 32),
    leads: @part_of(leads_at(@name_count), first, 32),
    lows,
    base: @restart_at(block).round_down(256),
    wraps: masks.bitmask_x32(k => lows[k + 1] < lows[k]),
    names: @names,
  }
}

// Byte k of a name is at `origin + k`, if it's in the tail. `size` is that of the whole name.
pub data Placed { origin: Int, size: Size }

pub spec fn has_place(names: [[u8]], index: Int) -> Bool {
  0 <= index < names.size and (index % 16 == 0 or shared_of(names, index) != 255)
}

pub spec fn Placed.is_of(self, names: [[u8]], index: Int) -> Bool {
  @origin == origin_of(names, index) and @size == order.name_at(names, index).size
}

// A duplicate has no place, unless it's a restart point.
internal inline fn Span.place(self, lane: masks.Lane32) -> Placed {
  proved require has_place(@names, @first + lane)

  claim result.is_of(@names, @first + lane)

  proof column_entries.found_tail(@names, @first, @lows, @base, @wraps, lane)
  left_out = (Int(@shared[lane]) + 1) * Int(lane % block_size != 0)
  start = @base + 256 * (@wraps & ((u32(1) << lane) - 1)).count_ones() + @lows[lane]
  Placed { origin: start - left_out, size: left_out + (@lows[lane + 1] -% @lows[lane]) }
}

internal inline fn Columns.place(self, index: Size) -> Placed {
  proved require has_place(@names, index)

  claim result.is_of(@names, index)

  @span(index / block_size).place(index % block_size)
}

// Rebuilds a name from the restart point before it.
pub simd fn Columns.name(self, index: Size) -> Text {
  require index < @name_count

  claim result == @names[index]
  claim never panics

  // Going back from the name, an entry only has a part in it if it shares less than all later ones.
  span = @span(index / block_size)
  var parts: u32 = 1, earlier = (u32(2) << (index % block_size)) - 2, limit = duplicate
  spec first = span.first
  spec var lowest = index - first + 1
  for _round in 0..index % block_size {
    invariant 1 <= lowest <= index - first + 1 - _round
    invariant limit == least_shared(@names, first + lowest, index)
    invariant every k in 0..32 {
      has_bit32(parts, k) == (k == 0 or (k >= lowest and is_part(@names, first + k, index)))
    }

    invariant every k in 0..32 {
      if has_bit32(earlier, k) {
        1 <= k <= index - first
      } else {
        k == 0 or k >= lowest or span.shared[k] >= limit
      }
    }

    earlier &= masks.bitmask_x32(k => span.shared[k] < limit)
    prove every k in 0..32 {
      has_bit32(earlier, k) == (1 <= k < lowest and span.shared[k] < limit)
    }

    if earlier == 0 { break }
    lane = earlier.bit_width() - 1
    prove has_bit32(earlier, lane), every k in lane + 1..32 { not has_bit32(earlier, k) }
    prove every i in first + lane + 1..first + lowest { shared_of(@names, i) >= limit } by {
      prove not has_bit32(earlier, i - first)
    }

    proof column_runs.none_shares_less(@names, first + lane + 1, first + lowest, index)
    spec lowest = lane
    parts |= u32(1) << lane
    limit = span.shared[lane]
  }

  prove every i in first + 1..first + lowest { shared_of(@names, i) >= limit } by {
    prove not has_bit32(earlier, i - first)
  }

  proof column_runs.none_shares_less(@names, first + 1, first + lowest, index)

  // Those parts are then laid over each other, beginning with the restart point.
  var name: NameBuffer = [0; 256], size: u8 = 0
  spec var done = -1
  while parts != 0 {
    decreases parts
    invariant -1 <= done <= index - first
    invariant if done >= 0 { name[..size] == @names[first + done] }
    invariant every k in 0..32 {
      has_bit32(parts, k) == (k > done and (k == 0 or is_part(@names, first + k, index)))
    }

    lane = parts.trailing_zeros()
    prove has_bit32(parts, lane), every k in 0..lane { not has_bit32(parts, k) }
    prove if done < 0 { lane == 0 } by { prove has_bit32(parts, 0) }
    proof column_entries.entry(@bytes, @names, first + lane)
    proof if lane > 0 {
      prove every i in first + done + 1..first + lane { not is_part(@names, i, index) } by {
        prove not has_bit32(parts, i - first)
      }

      column_runs.between_parts(@names, first + done, first + lane, index)
      column_runs.shares(@names, first + lane, shared_of(@names, first + lane))
    }

    parts &= parts - 1
    placed = span.place(lane)
    size = u8(placed.size)
    (shared, lead) = if lane == 0 {
      (u8(0), @bytes[placed.origin])
    } else {
      (span.shared[lane], span.leads[lane])
    }

    overwrite(edit name, shared, lead, @bytes[placed.origin..], size)
    prove every k in 0..size { name[k] == byte_at(@names[first + lane], k) }
    spec done = lane
  }

  prove not has_bit32(parts, 0)
  prove every i in first + done + 1..=index { not is_part(@names, i, index) }

  proof {
    column_runs.between_parts(@names, first + done, index + 1, index)
    column_entries.entry(@bytes, @names, index)
    order.agree_up_to_common(@names[index], @names[first + done], 255)
  }

  name[..size].utf8() else panic("every name was checked when the list was opened")
}
