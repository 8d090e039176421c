// Searches of the column layout. Unless the directory has the answer, a search bisects the restart
// points of one bucket, and then scans forward without rebuilding any name.

part proofs/bucket_scan

import masks
import ./model/column_format { origin_of, shared_of }
import ./model/scan { is_range }
import ./proofs/beginnings
import ./proofs/column_entries
import ./proofs/column_runs
import ./proofs/column_scan { falls_short }
import ./proofs/letters { letters_in }
import ./proofs/order { agree, byte_at, name_at }
import ./chunks { Chunk }
import ./columns { Columns, Span, block_size }
import ./directory { Bucket, Directory, bucket_bits, lists, preview_of, preview_size }
import ./found { Found }
import ./hops { Cursor }

// The next letters are either all `listed` in the directory, or all ahead of the cursor. The cursor
// is at the end of the matches if there's no hop to make.
pub data Start { listed: [u8], cursor: Cursor }

pub spec fn Start.offers(self, names: [[u8]], depth: Int, end: Int, offered: [Char]) -> Bool {
  if @cursor.index == end {
    lists(@listed, offered)
  } else {
    @listed.size == 0
      and @cursor.is_ready(names, depth, end)
      and @cursor.letters(names, depth, end) == offered
  }
}

pub spec fn is_answer(found: Found<Start>, names: [[u8]], typed: [u8]) -> Bool {
  offered = letters_in(names, typed.size, found.first, found.end)
  found.is_for(names, typed) and found.start.offers(names, typed.size, found.end, offered)
}

internal inline fn search(list: Columns, directory: Directory, typed: [u8]) -> Found<Start> {
  from directory
  proved require directory.names() == list.names, is_utf8(typed)

  claim is_answer(result, list.names, typed)
  claim never panics

  match directory.look_up(typed) {
    :busy(answer) => Found {
      first: answer.first,
      end: answer.end,
      is_whole_name: answer.is_whole_name,
      start: Start { listed: answer.letters, cursor: hops.ended_at(answer.end) },
    }
    :bucket(bucket) => unlisted(search_bucket(list, directory, bucket, typed))
    :nowhere(index) => unlisted(nothing_at(index))
  }
}

// Only a busy beginning has its letters listed.
inline fn unlisted(found: Found<Cursor>) -> Found<Start> {
  Found {
    first: found.first,
    end: found.end,
    is_whole_name: found.is_whole_name,
    start: Start { listed: "", cursor: found.start },
  }
}

inline fn nothing_at(index: Size) -> Found<Cursor> {
  Found { first: index, end: index, is_whole_name: false, start: hops.ended_at(index) }
}

simd fn search_bucket(
  list: Columns,
  directory: Directory,
  bucket: Bucket,
  typed: [u8],
) -> Found<Cursor> {
  spec names = list.names
  proved require directory.names() == names, is_utf8(typed), bucket.is_for(directory, typed)

  claim is_answer(unlisted(result), names, typed)
  claim never panics

  list.prefetch_from(bucket.first)
  chunk = chunks.first_of(typed)
  (start, start_matched) = bisect(list, directory, bucket, typed)

  // The last name that was passed agrees with `typed` in `matched` bytes, and then falls short. So
  // does each later one that shares more, or that shares those and has too low a lead.
  var matched = start_matched
  var block = start / block_size, unseen = u32.max_value() <<% (start % block_size)
  spec var next: Int = start
  loop {
    decreases list.name_count - block * block_size
    invariant block * block_size <= next <= block * block_size + 32,
      can_scan_from(names, typed, next, matched)
    invariant every k in 0..32 { has_bit32(unseen, k) == (block * block_size + k >= next) }

    span = list.span(block)
    loop {
      decreases unseen
      invariant span.first <= next <= span.first + 32, can_scan_from(names, typed, next, matched)
      invariant every k in 0..32 { has_bit32(unseen, k) == (span.first + k >= next) }

      wanted = typed[matched]
      stops =
        unseen & masks.bitmask_x32(k => span.shared[k] < matched +% u8(span.leads[k] >= wanted))
      spec stop = span.first + stops.trailing_zeros()
      prove every k in 0..32 {
        has_bit32(stops, k) == (span.first + k >= next and is_stop(span, k, matched, wanted))
      }

      prove every k in next - span.first..stop - span.first {
        not is_stop(span, k, matched, wanted)
      }

      proof scans_to(list, span, typed, matched, next, stop)
      spec next = stop
      if stops == 0 { break }
      lane = stops.trailing_zeros()
      proof stops_at(list, span, typed, matched, lane)
      if span.shared[lane] != matched or span.leads[lane] != wanted {
        return nothing_at(span.first + lane)
      }

      spec name = names[stop]
      spec matched_before = matched
      proof column_entries.entry(list.bytes, names, stop)
      placed = span.place(lane)
      agreed = first_difference(list.bytes, placed.origin, typed, chunk, Int(matched) + 1)
      matched = u8(min(agreed, placed.size))
      following = list.bytes[placed.origin + matched]
      has_more = matched < placed.size
      prove agree(name, typed, matched), if has_more { following == name[matched] }
      if matched == typed.size {
        proof order.starts_with_agrees(name, typed)
        return found_at(list, span, lane, matched, has_more, following, proof_only(typed))
      }

      proof if has_more and following > typed[matched] {
        column_scan.nothing_between(names, typed, matched_before, stop, matched)
      }

      if has_more & (following > typed[matched]) { return nothing_at(span.first + lane) }
      spec next = stop + 1
      unseen &= lanes_after(lane)
    }

    block += span.shared.size / block_size
    unseen = u32.max_value()
  }
}

inline fn lanes_after(lane: masks.Lane32) -> u32 {
  claim every k in 0..32 { has_bit32(result, k) == (k > lane) }

  u32(0xffff_fffe) <<% lane
}

// Returns the name to scan from, and how many bytes of `typed` the one before it has. That's the
// bucket's last restart point with a lower preview than `typed`, if it has one. The rounds can't
// reach a ninth block, which a full bucket may just touch, but the scan then does.
inline fn bisect(list: Columns, directory: Directory, bucket: Bucket, typed: [u8]) -> (Size, u8) {
  spec names = list.names
  proved require directory.names() == names, is_utf8(typed), bucket.is_for(directory, typed)

  claim can_scan_from(names, typed, result.0, result.1)
  claim never panics

  preview = preview_of(typed, bucket.depth)
  first_block = bucket.first / block_size
  previews = directory.previews_from(first_block)
  blocks = (bucket.first % block_size + bucket.count).ceil_div(block_size)
  var low = 0
  for bit in reverse 0..bucket_bits {
    invariant 0 <= low <= 8 - (1 << bit)
    invariant low == 0 or (low < blocks and previews.load_le32(low * preview_size) < preview)

    middle = low + (1 << bit)
    low = if (middle < blocks) & (previews.load_le32(middle * preview_size) < preview) {
      middle
    } else {
      low
    }
  }

  by_preview = bucket.depth + (previews.load_le32(low * preview_size) ^ preview).leading_zeros() / 8
  at_first = Int(list.shared(bucket.first))
  start = if low == 0 { bucket.first } else { (first_block + low) * block_size + 1 }
  matched = if low == 0 { at_first } else { by_preview }
  proof {
    index = if low == 0 { bucket.first } else { start - 1 }
    prove names[index].starts_with(typed[..bucket.depth])
    order.starts_with_agrees(names[index], typed[..bucket.depth])
    column_entries.entry(list.bytes, names, index)
    if low == 0 {
      beginnings.first_shares_less(names, typed[..bucket.depth], index, index + bucket.count)
      column_runs.shares(names, index, at_first)
    } else {
      prove directory.preview(first_block + low) == beginnings.preview(names[index], bucket.depth)
      column_scan.lower_preview(
        names[index],
        typed,
        bucket.depth,
        previews.load_le32(low * preview_size),
        preview,
      )
    }
  }

  (start, u8(matched))
}

// Returns the first k from `start` on at which `typed` ends or differs from `bytes[origin + k]`.
inline fn first_difference(
  bytes: [u8],
  origin: Int,
  typed: [u8],
  chunk: Chunk,
  start: Size,
) -> Size {
  proved require 0 <= origin <= bytes.size - 32, start <= typed.size, chunks.begins(typed, chunk)

  claim start <= result <= typed.size,
    every k in start..result { byte_at(bytes, origin + k) == typed[k] }
  claim result == typed.size
    or origin + result + 32 > bytes.size
    or bytes[origin + result] != typed[result]
  claim never panics

  if typed.size < 32 {
    stored = bytes[origin..origin + 32]
    differing = masks.bitmask_x32(k => stored[k] != chunk[k]) | (u32(1) << typed.size)
    return (differing & (u32.max_value() <<% start)).trailing_zeros()
  }

  // The stored bytes can only run out after the name's end, where the caller stops anyway.
  var done = start
  while done < typed.size and origin + done + 32 <= bytes.size {
    at = min(done, typed.size - 32)
    stored = bytes[origin + at..origin + at + 32]
    differing = masks.bitmask_x32(k => stored[k] != typed[at + k]) >> (done - at)

    if differing != 0 { return done + differing.trailing_zeros() }
    done = at + 32
  }

  done
}

// The first match is in this lane. If it has more than the `depth` bytes typed, the next is
// `following`.
inline fn found_at(
  list: Columns,
  span: Span,
  lane: masks.Lane32,
  depth: u8,
  has_more: Bool,
  following: u8,
  typed: ProofOnly<List<u8>>,
) -> Found<Cursor> {
  spec names = list.names
  spec name = name_at(list.names, span.first + lane)
  proved require span.names == names, span.first + lane < names.size, is_utf8(typed)
  proved require depth == typed.size,
    name.starts_with(typed),
    shared_of(names, span.first + lane) < depth
  proved require has_more == (depth < name.size), if has_more { following == name[depth] }

  claim is_answer(unlisted(result), names, typed)
  claim never panics

  first = span.first + lane
  proof column_entries.entry(list.bytes, names, first)
  ends = lanes_after(lane) & masks.bitmask_x32(k => span.shared[k] < depth)
  if ends == 0 {
    // The matches go on past this span.
    cursor = if has_more {
      hops.start(list, first, depth, following)
    } else {
      hops.start_after(list, first, depth)
    }

    found = Found {
      first,
      end: hops.next_stop(list, first, depth - 1),
      is_whole_name: not has_more,
      start: cursor,
    }

    proof found_rightly(found, list, typed)
    return found
  }

  spec end = span.first + ends.trailing_zeros()
  prove every i in first + 1..end { i < names.size and shared_of(names, i) >= depth } by {
    prove not has_bit32(ends, min(i, names.size) - span.first)
  }

  prove has_bit32(ends, end - span.first)
  proof column_runs.run_ends(names, depth, first, end)

  stops = lanes_after(lane) & masks.bitmask_x32(k => span.shared[k] <= depth)
  var cursor = Cursor { index: first, spelling: following, window: span.first, stops }
  prove has_bit32(stops, end - span.first), cursor.has_stops(names, depth)
  if not has_more { cursor.move_to_stop(list, proof_only(depth)) }
  found = Found {
    first,
    end: span.first + ends.trailing_zeros(),
    is_whole_name: not has_more,
    start: cursor,
  }

  proof found_rightly(found, list, typed)
  found
}
