// Why a bucket's scan may pass the names that it does, and what it has found when it stops.

part of column_search

// With nothing matched, the scan wouldn't stop at the list's end, so it has to match at once.
spec fn can_scan_from(names: [[u8]], typed: [u8], next: Int, matched: u8) -> Bool {
  0 <= next <= names.size
    and matched < 255
    and falls_short(name_at(names, next - 1), typed, matched)
    and (matched > 0 or byte_at(name_at(names, next), 0) == byte_at(typed, 0))
}

spec fn is_stop(span: Span, lane: Int, matched: u8, wanted: u8) -> Bool {
  require 0 <= lane < 32

  span.shared[lane] < matched or (span.shared[lane] == matched and span.leads[lane] >= wanted)
}

proof fn scans_to(list: Columns, span: Span, typed: [u8], matched: u8, next: Int, stop: Int) {
  spec names = list.names

  require span.names == names, span.first <= next <= stop <= span.first + 32
  require can_scan_from(names, typed, next, matched)
  require every k in next - span.first..stop - span.first {
    not is_stop(span, k, matched, typed[matched])
  }

  claim can_scan_from(names, typed, stop, matched)

  prove every i in next..stop {
    i < names.size
      and (shared_of(names, i) > matched
        or (shared_of(names, i) == matched and byte_at(names[i], matched) < typed[matched]))
  } by {
    prove not is_stop(span, min(i, names.size) - span.first, matched, typed[matched])
  }

  column_scan.skips(names, typed, matched, next, stop)
}

// A scan stops either at a name that has one more byte of `typed`, or where `typed` would have
// been.
proof fn stops_at(list: Columns, span: Span, typed: [u8], matched: u8, lane: masks.Lane32) {
  spec names = list.names
  spec index = span.first + lane

  require span.names == names, can_scan_from(names, typed, index, matched)
  require is_stop(span, lane, matched, typed[matched])

  claim if span.shared[lane] == matched and span.leads[lane] == typed[matched] {
    index < names.size
      and shared_of(names, index) == matched
      and agree(names[index], typed, matched + 1)
  } else {
    is_range(names, typed, index, index)
  }

  shared = shared_of(names, index)
  if index < names.size { column_runs.shares(names, index, shared) }

  if span.shared[lane] != matched or span.leads[lane] != typed[matched] {
    column_scan.nothing_between(names, typed, matched, index, shared)
  }
}

proof fn found_rightly(found: Found<Cursor>, list: Columns, typed: [u8]) {
  spec names = list.names
  spec name = name_at(list.names, found.first)
  spec cursor = found.start

  require is_utf8(typed), name.starts_with(typed), shared_of(names, found.first) < typed.size <= 254
  require order.is_run(names, typed.size, found.first, found.end),
    found.is_whole_name == (name.size == typed.size)
  require if found.is_whole_name {
    cursor.is_after(names, typed.size, found.first)
  } else {
    cursor.index == found.first
      and cursor.spelling == name[typed.size]
      and cursor.has_stops(names, typed.size)
  }

  claim is_answer(unlisted(found), names, typed)

  beginnings.range_of_run(names, typed, found.first, found.end)
  letters.text_ends_at_boundary(name, typed)
  if found.is_whole_name {
    hops.ready_after(cursor, list, typed.size, found.first, found.end)
  }
}
