// How the names that have a beginning divide among the bytes that follow it.

import ../model/column_format { shared_of }
import ../model/scan { is_range, is_street_list, leads_somewhere }
import ./column_runs
import ./order { agree, byte_at, is_run, name_at }

pub proof fn text_lacks_255(text: [u8]) {
  require is_utf8(text)
  claim every at in 0..text.size { text[at] < 255 }
}

pub proof fn one_byte_more(name: [u8], text: [u8], label: u8) {
  claim name.starts_with(text + [label])
    == (name.starts_with(text) and byte_at(name, text.size) == label)
  claim if name.starts_with(text) {
    name.less(text + [label]) == (byte_at(name, text.size) < label)
  }
}

// A name that lacks a beginning sorts the same way against anything that has it.
pub proof fn apart(name: [u8], text: [u8], typed: [u8]) {
  require typed.starts_with(text), not name.starts_with(text)
  claim name.less(typed) == name.less(text), not name.starts_with(typed)
}

pub proof fn everything_begins_empty(names: [[u8]]) { claim is_range(names, [], 0, names.size) }

// The first name to have a beginning shares less than all of it.
pub proof fn first_shares_less(names: [[u8]], text: [u8], first: Int, end: Int) {
  require is_range(names, text, first, end), first < end, 0 < text.size <= 255
  claim shared_of(names, first) < text.size
}

pub proof fn range_of_run(names: [[u8]], text: [u8], first: Int, end: Int) {
  require is_street_list(names), is_run(names, text.size, first, end), text.size <= 255
  require names[first].starts_with(text), shared_of(names, first) < text.size
  claim is_range(names, text, first, end)

  order.starts_with_agrees(names[first], text)
  if first > 0 {
    column_runs.shares(names, first, text.size)
    order.in_order(names, first - 1, first)
    if not names[first - 1].less(text) {
      order.between(text, names[first - 1], names[first], text.size)
    }
  }

  order.range_is_run(names, text, first, end)
}

// No name has a byte from `byte` up to `label` after the beginning, so what was typed would go just
// before the names that have `label`.
pub proof fn in_a_gap(names: [[u8]], text: [u8], typed: [u8], label: u8, first: Int) {
  require typed.starts_with(text), typed.size > text.size, typed[text.size] < label
  require every gap: u8 {
    if typed[text.size] <= gap < label { not leads_somewhere(names, text + [gap]) }
  }

  require 0 <= first <= names.size,
    every i in 0..names.size { names[i].less(text + [label]) == (i < first) }
  claim is_range(names, typed, first, first)

  prove every i in 0..names.size {
    names[i].less(typed) == names[i].less(text + [label]) and not names[i].starts_with(typed)
  } by {
    name = names[i]
    if name.starts_with(text) {
      one_byte_more(name, text, label)
      if name.size > text.size {
        one_byte_more(name, text, name[text.size])
        prove leads_somewhere(names, text + [name[text.size]])
        prove not (typed[text.size] <= name[text.size] < label)
      }

      order.starts_with_agrees(typed, text)
    } else {
      apart(name, text, text + [label])
    }
  }
}

pub proof fn all_sort_before_255(names: [[u8]], text: [u8], first: Int, end: Int) {
  require is_street_list(names), is_range(names, text, first, end)
  claim every i in 0..names.size { names[i].less(text + [u8(255)]) == (i < end) } by {
    one_byte_more(names[i], text, 255)
    if not names[i].starts_with(text) { apart(names[i], text, text + [u8(255)]) }
  }
}

pub spec fn is_busy(names: [[u8]], text: [u8]) -> Bool {
  opaque

  text.size == 0 or any i in 0..names.size - 128 {
    names[i].starts_with(text) and names[i + 128].starts_with(text)
  }
}

pub proof fn busy_by_count(names: [[u8]], text: [u8], first: Int, end: Int) {
  require is_range(names, text, first, end)
  claim is_busy(names, text) == (text.size == 0 or end - first > 128)
}

// The names that have this beginning are a bucket.
pub spec fn begins_bucket(names: [[u8]], text: [u8]) -> Bool {
  text.size > 0 and is_busy(names, text[..text.size - 1]) and not is_busy(names, text)
}

// What `preview_of` gives.
pub spec fn preview(name: [u8], depth: Int) -> Int {
  (byte_at(name, depth) + 1) * 0x100_0000
    + (byte_at(name, depth + 1) + 1) * 0x1_0000
    + (byte_at(name, depth + 2) + 1) * 0x100
    + (byte_at(name, depth + 3) + 1)
}
