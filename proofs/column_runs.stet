// What the column of shared sizes says about the names, without a look at their bytes.

import ../model/column_format { shared_of }
import ../model/scan { is_street_list }
import ./order { agree, is_run, name_at }

pub proof fn shares(names: [[u8]], i: Int, depth: Int) {
  require 0 <= i < names.size, depth <= 255
  claim (shared_of(names, i) >= depth) == agree(names[i], name_at(names, i - 1), depth)
}

// A run ends at the first name that shares less.
pub proof fn run_ends(names: [[u8]], depth: Int, first: Int, end: Int) {
  require is_street_list(names), 0 <= first < end <= names.size, depth <= 255
  require every i in first + 1..end { shared_of(names, i) >= depth }
  require shared_of(names, end) < depth
  claim is_run(names, depth, first, end)

  order.run_from_its_ends(names, depth, first, end)
}

// The least that any name from `first` to `last` shares.
pub spec fn least_shared(names: [[u8]], first: Int, last: Int) -> Int {
  decreases last + 1 - first
  claim result <= 255, every i in first..=last { result <= shared_of(names, i) }

  if first > last {
    255
  } else {
    min(shared_of(names, first), least_shared(names, first + 1, last))
  }
}

// Whether entry `i` has some bytes of the name at `last`.
pub spec fn is_part(names: [[u8]], i: Int, last: Int) -> Bool {
  i <= last and shared_of(names, i) < least_shared(names, i + 1, last)
}

pub proof fn none_shares_less(names: [[u8]], first: Int, end: Int, last: Int) {
  require first <= end <= last + 1
  require every i in first..end { shared_of(names, i) >= least_shared(names, end, last) }
  decreases end - first
  claim least_shared(names, first, last) == least_shared(names, end, last)
  claim every i in first..end { not is_part(names, i, last) }

  if first < end { none_shares_less(names, first + 1, end, last) }
}

pub proof fn between_parts(names: [[u8]], part: Int, end: Int, last: Int) {
  require 0 <= part < end <= last + 1 <= names.size
  require every i in part + 1..end { not is_part(names, i, last) }
  decreases end - part
  claim least_shared(names, part + 1, last) == least_shared(names, end, last)
  claim agree(names[end - 1], names[part], least_shared(names, end, last))

  if part + 1 < end { between_parts(names, part + 1, end, last) }
}
