// What a search finds, in either layout.

import ./model/scan

// The matches are the names from `first` up to `end`. `start` is the layout's own note of where to
// read on from, if more is asked about them.
pub data Found<Start> { first: Size, end: Size, is_whole_name: Bool, start: Start }

pub spec fn Found.is_for(self, names: [[u8]], typed: [u8]) -> Bool {
  scan.is_range(names, typed, @first, @end)
    and @is_whole_name == (@first < @end and names[@first].size == typed.size)
}
