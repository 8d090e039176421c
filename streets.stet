// Stores sorted street names in front-coded form, and says which letters can follow whatever a
// driver has typed. layout.stet describes the stored bytes.

pub module

import ./layout

// The name at this index sorts before the one above it.
pub data Unsorted { index: Size }

Unsorted is Shown {
  fn text(self) -> Text { "the name at index {@index} sorts before the one above it" }
}

// Returns the stored form of the names, which have to be in the order that `sort` gives. They
// aren't sorted here, and duplicates are kept, so each name keeps its index in the caller's list.
pub fn encode(names: [Text]) -> List<u8> fails Unsorted {
  claim fails == any i in 1..names.size { names[i] < names[i - 1] }

  for index in 1..names.size {
    if names[index] < names[index - 1] { fail Unsorted { index } }
  }

  layout.write(names)
}
