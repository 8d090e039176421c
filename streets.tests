test "names that are out of order are refused" {
  expect encode(["ASH", "OAK", "ELM"]) fails Unsorted { index: 2 }
  expect encode(["ELM ST", "ELM"]) fails Unsorted { index: 1 }
  expect encode(["ÄHRE", "ZAUN"]) fails Unsorted { index: 1 }
}

// These fill three blocks, and have an empty name, duplicates, names that begin others, letters of
// every size, and sizes that take two bytes to store.
fn sample_names() -> List<Text> {
  long = "LLAN".repeat(33)
  var names: List<Text> = [
    "",
    "ELM",
    "ELM",
    "ELM ST",
    "BÄR",
    "BÖE",
    "銀座",
    "銀杏",
    "𠮷田",
    long,
    long + "DAF",
  ]
  for number in 0..25 { names.push("ROUTE {number}") }
  names.sorted()
}

test "listing everything returns the original names" (unsorted: List<Text>) {
  names = unsorted.sorted()
  stored = encode(names)
  guide = Guide.open(stored)
  expect guide.name_count() == names.size
  expect guide.names().list() == names
}

test "any range of names can be listed" {
  names = sample_names()
  stored = encode(names)
  guide = Guide.open(stored)
  for end in 0..=names.size {
    for first in 0..=end {
      expect guide.names_in(first, end).list() == names[first..end]
    }
  }
}

test "an empty range can be listed at the end of a full block, or of an empty list" {
  count = each(0, 16)
  stored = encode(List.filled(count, "OAK"))
  expect Guide.open(stored).names_in(count, count).count() == 0
}

test "a list with any bit flipped is refused" {
  var stored = encode(sample_names())
  for at in 0..stored.size {
    for bit in 0..8 {
      stored[at] ^= u8(1) << bit
      expect Guide.open(stored) fails _
      stored[at] ^= u8(1) << bit
    }
  }
}

test "a list that's cut short or added to is refused" {
  stored = encode(sample_names())
  for size in 0..stored.size { expect Guide.open(stored[..size]) fails _ }
  expect Guide.open(stored + [0]) fails :bad_checksum
}
