// Which bytes are refused when they're opened, and what the refusal says.

import crc
import sim
import ./columns
import ./directory
import ./header
import ./helpers { branching_names, in_each_layout, mixed_names, sample_names }
import ./slow_keys { table_of }
import ./slow_scan { expect_same_as_scan }
import ./streets { Guide, encode, encode_keyed, latin_table }

test "a list with any bit flipped is refused" {
  var stored = copy in_each_layout(sample_names())[each(0, 1)]
  for at in 0..stored.size {
    for bit in 0..8 {
      stored[at] ^= u8(1) << bit
      expect Guide.open(stored) fails _
      stored[at] ^= u8(1) << bit
    }
  }
}

test "a list that's cut short or added to is refused" {
  stored = in_each_layout(sample_names())[each(0, 1)]
  for size in 0..stored.size { expect Guide.open(stored[..size]) fails _ }
  expect Guide.open(stored + [0]) fails :bad_checksum
}

test "a file of another kind, or in a later layout, isn't called a spoiled list" {
  later = concat(["SLC3", encode(["ELM"])[4..]])
  expect Guide.open(later) fails :not_a_list
  expect Guide.open(each("", "SLC2", "SLG1", "ASH LANE\nELM STREET\n")) fails :not_a_list
}

test "a list whose directory doesn't match its names is refused, though its checksum is right" {
  var stored = encode(sample_names())
  stored[stored.size - each(1, 100)] ^= 1
  header.seal(edit stored)
  expect Guide.open(stored) fails :trailing_bytes
}

fn refusal_of(stored: [u8]) -> Text {
  _ = Guide.open(stored) catch refusal { return "{refusal}" }
  panic("the list opened")
}

// Mends the checksum, as a faulty writer would, and returns what opening says is wrong.
fn complaint_about(take stored: List<u8>) -> Text {
  header.seal(edit stored)
  refusal_of(stored)
}

test "the refusal says whether the header, the checksum or the count of names is at fault" {
  var stored = encode(["ELM", "OAK"])
  expect refusal_of(stored[..15]) == "the bytes don't begin with the header of a street list"
  expect refusal_of(stored + [0]) == "the street list doesn't match its checksum"

  stored.store_le64(8, 1_000_000)
  expect complaint_about(stored) == "the street list is too short for its count of names"
}

test "a keyed list with a wrong count of names is refused, though its checksum is right" {
  var stored = encode_keyed(latin_table(), ["Elm", "Oak"])
  stored.store_le64(8, 3)
  header.seal(edit stored)
  expect Guide.open(stored) fails :bad_keyed_list
}

test "wherever a faulty writer stops, the refusal says that the list may be short" {
  stored = in_each_layout(sample_names())[each(0, 1)]
  for size in header.size..stored.size { expect complaint_about(stored[..size]).contains("short") }
}

test "whatever a faulty writer adds, the refusal says that there may be more data" (extra: u8) {
  for stored in in_each_layout(sample_names()) {
    expect complaint_about(stored + [extra]).contains("more data")
  }
}

test "wherever a faulty writer spoils the directory, the refusal mentions it" {
  original = encode(sample_names())
  for at in columns.open(original).bytes.size..original.size {
    var stored = copy original
    stored[at] ^= 1
    expect complaint_about(stored).contains("directory")
  }
}

test "a keyed list that has a bit flipped, or is cut short or added to, is refused" {
  var stored = encode_keyed(table_of([('ü', "UE")]), mixed_names)
  expect complaint_about(stored + [0]).contains("more data")
  for at in 0..stored.size {
    expect Guide.open(stored[..at]) fails _
    if at >= header.size { expect complaint_about(stored[..at]).contains("short") }
    for bit in 0..8 {
      stored[at] ^= u8(1) << bit
      expect Guide.open(stored) fails :not_a_list | :bad_checksum
      stored[at] ^= u8(1) << bit
    }
  }
}

// The checksum would hide the other checks, so it's mended after the change.
test "a forged list is refused, or else answers as a scan of its own names does" {
  originals: List<Text> = ["", "A", "AÄ", "AÖ", "AÖA", "B"].flat_map(name => List.filled(3, name))
  original = in_each_layout(originals)[each(0, 1)]
  for at in 8..original.size {
    for byte in [u8(0), 1, 2, 3, 4, 'A', 'B', 0x80, 0x84, 0x96, 0xc3, 0xff] {
      var stored = copy original
      stored[at] = byte
      stored.store_le32(4, crc.crc32(0, stored[8..]))
      guide = Guide.open(stored) catch _ { continue }
      names = guide.names().list()
      expect names.is_sorted()
      for typed in ["", "A", "AÄ", "AÖ", "AÖA", "B", "BA"] {
        expect_same_as_scan(guide, names, typed)
      }
    }
  }
}

// A stale directory would hide the other checks too, so it's made again if the columns pass theirs.
test "forged columns are refused, or else answer as a scan of their own names does" (size: u8) {
  original = columns.write(branching_names(Int(size))) else panic("these names fit")
  for _ in 0..20 {
    var stored = copy original
    at = 8 + Sim.below(stored.size - 8)
    stored[at] = sim.one_of([0, 255, stored[at] +% 1, stored[at] -% 1, u8(Sim.below(256))])
    header.seal(edit stored)
    expect Guide.open(stored) fails _

    list = columns.open(stored) catch _ { continue }
    var whole = concat([list.bytes, directory.write(list) else panic("it's small")])
    header.seal(edit whole)
    guide = Guide.open(whole)
    names = guide.names().list()
    expect names.is_sorted()
    for index in Sim.below(40)..names.size by 40 {
      for count in [0, 1, 2, 4, 99] {
        expect_same_as_scan(guide, names, names[index].first_chars(count))
      }
    }
  }
}
