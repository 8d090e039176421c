import crc

test "the format, worked by hand" {
  expect write(["ELM", "ELM ST", "ELM ST", "EMU"]) == concat([
    "SLG1",
    u32(0xfabc8029).le_bytes(),  // This is from zlib.
    u64(4).le_bytes(),
    u64(0).le_bytes(),
    [0, 3],
    "ELM",
    [3, 3],
    " ST",
    [6, 0],
    [1, 2],
    "MU",
  ])
}

test "the seventeenth name is a restart point, and is stored whole" {
  stored = write(List.filled(17, "OAK"))

  // The first block has five bytes for its restart point, and two for each other name.
  expect stored[16..32] == concat([u64(0).le_bytes(), u64(35).le_bytes()])
  expect stored[32 + 35..] == concat([[0, 3], "OAK"])
}

test "a letter is never split, though Ä and Ö begin with the same byte" {
  expect write(["BÄR", "BÖE"]).ends_with(concat([[1, 3], "ÖE"]))
}

// Gives the bytes a correct checksum, as a faulty writer would.
fn sealed(take stored: List<u8>) -> List<u8> {
  stored.store_le32(4, crc.crc32(0, stored[8..]))
  stored
}

fn forged(name_count: u64, restarts: [u64], entries: [u8]) -> List<u8> {
  var stored = concat(["SLG1", [0, 0, 0, 0], name_count.le_bytes()])
  for offset in restarts { stored.put_le64(offset) }
  sealed(concat([stored, entries]))
}

test "a header that doesn't fit the rest is refused" {
  expect open_sorted("") fails :not_a_list
  expect open_sorted("ASH LANE\nELM STREET\n") fails :not_a_list
  expect open_sorted(forged(1, [], [])) fails :bad_count
  expect open_sorted(forged(each(u64(1) << 55, u64.max_value()), [0], [0, 0])) fails :bad_count
  expect open_sorted(forged(2, [0], [0, 1, 'A'])) fails :bad_entry(1)
  expect open_sorted(forged(1, [0], [0, 1, 'A', 1, 0])) fails :trailing_bytes
  expect open_sorted(forged(1, [1], [0, 0, 0])) fails :bad_entry(0)
}

fn after_bar(entry: [u8]) -> List<u8> { forged(2, [0], concat([[0, 4], "BÄR", entry])) }

test "an entry that would mislead a search is refused, though its checksum is right" {
  expect open_sorted(after_bar([3, 1, 'U'])).blocks.name_count == 2
  expect open_sorted(after_bar([5, 1, 'U'])) fails :bad_entry(1)  // It shares more than there is.
  expect open_sorted(after_bar([2, 1, 0x96])) fails :bad_entry(1)  // It shares half of a letter.
  expect open_sorted(after_bar([3, 2, 'R', 'E'])) fails :bad_entry(1)  // It could share more.
  expect open_sorted(after_bar([3, 1, 'A'])) fails :bad_entry(1)  // It's out of order.
  expect open_sorted(after_bar([3, 0])) fails :bad_entry(1)  // So is this.
  expect open_sorted(after_bar([3, 1, 0xff])) fails :bad_entry(1)  // It isn't UTF-8.
  expect open_sorted(after_bar([3, 2, 'U'])) fails :bad_entry(1)  // It runs past the end.
  expect open_sorted(after_bar([3, 0x80])) fails :bad_entry(1)  // So does its size.
}

fn after_block_of_b(offset: u64, entry: [u8]) -> List<u8> {
  forged(17, [0, offset], concat([[0, 1, 'B'], [u8(1), 0].repeat(15), entry]))
}

test "a restart point has to be whole, in order and where the table says" {
  expect open_sorted(after_block_of_b(33, [0, 1, 'B'])).blocks.name_count == 17
  expect open_sorted(after_block_of_b(33, [1, 1, 'B'])) fails :bad_entry(16)
  expect open_sorted(after_block_of_b(33, [0, 1, 'A'])) fails :bad_entry(16)
  expect open_sorted(after_block_of_b(0, [0, 1, 'B'])) fails :bad_entry(16)
}

test "names in any order are read back, but can't be opened for searching" (names: List<Text>) {
  stored = write(names)
  var reader = open(stored).read_from(0)
  for name in names { expect reader.next_name() == name }
  if not names.is_sorted() { expect open_sorted(stored) fails :bad_entry(_) }
}
