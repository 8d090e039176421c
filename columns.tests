import ./helpers { written_in_columns }

test "the format, worked by hand" {
  spare = List.filled(64, u8(0))
  stored = written_in_columns(["ELM", "ELM ST", "ELM ST", "EMU"])
  expect stored.starts_with("SLC2")
  expect stored[8..] == concat([
    u64(4).le_bytes(),
    concat([[0, 3, 255, 1], spare]),
    concat([['E', ' ', 0, 'M'], spare]),
    concat([[224, 227, 229, 229, 230], spare[1..]]),
    u32(224).le_bytes(),
    concat(["ELM", "ST", "U", spare]),
  ])
}

test "names are read back from any index, though a block's tails take over 256 bytes" {
  size = each(3, 30, 254)
  names = List.filled_by(40, i => "{i / 2}".pad_end(size, 'X')).sorted()
  stored = written_in_columns(names)
  list = open(stored)
  for index, name in names { expect list.name(index) == name }
}

test "a name of 255 bytes doesn't fit" { expect write(["A", "B".repeat(255)]) is none }

// Changes a byte and mends the checksum, as a faulty writer would.
fn forged(names: [Text], at: Size, byte: u8) -> List<u8> {
  var stored = written_in_columns(names)
  stored[at] = byte
  header.seal(edit stored)
  stored
}

test "a count that doesn't fit the rest is refused" {
  expect open(forged(["A"], each(8, 11, 12, 15), 0xff)) fails :bad_count
  expect open(forged(["A"], shared_at + 1, 1)) fails :trailing_bytes
}

test "an entry that would mislead a search is refused, though its checksum is right" {
  names: List<Text> = ["BÄR", "BÄUME"]
  (shared, lead, low, tail) = (shared_at + 1, leads_at(2) + 1, lows_at(2) + 1, tails_at(2) + 4)
  expect open(forged(names, lead, 'S')).name_count == 2
  expect open(forged(names, shared, 5)) fails :bad_entry(1)  // It shares more than there is.
  expect open(forged(names, shared, 255)) fails :bad_entry(1)  // It's a duplicate with a tail.
  expect open(forged(names, lead, 'R')) fails :bad_entry(1)  // It could share more.
  expect open(forged(names, lead, 'A')) fails :bad_entry(1)  // It's out of order.
  expect open(forged(names, lead, 0xc3)) fails :bad_entry(1)  // It isn't UTF-8.
  expect open(forged(names, tail + 1, 0xc3)) fails :bad_entry(1)  // Nor is this.
  expect open(forged(names, low + 1, u8(tail + 3))) fails :bad_entry(1)  // It runs past the end.
  expect open(forged(names, low - 1, u8(tail - 3))) fails :bad_entry(0)  // It's out of place.
}

test "a name that's too long is refused" {
  names: List<Text> = ["AA", "B".repeat(254)]
  expect open(forged(names, shared_at + 1, each(1, 2))) fails :bad_entry(1)
}

test "a restart point has to agree with its columns, and be where the table says" {
  opening = "A".repeat(each(1, 40))
  names = List.filled(16, opening + "B") + [opening + "CD"]
  tail = tails_at(17) + opening.size + 1
  expect open(forged(names, tail + opening.size + 1, 'E')).name_count == 17
  expect open(forged(names, tail + opening.size, 'E')) fails :bad_entry(16)
  expect open(forged(names, tail + opening.size - 1, 'E')) fails :bad_entry(16)
  expect open(forged(names, shared_at + 16, each(0, 255))) fails :bad_entry(16)
  expect open(forged(names, lows_at(17) + 17, u8.wrap(tail + opening.size))) fails :bad_entry(16)
  expect open(forged(names, restarts_at(17) + each(4, 6), 0xff)) fails :bad_entry(16)
}
