test "the format, worked by hand" {
  expect write(["ELM", "ELM ST", "ELM ST", "EMU"]) == concat([
    "SLG1",
    u32(0xfabc8029).le_bytes(),  // This is from zlib.
    u64(4).le_bytes(),
    u64(0).le_bytes(),
    [0, 3],
    "ELM",
    [3, 3],
    " ST",
    [6, 0],
    [1, 2],
    "MU",
  ])
}

test "the seventeenth name is a restart point, and is stored whole" {
  stored = write(List.filled(17, "OAK"))

  // The first block has five bytes for its restart point, and two for each other name.
  expect stored[16..32] == concat([u64(0).le_bytes(), u64(35).le_bytes()])
  expect stored[32 + 35..] == concat([[0, 3], "OAK"])
}

test "a letter is never split, though Ä and Ö begin with the same byte" {
  expect write(["BÄR", "BÖE"]).ends_with(concat([[1, 3], "ÖE"]))
}
