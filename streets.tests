test "names that are out of order are refused" {
  expect encode(["ASH", "OAK", "ELM"]) fails Unsorted { index: 2 }
  expect encode(["ELM ST", "ELM"]) fails Unsorted { index: 1 }
  expect encode(["ÄHRE", "ZAUN"]) fails Unsorted { index: 1 }
}
