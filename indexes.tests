expect write([2, 0, 1]) == [2, 0, 1]
expect write(List.filled(300, 258))[..4] == [1, 2, 1, 2]

test "indexes are read back, on each side of a change of width" {
  (count, width) = each((0, 0), (1, 1), (255, 1), (256, 2), (257, 2), (65_535, 2), (65_537, 3))
  bytes = write(List.filled_by(count, position => count - 1 - position))
  expect bytes.size == count * width
  expect open(bytes, count + 1) is none

  indexes = open(bytes, count) else panic("they're the right size")
  for position in 0..count { expect indexes.at(position) == count - 1 - position }
}
