expect spots(1).size == 7
expect spots(2).size == 19
expect spots(3).size == 37

// The smallest comb is numbered like this:
//
//      0 1
//     2 3 4
//      5 6
test "a line runs from the next cell to the edge" {
  comb = spots(1)
  expect line(comb, 2, :east) == [3, 4]
  expect line(comb, 4, :west) == [3, 2]
  expect line(comb, 0, :south_east) == [3, 6]
  expect line(comb, 6, :north_west) == [3, 0]
  expect line(comb, 1, :south_west) == [3, 5]
  expect line(comb, 5, :north_east) == [3, 1]
  expect line(comb, 0, :west).is_empty()
}

test "no line is cut short, even in the largest comb" {
  comb = spots(3)
  for start, spot in comb {
    for direction in Direction.all {
      beyond = spot.step(direction, line(comb, start, direction).size + 1)
      expect beyond.ring() == 4
    }
  }
}
