import ./helpers { small_hive }

const low = Digits.between(0, 1)
const high = Digits.between(2, 3)

expect standing(:odd, low, Digits.odd()) == :definite
expect standing(:odd, low, high) == :possible
expect standing(:equal(2), low, low) == :never_counts
expect standing(:larger, low, high) == :definite
expect standing(:larger, low, low) == :possible
expect standing(:larger, high, Digits.only(2)) == :never_counts

test "a cell starts out limited by the length of its line" {
  expect widest_limits(small_hive()).map(digits => digits.highest()) == [2, 2, 2, 1, 2, 2, 1]
}

test "a tally names the definite and the possible contributors" {
  hive = small_hive()
  var limits = widest_limits(hive)
  limits[3] = Digits.only(1)
  expect Tally(hive, limits, 2, limits[2]) == Tally { definite: [3], possible: [4] }
  expect Tally(hive, limits, 5, limits[5]) == Tally { definite: [], possible: [1] }
}

test "what counts as larger depends on the speaker's own number" {
  hive = small_hive()
  var limits = widest_limits(hive)
  limits[3] = Digits.only(1)
  expect Tally(hive, limits, 4, Digits.only(0)) == Tally { definite: [3], possible: [2] }
  expect Tally(hive, limits, 4, Digits.only(1)) == Tally { definite: [], possible: [2] }
  expect Tally(hive, limits, 4, limits[4]) == Tally { definite: [], possible: [3, 2] }
}
