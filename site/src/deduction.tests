import ./helpers { knowing, small_hive }

fn outcome(found: Deduction?) -> List<(Cell, List<Digit>)> {
  (found else return []).changes.map(change => (change.cell, change.after.list()))
}

test "a definite contributor raises the lower limit" {
  found = listen(small_hive(), knowing([(3, 1)]), 2)
  expect found?.tally == Tally { definite: [3], possible: [4] }
  expect outcome(found) == [(2, [1, 2])]
}

test "a cell that can't count lowers the upper limit" {
  expect outcome(listen(small_hive(), knowing([(3, 0)]), 2)) == [(2, [0, 1])]
}

test "a count that needs every possible contributor settles them all" {
  expect outcome(listen(small_hive(), knowing([(2, 2)]), 2)) == [(3, [1]), (4, [1])]
}

test "a count that's already made up rules out the rest" {
  expect outcome(listen(small_hive(), knowing([(2, 1), (3, 1)]), 2)) == [(4, [0, 2])]
}

test "a cell that counts larger numbers can't be too high to see any" {
  found = listen(small_hive(), knowing([]), 4)
  expect found?.step == Step { speaker: 4, rule: :cannot_be(Digits.only(2)) }
  expect outcome(found) == [(4, [0, 1])]
}

test "nor so low that it sees too many" {
  var limits = knowing([(3, 1)])
  limits[4] = Digits.between(0, 1)
  expect outcome(listen(small_hive(), limits, 4)) == [(4, [1])]
}

test "a report that can't be true is a contradiction" {
  found = listen(small_hive(), knowing([(2, 0), (3, 1)]), 2) else panic("nothing was found")
  expect found.is_contradiction()
}

test "a member with nothing to add says nothing" {
  expect listen(small_hive(), knowing([]), 2) is none
}
