import ./helpers { knowing, small_hive }
import ./hive { Clue, Question }
import ./model

fn outcome(found: Deduction?) -> List<(Cell, List<Digit>)> {
  (found else return []).changes.map(change => (change.cell, change.after.list()))
}

test "a definite contributor raises the lower limit" {
  found = listen(small_hive(), knowing([(3, 1)]), 2)
  expect found?.tally == Tally { definite: [3], possible: [4] }
  expect outcome(found) == [(2, [1, 2])]
}

test "a cell that can't count lowers the upper limit" {
  expect outcome(listen(small_hive(), knowing([(3, 0)]), 2)) == [(2, [0, 1])]
}

test "a count that needs every possible contributor settles them all" {
  expect outcome(listen(small_hive(), knowing([(2, 2)]), 2)) == [(3, [1]), (4, [1])]
}

test "a count that's already made up rules out the rest" {
  expect outcome(listen(small_hive(), knowing([(2, 1), (3, 1)]), 2)) == [(4, [0, 2])]
}

test "a cell that counts larger numbers can't be too high to see any" {
  found = listen(small_hive(), knowing([]), 4)
  expect found?.step == Step { speaker: 4, rule: :cannot_be(Digits.only(2)) }
  expect outcome(found) == [(4, [0, 1])]
}

test "nor so low that it sees too many" {
  var limits = knowing([(3, 1)])
  limits[4] = Digits.between(0, 1)
  expect outcome(listen(small_hive(), limits, 4)) == [(4, [1])]
}

test "a report that can't be true is a contradiction" {
  found = listen(small_hive(), knowing([(2, 0), (3, 1)]), 2) else panic("nothing was found")
  expect found.is_contradiction()
}

test "a member with nothing to add says nothing" {
  expect listen(small_hive(), knowing([]), 2) is none
}

// Cell 2 looks at cells 3 and 4. They're given every set of the digits 0 to 3, possible or not.
test "one report rules out just what the two kinds of step do, whatever the limits" {
  question: Question = each(:odd, :larger, :equal(0), :equal(1), :equal(2))
  hive = Hive(1, List.filled(7, Clue { direction: :east, question }))
  report = model.reports_of(hive)[2]
  for code in 0..15.pow(3) {
    var limits = knowing([])
    for at in 0..3 {
      limits[2 + at] = Digits { bits: u8(code / 15.pow(at) % 15 + 1) }
    }

    expected = model.settled([report], model.board_of(limits))
    while not limits[2].is_empty() and listen(hive, limits, 2) is some(found) {
      apply(edit limits, found.changes)
    }

    expect model.board_of(limits) == expected
  }
}
