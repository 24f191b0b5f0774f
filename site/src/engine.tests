import ./helpers { answers_by_trial, knowing, small_answers, small_hive }
import ./hive { Clue }
import ./tally { widest_limits }

test "one starting number is enough to finish the small hive" {
  var limits = knowing([(3, 1)])
  expect run(small_hive(), edit limits, 0) == 0
  expect limits == small_answers[0].map(Digits.only)
}

test "the engine stalls while several answers remain" {
  var limits = knowing([])
  run(small_hive(), edit limits, 99)
  expect limits.map(digits => digits.list())
    == [[0, 1, 2], [0, 1], [0, 1, 2], [0, 1], [0, 1], [0, 1, 2], [0, 1]]
}

test "the engine never loses an answer that trying everything finds" (clues: [Clue; 7]) {
  hive = Hive(1, clues)
  var limits = widest_limits(hive)
  run(hive, edit limits, 99)
  for answer in answers_by_trial(hive) {
    for cell, number in answer { expect limits[cell].has(number) }
  }
}
