import random
import ./comb { Radius }
import ./helpers { answers_by_brute_force, knowing, random_position, small_answers, small_hive }
import ./hive { Clue }
import ./model
import ./tally { widest_limits }

test "one starting number is enough to finish the small hive" {
  var limits = knowing([(3, 1)])
  expect run(small_hive(), edit limits, 0) == 0
  expect limits == small_answers[0].map(Digits.only)
}

test "the engine stalls while several answers remain" {
  var limits = knowing([])
  run(small_hive(), edit limits, 99)
  expect limits.map(digits => digits.list())
    == [[0, 1, 2], [0, 1], [0, 1, 2], [0, 1], [0, 1], [0, 1, 2], [0, 1]]
}

test "the engine never loses an answer that trying everything finds" (clues: [Clue; 7]) {
  hive = Hive(1, clues)
  var limits = widest_limits(hive)
  run(hive, edit limits, 99)
  for answer in answers_by_brute_force(hive) {
    for cell, number in answer { expect limits[cell].has(number) }
  }
}

test "without circles, the engine stalls just where the model does" (seed: u32, radius: Radius) {
  var rng = random.new(seed)
  (hive, start) = random_position(edit rng, radius)
  var limits = copy start
  run(hive, edit limits, 0)
  expect model.board_of(limits) == model.settled(model.reports_of(hive), model.board_of(start))
}

test "with circles of any length, it also stalls just where the model does" {
  set_time_limit(2m)
  var rng = random.new(each(0..200))
  (hive, start) = random_position(edit rng, each(1, 2))
  var limits = copy start
  run(hive, edit limits, any_length)
  expect model.board_of(limits)
    == model.settled_with_circles(model.reports_of(hive), model.board_of(start))
}
