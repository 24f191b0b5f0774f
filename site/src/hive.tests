import ./helpers { answers_by_brute_force, small_answers, small_hive }

expect Question.odd.counts(0, 3) and not Question.odd.counts(1, 0)
expect Question.larger.counts(1, 2) and not Question.larger.counts(2, 2)
expect Question.equal(2).counts(0, 2) and not Question.equal(2).counts(3, 3)

test "each cell counts along its own line" {
  hive = small_hive()
  numbers: List<Digit> = [2, 0, 2, 1, 0, 3, 1]
  expect List.filled_by(7, cell => hive.count(cell, numbers)) == [2, 2, 1, 1, 2, 1, 0]
}

test "only the numbers that make every report true solve a hive" {
  expect answers_by_brute_force(small_hive()).sorted() == small_answers.sorted()
  expect not small_hive().is_solved_by([])
}

test "a cell's watchers are those that look at it" {
  expect small_hive().watchers(3) == [0, 1, 2, 4, 5]
  expect small_hive().watchers(0) == [3]
}
