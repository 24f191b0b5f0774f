import ./helpers { answers_by_brute_force, small_answers, small_hive }
import ./hive { Clue }

test "a hive with three answers gets a starting number that leaves one" {
  answer = small_answers[each(0..3)]
  puzzle = Puzzle.set(small_hive(), answer, 0) else panic("it wasn't set")
  expect puzzle.starters.size == 1
  starter = puzzle.starters[0]
  expect small_answers.filter(other => other[starter] == answer[starter]) == [answer]
}

test "numbers that make a report false are no puzzle" {
  expect Puzzle.set(small_hive(), [2, 1, 2, 1, 1, 0, 0], 0) is none
}

test "nor is a hive in which someone goes uncounted" {
  hive = Hive(1, List.filled(7, Clue { direction: :east, question: :odd }))
  expect Puzzle.set(hive, answers_by_brute_force(hive)[0], 0) is none
}
