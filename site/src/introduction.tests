import ./helpers { first_game }
import ./levels { HiveId, HiveNumber, compose }

test "the first hive introduces itself" {
  puzzle = first_game().puzzle
  expect threads(puzzle).map(it => "{name(it.counter)}>{name(it.counted)}")
    == ["Ada>Dot", "Bea>Fay", "Cy>Dot", "Cy>Eve", "Dot>Cy", "Eve>Cy"]
  expect introduction(puzzle) == [
    "We are 7, and 4 of us are odd.",
    "We have counted one another 6 times, and nobody counted herself.",
    "We think most of Cy and Dot, whom 2 of us count apiece.",
    "Cy and Dot count on each other.",
  ]
}

test "each member has as many threads as her number says" (number: HiveNumber) {
  puzzle = compose(HiveId { level: :hatchling, number })
  for cell, own in puzzle.answer {
    expect threads(puzzle).count(it => it.counter == cell) == own
  }
}
