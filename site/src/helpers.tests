import random
import ./comb { Cell, Radius }
import ./digits { Digits }
import ./game { Game }
import ./hive { Clue, Digit, Hive }
import ./levels { HiveId, compose }
import ./mark { Edit }
import ./sketch { sketch }
import ./tally { widest_limits }

// A hive that's small enough to work out by hand.
//
//      0 1      0 counts 1s among 3 6        1 counts odd numbers among 3 5
//     2 3 4     2 counts odd among 3 4       3 counts 2s among 0      4 counts larger among 3 2
//      5 6      5 counts 0s among 3 1        6 counts 0s among 5
pub fn small_hive() -> Hive {
  Hive(1, [
    Clue { direction: :south_east, question: :equal(1) },
    Clue { direction: :south_west, question: :odd },
    Clue { direction: :east, question: :odd },
    Clue { direction: :north_west, question: :equal(2) },
    Clue { direction: :west, question: :larger },
    Clue { direction: :north_east, question: :equal(0) },
    Clue { direction: :west, question: :equal(0) },
  ])
}

// With no starting numbers it has three answers. Only the first has a 1 in the middle.
pub const small_answers: List<List<Digit>> = [
  [2, 1, 2, 1, 1, 0, 1],
  [0, 1, 0, 0, 0, 1, 0],
  [0, 0, 0, 0, 0, 2, 0],
]

// Finds every answer of a seven-cell hive by trying each filling of it with 0s, 1s and 2s.
pub fn answers_by_brute_force(hive: Hive) -> List<List<Digit>> {
  fillings = List.filled_by(3.pow(7), code => List.filled_by(7, at => Digit(code / 3.pow(at) % 3)))
  fillings.filter(numbers => hive.is_solved_by(numbers))
}

// The small hive's limits, with some cells filled in.
pub fn knowing(numbers: [(Cell, Digit)]) -> List<Digits> {
  var limits = widest_limits(small_hive())
  for (cell, number) in numbers { limits[cell] = Digits.only(number) }
  limits
}

// The first hive that a player meets, whose starting number is Ada's 1.
//
//        Ada Bea        Ada: odd among Dot Gia      Bea: 0s among Dot Fay           1 1
//      Cy Dot Eve       Cy: odd among Dot Eve       Dot: larger among Cy           2 1 1
//        Fay Gia        Eve: larger among Dot Cy    Fay: 2s among Dot Bea           0 0
//                       Gia: 2s among Dot Ada
pub fn first_game() -> Game { Game(compose(HiveId { level: :hatchling, number: 1 }), []) }

// A hive that needn't have been released, with some of its wrong digits ruled out at random.
pub fn random_position(edit rng: random.Rng, radius: Radius) -> (Hive, List<Digits>) {
  drawn = sketch(edit rng, radius)
  var limits = widest_limits(drawn.hive)
  for _ in 0..rng.below(5 * limits.size) {
    (cell, digit) = (rng.below(limits.size), Digit(rng.below(7)))
    if digit != drawn.answer[cell] { limits[cell] = limits[cell].without(Digits.only(digit)) }
  }

  (drawn.hive, limits)
}

// Makes marks at random, right and wrong.
pub fn scribble(edit game: Game, edit rng: random.Rng) {
  for _ in 0..rng.below(60) {
    digit = Digit(rng.below(5))
    edits: List<Edit> = [:enter(digit), :rule_out_or_in(digit), :rule_out_or_in(digit), :erase]
    game.write(rng.below(game.marks.size), edits[rng.below(edits.size)])
  }
}
