// Invents hives whose reports are all true. The numbers come first, and then each cell is given a
// question that its number happens to answer.
import random { Rng }
import ./comb { Cell, Direction, Radius, Spot }
import ./hive { Clue, Digit, Hive, Question }

const questions: List<Question> = [:odd, :larger, :equal(0), :equal(1), :equal(2), :equal(3)]

// Numbers are drawn from the front of this bag, and a larger comb reaches further into it. Small
// ones are the commonest, since few questions have a large answer.
const digit_bag: List<Digit> = [0, 1, 1, 2, 2, 0, 1, 2, 3, 3, 3, 4, 2, 3, 4, 5]

pub data Sketch { hive: Hive, answer: List<Digit> }

pub fn sketch(edit rng: Rng, radius: Radius) -> Sketch {
  spots = comb.spots(radius)
  sights = List.filled_by(spots.size, cell => sights_from(spots, cell))
  var answer = List.filled_by(spots.size, _ => random_digit(edit rng, radius))

  // A number that answers no question is drawn again, though that may upset those who look at it.
  while first_misfit(sights, answer) is some(cell) { answer[cell] = random_digit(edit rng, radius) }

  clues =
    List.filled_by(spots.size, cell => choose(edit rng, fitting_clues(sights[cell], cell, answer)))
  Sketch { hive: Hive(radius, clues), answer }
}

// A line that a cell could be made to look along.
data Sight { direction: Direction, line: List<Cell> }

// A line of one cell makes for a dull question, but the middle of the smallest comb has no other.
fn sights_from(spots: [Spot], cell: Cell) -> List<Sight> {
  all = Direction.all.map(direction => Sight { direction, line: comb.line(spots, cell, direction) })
  long = all.filter(sight => sight.line.size >= 2)
  if long.is_empty() { all } else { long }
}

fn random_digit(edit rng: Rng, radius: Radius) -> Digit { digit_bag[rng.below(bag_size(radius))] }

table bag_size(radius: Radius) -> Int {
  1    => 5
  2    => 12
  else => 16
}

fn first_misfit(sights: [List<Sight>], answer: [Digit]) -> Cell? {
  for cell, own_sights in sights {
    if fitting_clues(own_sights, cell, answer).is_empty() { return cell }
  }

  none
}

fn fitting_clues(sights: [Sight], cell: Cell, answer: [Digit]) -> List<Clue> {
  var clues = List<Clue>()
  for sight in sights {
    for question in questions {
      // Asking for a digit that's nowhere in the hive would make for too many easy zeros.
      if question is :equal(digit) and not answer.has(digit) { continue }
      if question.count_along(sight.line, answer[cell], answer) == answer[cell] {
        clues.push(Clue { direction: sight.direction, question })
      }
    }
  }

  clues
}

fn choose(edit rng: Rng, clues: [Clue]) -> Clue {
  bag = clues.flat_map(clue => List.filled(weight(clue.question), clue))
  bag[rng.below(bag.size)]
}

// The questions that seldom fit are favored, or those that ask for a digit would crowd them out.
table weight(question: Question) -> Size {
  :larger   => 8
  :odd      => 2
  :equal(_) => 1
}
