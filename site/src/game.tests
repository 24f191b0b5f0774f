import random
import ./helpers { first_game, scribble }
import ./levels { HiveId, Level, compose }
import ./model

fn filled(numbers: [Digit]) -> Game {
  var game = first_game()
  for cell, number in numbers { game.write(cell, :enter(number)) }
  game
}

fn judged(game: Game) -> List<Verdict> { verdicts(game.puzzle.hive, game.limits()) }

test "a starting number stays, whatever is written over it" (change: Edit) {
  var game = first_game()
  game.write(0, change)
  expect game.limits()[0] == Digits.only(1)
}

test "a game is finished when every report is true, and not just when it's full" {
  expect not first_game().is_finished()
  expect not filled([1, 1, 2, 1, 1, 0, 1]).is_finished()
  expect filled([1, 1, 2, 1, 1, 0, 0]).is_finished()
}

test "a report is judged as soon as the open cells can't change it" {
  var game = first_game()
  game.write(6, :enter(0))
  game.write(2, :enter(0))
  game.write(4, :enter(1))
  expect judged(game) == [:undecided, :undecided, :broken, :undecided, :broken, :undecided, :holds]
}

// Dot counts larger numbers, and sees only Cy.
test "one who counts larger numbers turns red before her number is known" {
  var game = first_game()
  game.write(2, :enter(1))
  expect judged(game)[3] == :broken
  game.write(3, :enter(each(0, 1)))
  expect judged(game)[3] == :broken
}

test "a member is red just when no filling makes her report true" {
  set_time_limit(2m)
  id = HiveId { level: Level.all[each(0..4)], number: each(1..=3) }
  puzzle = compose(id)
  reports = model.reports_of(puzzle.hive)
  var rng = random.new(id.number)
  for _ in 0..40 {
    var game = Game(puzzle, [])
    scribble(edit game, edit rng)
    for cell, found in judged(game) {
      var board = model.board_of(game.limits())
      reports[cell].narrow_speaker(edit board)
      expect (found == :broken) == board[cell].is_empty()
    }
  }
}

test "saved marks are taken up only if they fit" {
  played = filled([1, 2])
  expect Game(played.puzzle, played.marks).marks == played.marks
  expect Game(played.puzzle, played.marks[..3]).marks == first_game().marks
  too_wide = List.filled(7, Mark { notes: Digits.between(0, 6) })
  expect Game(played.puzzle, too_wide).marks == first_game().marks
}
