import random
import ./deduction { Deduction }
import ./digits { Digits }
import ./helpers { first_game, scribble }
import ./hive { Digit }
import ./levels { HiveId, Level, compose, last_number }
import ./model { Board, Report }

// Takes one of a hint's steps on the model's board. It mustn't rule out more than the model's does.
fn take_step(reports: [Report], edit board: Board, found: Deduction) {
  report = reports[found.step.speaker]
  var furthest = copy board
  if found.step.rule is :all_needed | :none_needed {
    report.narrow_line(edit furthest)
  } else {
    report.narrow_speaker(edit furthest)
  }

  // It only says "If she were 2" when she could be.
  if found.step.rule is :cannot_be(digits) {
    expect digits.list().all(digit => board[report.speaker].has(digit))
  }

  for change in found.changes {
    board[change.cell].retain(digit => change.after.has(Digit(digit)))
    expect furthest[change.cell].all(digit => board[change.cell].has(digit))
  }
}

fn check_insight(reports: [Report], take board: Board, insight: Insight) {
  match insight {
    :direct(found) => take_step(reports, edit board, found)
    :circular(circle) => {
      expect model.settled(reports, board) == board
      expect model.suppositions(board).has((circle.cell, circle.digit))
      board[circle.cell] = [circle.digit]
      for link in circle.links { take_step(reports, edit board, link) }

      // The hint ends by saying that its last speaker's report is false.
      expect board[circle.links[circle.links.size - 1].step.speaker].is_empty()
    }
  }
}

// Takes hints until there are no more, and checks that each one gets somewhere by steps that the
// model allows. Returns how many reports each of their circles had.
fn follow_hints(edit game: Game) -> ignorable List<Int> {
  var circles = List<Int>()
  while hint_for(game) is some(hint) {
    if hint.grounds is :reasoning(:circular(circle)) { circles.push(circle.links.size) }
    if hint.grounds is :reasoning(insight) {
      check_insight(model.reports_of(game.puzzle.hive), model.board_of(game.limits()), insight)
    }

    before = game.limits()
    game.accept(hint.changes)
    expect game.limits() != before
  }

  circles
}

test "hints alone finish every hive, with circles of up to four reports in just the queen's" {
  set_time_limit(5m)
  level = Level.all[each(0..4)]
  var game = Game(compose(HiveId { level, number: each(1..=last_number) }), [])
  circles = follow_hints(edit game)
  expect game.is_finished()
  expect circles.is_empty() == (level != :queen)
  expect circles.all(reports => reports <= 4)
}

test "hints finish a hive from whatever the player has written" {
  set_time_limit(2m)
  number = each(1..=last_number)
  puzzle = compose(HiveId { level: :queen, number })
  var rng = random.new(number)
  for _ in 0..8 {
    var game = Game(puzzle, [])
    scribble(edit game, edit rng)
    follow_hints(edit game)
    expect game.is_finished()
  }
}

test "a wrong entry is ruled out, and the notes under it are kept" {
  var game = first_game()
  game.write(2, :rule_out_or_in(0))
  game.write(2, :enter(1))
  hint = hint_for(game) else panic("there's no hint")
  expect hint.grounds == :mistake(2)
  expect hint.changes == [Change { cell: 2, before: Digits.only(1), after: Digits.only(2) }]
}

test "ruling out the right digit is a mistake too" {
  var game = first_game()
  game.write(2, :rule_out_or_in(2))
  expect hint_for(game)?.changes
    == [Change { cell: 2, before: Digits.between(0, 1), after: Digits.only(2) }]
}

test "of two mistakes, the one whose report is false comes first" {
  var game = first_game()
  game.write(1, :enter(2))
  game.write(6, :enter(2))
  expect hint_for(game)?.grounds == :mistake(6)
}

// This is README.md's example of the step that the engine leaves out.
test "Jo's report alone could narrow Nia in Queen 34, but the tenth hint is a circle" {
  var game = Game(compose(HiveId { level: :queen, number: 34 }), [])
  for _ in 0..9 {
    game.accept((hint_for(game) else panic("too few hints")).changes)
  }

  expect hint_for(game)?.grounds is some(:reasoning(:circular(_)))

  (jo, mae, nia) = (10, 14, 17)
  report = model.reports_of(game.puzzle.hive)[jo]
  var board = model.board_of(game.limits())
  expect report.question == :larger and report.line == [mae, nia]
  expect board[jo] == [0, 1] and board[mae] == [0, 1] and board[nia] == [0, 1, 2]
  report.narrow_line(edit board, even_if_open: true)
  expect board[nia] == [0, 2]
}
