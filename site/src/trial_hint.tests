import random
import ./explain { explain }
import ./hive { Digit }
import ./levels { HiveId, Level, compose }
import ./model
import ./position { Move, Position }
import ./comb { Cell }

fn hint_in(position: Position) -> Hint { position.hint() else panic("there's no hint") }

fn with_hint_marked(position: Position) -> Position { position.after(:mark(hint_in(position))) }

fn with_hints_marked(take position: Position) -> Position {
  while hint_in(position).grounds is :reasoning(_) { position = with_hint_marked(position) }
  position
}

fn prose(position: Position) -> Text {
  said = explain(position, hint_in(position))
  ([said.title + ":"] + said.scenes.map(scene => scene.reason) + [said.conclusion]).join(" ")
}

fn supposing_bea(digit: Digit) -> Position {
  Position(compose(HiveId { level: :queen, number: 3 }), [], none).after(:suppose(1, digit))
}

test "hints end at a false report, a stall or a board that's all true" {
  expect hint_in(with_hints_marked(supposing_bea(3))).grounds is :false_report(_)
  expect prose(with_hints_marked(supposing_bea(1)))
    == "The trial has stalled: No report says any more, and none is false. That proves nothing."
  expect prose(with_hints_marked(supposing_bea(2)))
    == "Every report is true: You can keep this trial."
}

test "a false report is explained, whether or not her number is known" {
  var trying = supposing_bea(3)
  for cell in [5, 10, 15] { trying = trying.after(:write(cell, :enter(0))) }
  expect prose(trying)
    == "Meg’s report is false: Her count is exactly 2. But she has to be 0. The trial can’t be true as it stands."

  // Dot counts larger numbers, and sees only Cy.
  first = Position(compose(HiveId { level: :hatchling, number: 1 }), [], none)
  expect prose(first.after(:suppose(2, 1))).starts_with(
    "Dot’s report is false: None of her digits fits. Whichever she is, her count is something else."
  )
}

test "from any guesses, each hint is what the plain solver finds on the trial's board" {
  set_time_limit(2m)
  id = HiveId { level: Level.all[each(0..4)], number: each(1..=3) }
  opening = Position(compose(id), [], none)
  reports = model.reports_of(opening.game.puzzle.hive)
  var rng = random.new(id.number)
  for _ in 0..10 {
    start: Move = :suppose(rng.below(reports.size), Digit(rng.below(2)))
    var trying = opening.after(start) catch _ { continue }
    for _ in 0..rng.below(4) {
      guess: Move = :write(rng.below(reports.size), :rule_out_or_in(Digit(rng.below(3))))
      trying = trying.after(guess) catch _ { continue }
    }

    while hint_in(trying).grounds is :reasoning(:direct(found)) {
      board = model.board_of(trying.limits())
      var furthest = copy board
      reports[found.step.speaker].narrow_speaker(edit furthest)
      reports[found.step.speaker].narrow_line(edit furthest)
      trying = with_hint_marked(trying)
      marked = model.board_of(trying.limits())
      expect first_false(reports, board) is none and marked != board
      for cell, digits in furthest { expect digits.all(digit => marked[cell].has(digit)) }
    }

    board = model.board_of(trying.limits())
    if first_false(reports, board) is some(cell) {
      expect hint_in(trying).grounds == :false_report(cell)
    } else {
      expect model.settled(reports, board) == board
      expect hint_in(trying).grounds == if model.is_filled(board) { :all_true } else { :stalled }
    }
  }
}

fn first_false(reports: [model.Report], board: model.Board) -> Cell? {
  reports.find_where(report => {
    var narrowed = copy board
    report.narrow_speaker(edit narrowed)
    model.is_impossible(narrowed)
  })
}
