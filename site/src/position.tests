import random
import ./helpers { scribble }
import ./levels { HiveId, Level, compose }
import ./model
import ./words

const bea = 1
const eve = 4
const fay = 5
const ivy = 9

fn played(take position: Position, moves: [Move]) -> Position {
  for move in moves { position = position.after(move) }
  position
}

fn queen_3(moves: [Move]) -> Position {
  played(Position(compose(HiveId { level: :queen, number: 3 }), [], none), moves)
}

fn brief(position: Position, cell: Cell) -> Text { words.brief(position.limits()[cell]) }

test "a trial starts from a digit that an open cell shows, and can only narrow the real marks" {
  real = queen_3([:write(eve, :enter(0)), :write(fay, :rule_out_or_in(2))])
  expect real.after(:suppose(eve, 0)) fails Refusal.is_filled(4)
  expect real.after(:suppose(fay, 2)) fails Refusal.is_ruled_out(5, 2)
  expect real.after(:end(:keep)) fails Refusal.has_no_trial

  trying = real.after(:suppose(bea, 3))
  expect trying.after(:write(fay, :enter(2))) fails Refusal.is_ruled_out(5, 2)
  expect trying.after(:write(fay, :rule_out_or_in(2))) fails Refusal.is_ruled_out(5, 2)
  expect trying.after(:write(eve, :enter(1))) fails Refusal.is_filled(4)
  expect trying.after(:write(bea, :erase)) fails Refusal.is_supposed(1)
  expect trying.after(:suppose(fay, 0)) fails Refusal.has_trial
  expect played(trying, [:write(fay, :enter(0)), :end(:drop)]) == real
}

test "a slip is refused alike in a trial and out of one, and a finished hive refuses any move" {
  opening = Position(compose(HiveId { level: :hatchling, number: 1 }), [], none)
  position = if each(false, true) { opening.after(:suppose(bea, 1)) } else { opening }
  expect position.after(:write(0, :erase)) fails Refusal.is_starter(0)
  expect position.after(:suppose(0, 5)) fails Refusal.is_starter(0)
  expect position.after(:write(bea, :rule_out_or_in(3))) fails Refusal.is_too_large(1, 3, 2)

  var finished = copy opening
  for cell in 1..7 {
    finished = finished.after(:write(cell, :enter(opening.game.puzzle.answer[cell])))
  }

  moves: List<Move> = [:write(0, :erase), :suppose(bea, 1), :end(:drop), :clear_mistakes]
  for move in moves { expect finished.after(move) fails Refusal.is_finished }
}

test "a digit that the trial ruled out can come back, and one Erase undoes notes and entry alike" {
  trying = queen_3([:suppose(bea, 3), :write(fay, :rule_out_or_in(1))])
  expect brief(trying, fay) == "0, 2"
  expect brief(trying.after(:write(fay, :rule_out_or_in(1))), fay) == "0–2"
  expect brief(played(trying, [:write(fay, :enter(0)), :write(fay, :erase)]), fay) == "0–2"
}

test "Keep leaves the notes that were under an entry, real or supposed" {
  kept = queen_3([
    :write(eve, :rule_out_or_in(2)),
    :write(eve, :enter(0)),
    :write(bea, :rule_out_or_in(0)),
    :suppose(bea, 3),
    :end(:keep),
  ])
  expect kept.trial is none and brief(kept, bea) == "3"
  erased = played(kept, [:write(eve, :erase), :write(bea, :erase)])
  expect brief(erased, eve) == "0–1" and brief(erased, bea) == "1–3"
}

test "a guess that turns someone red doesn't show that the supposition fails" {
  expect queen_3([:suppose(bea, 3), :end(:rule_it_out)]) fails Refusal.nobody_is_red
  guess: List<Move> = [:write(ivy, :enter(2)), :end(:rule_it_out)]
  expect played(queen_3([:suppose(bea, each(1, 2))]), guess) fails Refusal.not_shown_to_fail
  expect brief(played(queen_3([:suppose(bea, 3)]), guess), bea) == "0–2"
}

test "Rule it out is accepted just when someone is red and the plain solver's steps fail" {
  set_time_limit(2m)
  id = HiveId { level: Level.all[each(0..4)], number: each(1..=3) }
  puzzle = compose(id)
  reports = model.reports_of(puzzle.hive)
  var rng = random.new(id.number)
  for round in 0..30 {
    var real = Game(puzzle, [])
    if round % 3 == 0 { scribble(edit real, edit rng) }
    (cell, digit) = (rng.below(real.marks.size), Digit(rng.below(3)))
    var trying = Position(puzzle, real.marks, none).after(:suppose(cell, digit)) catch _ {
      continue
    }

    for _ in 0..rng.below(12) {
      guess: Move = :write(rng.below(real.marks.size), :enter(Digit(rng.below(3))))
      trying = trying.after(guess) catch _ { continue }
    }

    is_red = reports.any(report => {
      var board = model.board_of(trying.limits())
      report.narrow_speaker(edit board)
      model.is_impossible(board)
    })

    start = model.supposing(model.board_of(real.limits()), cell, digit)
    is_shown = model.is_impossible(model.settled(reports, start))
    ending = trying.after(:end(:rule_it_out)) catch _ { trying }
    expect (ending.trial is none) == (is_red and is_shown)
  }
}

test "a wrong entry and a right digit that's ruled out each count once, and nothing else does" {
  expect queen_3([]).check() == 0
  expect queen_3([:write(bea, :enter(2)), :write(fay, :rule_out_or_in(2))]).check() == 0
  expect queen_3([:write(bea, :enter(1)), :write(fay, :rule_out_or_in(0))]).check() == 2
  expect queen_3([:write(bea, :rule_out_or_in(2)), :write(bea, :enter(1))]).check() == 1
}

test "Clear mistakes takes a wrong cell's notes too, and leaves those under a right entry" {
  right: List<Move> = [:write(eve, :rule_out_or_in(2)), :write(eve, :enter(0))]
  wrong: List<Move> = [:write(bea, :rule_out_or_in(0)), :write(bea, :enter(1))]
  expect queen_3(right + wrong).after(:clear_mistakes) == queen_3(right)
}

test "a trial gets no count and no clearing, whether its marks or the real ones are wrong" {
  trying = queen_3([:write(eve, :enter(each(0, 1))), :suppose(bea, each(2, 3))])
  expect trying.check() is none
  expect trying.after(:clear_mistakes) fails Refusal.would_peek
}

test "from random marks, Check counts just the cells that Clear mistakes opens again" {
  id = HiveId { level: Level.all[each(0..4)], number: each(1..=3) }
  puzzle = compose(id)
  opening = Game(puzzle, [])
  var rng = random.new(id.number)
  for _ in 0..30 {
    var real = copy opening
    scribble(edit real, edit rng)
    before = Position(puzzle, real.marks, none)
    cleared = before.after(:clear_mistakes)
    var wrong = 0
    for cell, shown in model.board_of(before.limits()) {
      is_right = shown.has(puzzle.answer[cell])
      expect cleared.game.marks[cell]
        == if is_right { real.marks[cell] } else { opening.marks[cell] }
      if not is_right { wrong += 1 }
    }

    expect before.check() == wrong and cleared.check() == 0
  }
}
