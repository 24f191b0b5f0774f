import random
import ./deduction { Step }
import ./helpers { first_game, scribble }
import ./hint { hint_for }
import ./hive { Digit }
import ./levels { HiveId, Level, compose }
import ./model

fn queens_game() -> Game { Game(compose(HiveId { level: :queen, number: 3 }), []) }

// The hint that comes after this many others have been taken.
fn nth_hint(take game: Game, skipped: Int) -> Explanation {
  for _ in 0..skipped {
    game.accept((hint_for(game) else panic("too few hints")).changes)
  }

  explain(Position(game.puzzle, game.marks, none), hint_for(game) else panic("too few hints"))
}

fn prose(explanation: Explanation) -> Text {
  reasons = explanation.scenes.map(scene => scene.reason).join(" ")
  "{explanation.title}: {reasons} {explanation.conclusion}"
}

test "each rule has its own words" {
  expect prose(nth_hint(first_game(), 0)) == "Listen to Gia: Her count is exactly 0. So Gia is 0."
  expect prose(nth_hint(first_game(), 4))
    == "Listen to Bea: Her count is at most 1. So Bea is 0 or 1."
  expect prose(nth_hint(first_game(), 3))
    == "Listen to Cy: She’s 2, and only gets there if every possible contributor counts. So Eve is 1."
  expect prose(nth_hint(queens_game(), 5))
    == "Listen to Ivy: If she were 2, her count would be at most 1. So Ivy is 0 or 1."
  expect prose(nth_hint(queens_game(), 9))
    == "Listen to Hana: Her count is at least 1 and at most 2. So Hana is 1 or 2."
}

test "a count that's already made up says so" {
  var game = first_game()
  game.write(3, :enter(1))
  found = deduction.deduce(game.puzzle.hive, game.limits(), Step { speaker: 0, rule: :none_needed })
  expect reason(found, game.limits())
    == "She’s 1, and has that many already, so no possible contributor may count."
}

test "each link of a circle is shown with what the earlier ones supposed" {
  explanation = nth_hint(queens_game(), 8)
  expect explanation.premise == "Suppose that Lee is 0, and follow 2 reports."
  expect explanation.scenes.map(scene => scene.reason) == [
    "She’s 0, so no possible contributor may count. Then Lu is 0, Mae is 0 and Meg is 0.",
    "Her count is exactly 2. But she has to be 0, so her report is false.",
  ]
  expect explanation.scenes.map(scene => words.brief(scene.limits[14])) == ["0–2", "0"]
  expect explanation.conclusion == "So Lee can’t be 0. She’s 1."
}

test "a mistake is explained by its own report, if that shows it" {
  var game = first_game()
  game.write(1, :enter(0))
  expect prose(nth_hint(game, 0))
    == "Look again at Bea: With her like this, the reports can’t all be true together. Bea isn’t 0. She’s 1 or 2."
  game.write(6, :enter(1))
  expect prose(nth_hint(game, 0))
    == "Look again at Gia: As things stand, her count is 0. Gia isn’t 1. She’s 0 or 2."
}

test "whatever the mistakes, a count that's given as the reason holds with the others put right" {
  set_time_limit(2m)
  id = HiveId { level: Level.all[each(0..4)], number: each(1..=3) }
  puzzle = compose(id)
  reports = model.reports_of(puzzle.hive)
  var rng = random.new(id.number)
  for _ in 0..150 {
    var game = Game(puzzle, [])
    scribble(edit game, edit rng)
    board = model.board_of(game.limits())
    wrong = puzzle.hive.cells().filter(cell => not board[cell].has(puzzle.answer[cell]))
    if wrong.is_empty() { continue }

    Scene { speaker, reason: said, .. } = nth_hint(game, 0).scenes[0]
    if said.bytes.any(letter => letter.is_digit()) {
      (definite, possible) = reports[speaker].contributors(board[speaker], board)
      count = Digits.between(definite.size, definite.size + possible.size)
      expect said == "As things stand, her count is {spoken(count)}."
      for own in board[speaker] {
        var numbers = copy puzzle.answer
        numbers[speaker] = Digit(own)
        expect count.has(Digit(puzzle.hive.count(speaker, numbers)))
      }
    }

    expect said.contains("wrong too") == wrong.any(cell => reports[speaker].line.has(cell))
  }
}

// Cy's 0 makes Ada 0, and Ada's makes Hana 0. But Hana sees Kit, who counts Cy.
test "a circle's trail follows who depends on whom" {
  explanation = nth_hint(Game(compose(HiveId { level: :queen, number: 8 }), []), 10)
  expect explanation.trail.map(stride => "{name(stride.from)}>{name(stride.to)}")
    == ["Kit>Cy", "Cy>Ada", "Ada>Hana", "Hana>Kit"]
}
