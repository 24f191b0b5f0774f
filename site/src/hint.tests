import ./digits { Digits }
import ./helpers { first_game }
import ./levels { HiveId, HiveNumber, Level, compose, last_number }
import ./mark { Edit }

// Takes hints until there are no more, and checks that each one gets somewhere.
fn follow_hints(edit game: Game) {
  while hint_for(game) is some(hint) {
    before = game.limits()
    game.accept(hint.changes)
    expect game.limits() != before
  }
}

test "hints alone finish every hive that the page offers" {
  set_time_limit(5m)
  var game =
    Game(compose(HiveId { level: Level.all[each(0..4)], number: each(1..=last_number) }), [])
  follow_hints(edit game)
  expect game.is_finished()
}

test "hints finish a hive from whatever the player has written" (
  number: HiveNumber,
  edits: List<(u8, Edit)>,
) {
  set_time_limit(2m)
  var game = Game(compose(HiveId { level: :queen, number }), [])
  for (cell, change) in edits { game.write(cell % 19, change) }
  follow_hints(edit game)
  expect game.is_finished()
}

test "a wrong entry is taken back, and the notes under it are kept" {
  var game = first_game()
  game.write(2, :rule_out_or_in(0))
  game.write(2, :enter(1))
  hint = hint_for(game) else panic("there's no hint")
  expect hint.grounds == :mistake(2)
  expect hint.changes == [Change { cell: 2, before: Digits.only(1), after: Digits.between(1, 2) }]
}

test "ruling out the right digit is a mistake too" {
  var game = first_game()
  game.write(2, :rule_out_or_in(2))
  expect hint_for(game)?.changes
    == [Change { cell: 2, before: Digits.between(0, 1), after: Digits.between(0, 2) }]
}

test "of two mistakes, the one whose report is false comes first" {
  var game = first_game()
  game.write(1, :enter(2))
  game.write(6, :enter(2))
  expect hint_for(game)?.grounds == :mistake(6)
}
