import ./game { Game }
import ./helpers { knowing, small_hive }
import ./hint { hint_for }
import ./levels { HiveId, compose }

test "there's no lead while no cell can be filled" {
  expect find_lead(small_hive(), knowing([])) is none
}

// Taking whichever step rules out the most digits leaves gaps of up to 27 at this level.
test "a run of hints soon fills a cell" {
  var game = Game(compose(HiveId { level: :forager, number: each(1..=5) }), []), since_a_fill = 0
  while hint_for(game) is some(hint) {
    since_a_fill += 1
    expect since_a_fill <= 8
    if hint.changes.any(change => change.after.size() == 1) { since_a_fill = 0 }
    game.accept(hint.changes)
  }
}
