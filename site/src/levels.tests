import ./deduction { listen }
import ./digits { Digits }
import ./engine
import ./game { Game }
import ./model
import ./tally { widest_limits }

// How far the engine gets with only the first few starting numbers.
fn limits_after(puzzle: Puzzle, starters: Int, max_links: Int) -> List<Digits> {
  var limits = widest_limits(puzzle.hive)
  for cell in puzzle.starters[..starters] { limits[cell] = Digits.only(puzzle.answer[cell]) }
  engine.run(puzzle.hive, edit limits, max_links)
  limits
}

test "each starting number fills a cell that the engine couldn't, and together they're enough" {
  set_time_limit(120s)
  level = Level.all[each(0..4)]
  puzzle = compose(HiveId { level, number: each(1, 2, 3, last_number) })
  for earlier, cell in puzzle.starters {
    expect limits_after(puzzle, earlier, level.max_links)[cell].size() > 1
  }

  expect limits_after(puzzle, puzzle.starters.size, level.max_links)
    == puzzle.answer.map(Digits.only)
}

// A player needn't take the reports in the order that the engine or the hints would.
fn listen_at_random(edit game: Game, edit rng: random.Rng) {
  hive = copy game.puzzle.hive
  loop {
    limits = game.limits()
    steps = hive.cells().filter_map(speaker => listen(hive, limits, speaker))
    if steps.is_empty() { return }
    game.accept(steps[rng.below(steps.size)].changes)
  }
}

test "single reports, in any order, finish every hive but a queen's" {
  set_time_limit(5m)
  id = HiveId { level: Level.all[each(0..4)], number: each(1..=last_number) }
  puzzle = compose(id)
  var rng = random.new(id.number)
  for _ in 0..4 {
    var game = Game(puzzle, [])
    listen_at_random(edit game, edit rng)
    expect game.is_finished() == (id.level != :queen)
  }
}

test "the model finishes every hive but a queen's, and is stalled at each starting number" {
  set_time_limit(5m)
  id = HiveId { level: Level.all[each(0..4)], number: each(1..=last_number) }
  puzzle = compose(id)
  reports = model.reports_of(puzzle.hive)
  for earlier, cell in puzzle.starters {
    board = model.opening(reports, puzzle.starters[..earlier], puzzle.answer)
    expect model.settled(reports, board)[cell].size > 1
  }

  opening = model.opening(reports, puzzle.starters, puzzle.answer)
  expect model.board_of(Game(puzzle, []).limits()) == opening
  expect model.is_filled(model.settled(reports, opening)) == (id.level != :queen)
}

// README.md names the exceptions in these two tests. A stronger engine would change released hives.
test "the step that the engine leaves out finishes Queen 34, and no other queen's hive" {
  set_time_limit(2m)
  number = each(1..=last_number)
  puzzle = compose(HiveId { level: :queen, number })
  reports = model.reports_of(puzzle.hive)
  opening = model.opening(reports, puzzle.starters, puzzle.answer)
  expect model.is_filled(model.settled(reports, opening, even_if_open: true)) == (number == 34)
}

test "only Queen 9 and 33 got a starting number while a circle of four steps was left" {
  set_time_limit(2m)
  number = each(1..=last_number)
  puzzle = compose(HiveId { level: :queen, number })
  reports = model.reports_of(puzzle.hive)
  for earlier in 0..puzzle.starters.size {
    board = model.board_of(limits_after(puzzle, earlier, Level.queen.max_links))
    expect model.has_circle(reports, board, 4) == (number is 9 | 33)
  }
}
