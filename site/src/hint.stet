// Chooses a hint for the player's own marks.
import ./comb { Cell }
import ./deduction { Change, deduce }
import ./digits { Digits }
import ./engine { Insight, next_insight }
import ./game { Game, verdict }
import ./hive { Hive }
import ./lead { find_lead }
import ./tally { allow }

// A hint goes around however long a circle it takes, so that there's one from any position.
const any_length = 99

pub type Grounds = mistake(Cell) | reasoning(Insight)

pub data Hint { grounds: Grounds, changes: List<Change> }

// Whether its reasoning starts from the player's own marks.
pub spec fn Hint.is_drawn_from(self, game: Game) -> Bool {
  if @grounds is :reasoning(insight) { insight.is_drawn_from(game.puzzle.hive, game.limits()) }
}

// Nothing sound follows from a wrong mark, so one of those is pointed out first.
pub fn hint_for(game: Game) -> Hint? {
  spec answer = game.puzzle.answer

  // No hint leads the player away from the answer.
  claim if result is some(hint) {
    every change in hint.changes {
      change.cell < answer.size and change.after.has(answer[change.cell])
    }
  }

  // A mark is only called a mistake if it is one.
  claim if result?.grounds is some(:mistake(cell)) {
    cell < answer.size and not game.marks[cell].digits().has(answer[cell])
  }

  claim if result is some(hint) { hint.is_drawn_from(game) }

  if find_mistake(game) is some(cell) { return correction(game, cell) }

  limits = game.limits()
  prove allow(limits, answer)
  insight = try best_insight(game.puzzle.hive, limits)
  Hint { grounds: :reasoning(insight), changes: insight.changes(limits) }
}

fn best_insight(hive: Hive, limits: [Digits]) -> Insight? {
  if find_lead(hive, limits) is some(step) { return :direct(deduce(hive, limits, step)) }
  next_insight(hive, limits, any_length)
}

// A mistake whose own report is visibly false is the easiest to understand, so it's preferred.
fn find_mistake(game: Game) -> Cell? {
  (hive, limits) = (game.puzzle.hive, game.limits())
  wrong = hive.cells().filter(cell => not limits[cell].has(game.puzzle.answer[cell]))
  wrong.first_where(cell => verdict(hive, limits, cell) == :broken) else wrong.first()
}

// Takes back the entry, and the notes too if they're at fault.
fn correction(game: Game, cell: Cell) -> Hint {
  mark = game.marks[cell]
  after = if mark.notes.has(game.puzzle.answer[cell]) { mark.notes } else { game.widest(cell) }
  Hint { grounds: :mistake(cell), changes: [Change { cell, before: mark.digits(), after }] }
}
