// What a hint is, and choosing one for the player's real marks.
import ./circle { any_length }
import ./comb { Cell }
import ./deduction { Change, are_apart, are_narrowing, deduce }
import ./digits { Digits }
import ./engine { Insight, next_insight }
import ./game { Game, verdict }
import ./hive { Digit, Hive }
import ./lead { find_lead }
import ./mark { Mark }
import ./puzzle { shows }
import ./stall { is_stalled }
import ./tally { allow }

// Only real marks can have a mistake. The last three are only found in a trial, by trial_hint.stet.
pub type Grounds = mistake(Cell) | reasoning(Insight) | false_report(Cell) | stalled | all_true

// `changes` is what "Mark it" writes. It's empty if there's nothing to mark.
pub data Hint { grounds: Grounds, changes: List<Change> = [] }

// The cell that it's about, if there is one.
pub fn Hint.cell(self) -> Cell? {
  if @grounds is :false_report(cell) { cell } else { @changes.first()?.cell }
}

// Whether its reasoning starts from the player's own marks, and it only changes cells that she
// could.
pub spec fn Hint.is_drawn_from(self, game: Game) -> Bool {
  are_apart(@changes)
    and (every change in @changes {
      change.cell < game.marks.size
        and not game.is_starter(change.cell)
        and change.after.is_among(game.widest(change.cell))
    })
    and if @grounds is :reasoning(insight) {
      insight.is_drawn_from(game.puzzle.hive, game.limits())
    }
}

// The real marks that "Mark it" leaves.
pub fn Hint.marks(self, game: Game) -> List<Mark> {
  // The hint's cells are as it said, and no other has changed.
  claim result.size == game.marks.size
  claim every change in @changes {
    if @is_drawn_from(game) {
      change.cell < result.size and result[change.cell].digits() == change.after
    }
  }

  claim every cell, mark in result {
    mark == game.marks[cell] or any change in @changes { change.cell == cell }
  }

  // The page makes its game again from these, and loses none of them.
  claim if Game(game.puzzle, result) returns reopened { reopened.marks == result }

  var next = copy game
  next.accept(@changes)
  next.marks
}

// Nothing sound follows from a wrong mark, so one of those is pointed out first.
pub fn hint_for(game: Game) -> Hint? {
  spec answer = game.puzzle.answer

  // An unfinished hive always has a hint, whatever the player has written.
  claim (result is none) == game.is_finished()
  claim never panics
  claim terminates

  // No hint leads the player away from the answer.
  claim if result is some(hint) {
    every change in hint.changes {
      change.cell < answer.size and change.after.has(answer[change.cell])
    }
  }

  // A mark is only called a mistake if it is one.
  claim if result?.grounds is some(:mistake(cell)) {
    cell < answer.size and not game.marks[cell].digits().has(answer[cell])
  }

  // Nothing is deduced from a board that has a wrong mark.
  claim if result?.grounds is some(:reasoning(_)) { allow(game.limits(), answer) }

  // A mistake is taken back, and any other hint rules something out and lets nothing back in.
  claim if result is some(hint) {
    match hint.grounds {
      :mistake(cell) => hint.changes is [only] and only.cell == cell
      :reasoning(insight) => hint.changes == insight.changes(game.limits())
        and not hint.changes.is_empty()
        and are_narrowing(hint.changes, game.limits())
      :false_report(_) | :stalled | :all_true => false
    }
  }

  // A mistake's hint rules out all that the cell showed, and no other digit that the notes had. If
  // the right one had been ruled out, the others come back with it, so that it isn't singled out.
  claim if result is some(hint) and hint.grounds is :mistake(cell) {
    spec mark = game.marks[cell]
    every change in hint.changes {
      change.after.shared_with(mark.digits()).is_empty()
        and mark.notes.without(mark.digits()).is_among(change.after)
        and if mark.notes.has(answer[cell]) {
          change.after.is_among(mark.notes)
        } else {
          game.widest(cell).without(mark.digits()).is_among(change.after)
        }
    }
  }

  // It only goes around a circle when no step is left.
  claim if result?.grounds is some(:reasoning(:circular(_))) {
    is_stalled(game.puzzle.hive, game.limits())
  }

  claim if result is some(hint) { hint.is_drawn_from(game) }

  if find_mistake(game) is some(cell) {
    prove game.marks[cell].digits().single() != answer[cell]
    return correction(game, cell)
  }

  limits = game.limits()
  prove allow(limits, answer)
  prove shows(limits, game.puzzle.starters, answer)
  insight = try best_insight(game.puzzle.hive, limits)
  changes = insight.changes(limits)
  prove are_narrowing(changes, limits)
  prove every change in changes { change.after.has(answer[change.cell]) }
  prove every change in changes { limits[change.cell] != Digits.only(answer[change.cell]) } by {
    was_open(limits[change.cell], change.after, answer[change.cell])
  }

  prove game.marks[changes[0].cell].digits().single() != answer[changes[0].cell]
  prove every change in changes { not game.is_starter(change.cell) }
  prove every cell, digits in limits { digits.is_among(game.widest(cell)) }
  Hint { grounds: :reasoning(insight), changes }
}

// A cell that loses a digit and keeps another wasn't filled.
proof fn was_open(before: Digits, after: Digits, kept: Digit) {
  require after.is_among(before) and after != before and after.has(kept)
  claim before != Digits.only(kept)
}

fn best_insight(hive: Hive, limits: [Digits]) -> Insight? {
  require limits.size == hive.size()

  if find_lead(hive, limits) is some(step) { return :direct(deduce(hive, limits, step)) }

  // A hint goes around however long a circle it takes, so that there's one from any position.
  next_insight(hive, limits, any_length)
}

// How hard this cell's mistake is to understand, if it has one. It's easiest when she's red, and no
// wrong mark on her line can be to blame for that.
spec fn obscurity(hive: Hive, limits: [Digits], answer: [Digit], cell: Cell) -> Int? {
  require cell < hive.size() and limits.size == hive.size() and answer.size == hive.size()

  if limits[cell].has(answer[cell]) { return none }
  if verdict(hive, limits, cell) != :broken { return 2 }
  if every seen in hive.members[cell].line { limits[seen].has(answer[seen]) } { 0 } else { 1 }
}

fn find_mistake(game: Game) -> Cell? {
  claim match result {
    some(cell) => cell < game.marks.size and game.is_wrong(cell)
    none => allow(game.limits(), game.puzzle.answer)
  }

  // It's the first of the mistakes that are easiest to understand.
  claim every other in game.puzzle.hive.cells() {
    if obscurity(game.puzzle.hive, game.limits(), game.puzzle.answer, other) is some(theirs) {
      result is some(cell)
        and cell < game.marks.size
        and obscurity(game.puzzle.hive, game.limits(), game.puzzle.answer, cell) is some(hers)
        and (hers < theirs or (hers == theirs and cell <= other))
    }
  }

  cells = game.puzzle.hive.cells()
  prove every cell in 0..game.marks.size { cells[cell] == cell }
  cells.first_where(cell => is_red_mistake(game, cell) and not game.sees_wrong_mark(cell))
    else cells.first_where(cell => is_red_mistake(game, cell))
    else cells.first_where(cell => game.is_wrong(cell))
}

fn is_red_mistake(game: Game, cell: Cell) -> Bool {
  game.is_wrong(cell) and verdict(game.puzzle.hive, game.limits(), cell) == :broken
}

// Rules out what the cell showed. The notes are kept, unless they're at fault too.
fn correction(game: Game, cell: Cell) -> Hint {
  require cell < game.marks.size

  mark = game.marks[cell]
  before = mark.digits()
  notes = if mark.notes.has(game.puzzle.answer[cell]) { mark.notes } else { game.widest(cell) }
  Hint { grounds: :mistake(cell), changes: [Change { cell, before, after: notes.without(before) }] }
}
