// A puzzle that's being played: the player's marks, and what they make of each report.
import ./comb { Cell }
import ./deduction { Change, are_apart, tally_is_exact }
import ./digits { Digits }
import ./hive { Digit, Hive }
import ./mark { Edit, Mark, limits_of }
import ./puzzle { Puzzle }
import ./stall { fewest, most, none_empty }
import ./tally { Tally, allow, tally_holds }

pub type Game { pub readonly puzzle: Puzzle, pub readonly marks: List<Mark> }
  claim @marks.size == @puzzle.hive.size()
  // A starting number can't be changed.
  claim every cell in @puzzle.starters { @marks[cell].entry == @puzzle.answer[cell] }
  claim are_fitting(@marks, @puzzle)

// No mark has a digit that's too large for its line, and a starting number has no other notes.
pub spec fn are_fitting(marks: [Mark], puzzle: Puzzle) -> Bool {
  marks.size == puzzle.hive.size() and every cell, mark in marks {
    mark.notes.is_among(Digits.between(0, puzzle.hive.members[cell].line.size))
      and if puzzle.starters.has(cell) {
        mark.entry == puzzle.answer[cell] and mark.notes == Digits.only(puzzle.answer[cell])
      }
  }
}

// Whether there's a mark for each cell, with no digit that's too large for its line.
pub fn do_marks_fit(marks: [Mark], puzzle: Puzzle) -> Bool {
  widest = tally.widest_limits(puzzle.hive)
  marks.size == widest.size
    and puzzle.hive.cells().all(cell => marks[cell].notes.without(widest[cell]).is_empty())
}

// Whether a game can go on from these saved marks. An opening board is saved as no marks at all.
pub fn can_take_up(saved: [Mark], puzzle: Puzzle) -> Bool {
  saved.is_empty() or do_marks_fit(saved, puzzle)
}

// Takes up a game from its saved marks. With none, or with some that don't fit, it starts afresh.
pub fn Game.new(take puzzle: Puzzle, saved: [Mark]) -> Game {
  claim result.puzzle == puzzle

  // The page makes its game afresh after each move, and that never loses the move.
  claim if are_fitting(saved, puzzle) { result.marks == saved }

  widest = tally.widest_limits(puzzle.hive)
  fits = do_marks_fit(saved, puzzle)
  var marks = if fits { saved.list() } else { widest.map(notes => Mark { notes }) }
  prove allow(widest, puzzle.answer)
  prove if are_fitting(saved, puzzle) { fits }
  for cell in puzzle.starters {
    invariant if are_fitting(saved, puzzle) { marks == saved }
    invariant marks.size == widest.size
      and every at, mark in marks { mark.notes.is_among(widest[at]) }

    marks[cell] = Mark { entry: puzzle.answer[cell], notes: Digits.only(puzzle.answer[cell]) }
  }

  Game { puzzle, marks }
}

pub fn Game.is_starter(self, cell: Cell) -> Bool { @puzzle.starters.has(cell) }

pub fn Game.widest(self, cell: Cell) -> Digits {
  Digits.between(0, @puzzle.hive.members[cell].line.size)
}

pub fn Game.limits(self) -> List<Digits> { limits_of(@marks) }

// Whether this is the opening board, with no mark of the player's.
pub fn Game.is_untouched(self) -> Bool { @marks == Game(@puzzle, []).marks }

// An opening board is saved as no marks, so that the hive shows as untried without being composed.
pub fn Game.marks_to_save(self) -> List<Mark> {
  // Nothing is lost by that.
  claim if Game(@puzzle, result) returns reopened { reopened.marks == @marks }

  if @is_untouched() { [] } else { @marks }
}

// Whether the cell's mark leaves out its right number.
pub fn Game.is_wrong(self, cell: Cell) -> Bool {
  not @marks[cell].digits().has(@puzzle.answer[cell])
}

pub fn Game.sees_wrong_mark(self, cell: Cell) -> Bool {
  @puzzle.hive.members[cell].line.any(seen => @is_wrong(seen))
}

pub fn Game.count_mistakes(self) -> Int {
  claim (result == 0) == allow(@limits(), @puzzle.answer)

  cells = @puzzle.hive.cells()
  prove every cell in 0..@marks.size { cells[cell] == cell }
  cells.count(cell => @is_wrong(cell))
}

pub fn Game.clear_mistakes(edit self) {
  claim @puzzle == old @puzzle
  claim every cell, mark in old @marks {
    @marks[cell]
      == if mark.digits().has(@puzzle.answer[cell]) { mark } else { Mark { notes: @widest(cell) } }
  }

  for cell in 0..@marks.size {
    if @is_wrong(cell) { @marks[cell] = Mark { notes: @widest(cell) } }
  }
}

// The first cell that has no number yet, or else the first of all.
pub fn Game.first_open(self) -> Cell {
  @marks.find_where(mark => mark.digits().single() is none) else 0
}

pub fn Game.write(edit self, cell: Cell, change: Edit) {
  claim @puzzle == old @puzzle
  claim every other, mark in @marks { other == cell or mark == (old @marks)[other] }
  claim if cell < @marks.size and not @is_starter(cell) {
    @marks[cell] == (old @marks)[cell].edited(change, @widest(cell))
  }

  if @is_starter(cell) { return }
  @marks[cell] = @marks[cell].edited(change, @widest(cell))
}

// Writes what a hint has found into the marks.
pub fn Game.accept(edit self, changes: [Change]) {
  require every change in changes {
    change.cell < @marks.size and change.after.without(@widest(change.cell)).is_empty()
  }

  claim @puzzle == old @puzzle
  claim every change in changes {
    if are_apart(changes) and not @is_starter(change.cell) {
      @marks[change.cell].entry is none and @marks[change.cell].notes == change.after
    }
  }

  claim every cell, mark in @marks {
    mark == (old @marks)[cell] or any change in changes { change.cell == cell }
  }

  for change in changes {
    if not @is_starter(change.cell) { @marks[change.cell] = Mark { notes: change.after } }
  }
}

// Whether every cell is filled and every report is true. That's judged by counting, and it comes to
// the same as matching the answer.
pub fn Game.is_finished(self) -> Bool {
  claim result == every cell, mark in @marks { mark.digits().single() == @puzzle.answer[cell] }

  var numbers = List<Digit>()
  for cell, mark in @marks {
    invariant numbers.size == cell

    numbers.push(mark.digits().single() else return false)
  }

  prove every cell in @puzzle.starters { numbers[cell] == @puzzle.answer[cell] }
  prove @puzzle.hive.is_solved_by(numbers) == (numbers == @puzzle.answer)
  @puzzle.hive.is_solved_by(numbers)
}

pub type Verdict = undecided | holds | broken

// What the limits make of one member's report. It's only decided once nothing that the open cells
// could hold would change it.
pub fn verdict(hive: Hive, limits: [Digits], cell: Cell) -> Verdict {
  require cell < hive.size() and limits.size == hive.size()
  claim every numbers: List<Digit> {
    if allow(limits, numbers) and result != :undecided {
      (numbers[cell] == hive.count(cell, numbers)) == (result == :holds)
    }
  }

  // Once her number is known, it's judged as soon as her line decides it.
  spec member = hive.members[cell]
  claim if limits[cell].single() is some(number) and none_empty(limits) {
    (result == :broken) == not stall.fits(member, limits, number)
      and (result == :holds)
        == (fewest(member, limits, number) == number and most(member, limits, number) == number)
  }

  // Open or not, it's false just when none of her digits fits.
  claim if none_empty(limits) {
    (result == :broken) == every digit in 0..7 {
      not (limits[cell].has(digit) and stall.fits(member, limits, digit))
    }
  }

  own = limits[cell]
  tally = Tally(hive, limits, cell, own)
  proof tally_is_exact(hive, limits, cell, own)
  prove every numbers: List<Digit> {
    if allow(limits, numbers) { tally.least() <= hive.count(cell, numbers) <= tally.most() }
  } by {
    tally_holds(hive, limits, cell, own, numbers)
  }

  if not own.list().any(digit => could_be(hive, limits, cell, digit)) { return :broken }
  if own.single() is not none and tally.possible.is_empty() { :holds } else { :undecided }
}

// Each digit is tried by itself, since what counts as larger depends on which she is.
fn could_be(hive: Hive, limits: [Digits], cell: Cell, digit: Digit) -> Bool {
  require cell < hive.size() and limits.size == hive.size()
  claim if none_empty(limits) { result == stall.fits(hive.members[cell], limits, digit) }
  claim every numbers: List<Digit> {
    if allow(limits, numbers) and numbers[cell] == digit and hive.count(cell, numbers) == digit {
      result
    }
  }

  own = Digits.only(digit)
  tally = Tally(hive, limits, cell, own)
  proof tally_is_exact(hive, limits, cell, own)
  prove every numbers: List<Digit> {
    if allow(limits, numbers) and numbers[cell] == digit {
      tally.least() <= hive.count(cell, numbers) <= tally.most()
    }
  } by {
    tally_holds(hive, limits, cell, own, numbers)
  }

  tally.range().has(digit)
}

pub fn verdicts(hive: Hive, limits: [Digits]) -> List<Verdict> {
  hive.cells().map(cell => verdict(hive, limits, cell))
}
