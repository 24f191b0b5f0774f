// A supposition, and what the player has written since. Nothing here is given the puzzle, so a
// trial can't peek at its answer. `real` is always her real marks.
import json { Json }
import ./circle
import ./comb { Cell }
import ./deduction { Change, are_narrowing }
import ./digits { Digits }
import ./engine
import ./game { verdict }
import ./hive { Digit, Hive }
import ./mark { Edit, Mark, limits_of }
import ./refusal { Refusal }
import ./stall { survives }
import ./tally { allow }

// `marks` is the whole board, as it would be if the trial were kept.
pub data Trial { cell: Cell, digit: Digit, marks: List<Mark> }

Trial is Json

// Whether it supposes a digit of an open cell, and otherwise only narrows the open cells.
pub fn Trial.fits(self, real: [Mark]) -> Bool {
  claim if result {
    every cell, mark in @marks { cell < real.size and narrows(mark, real[cell]) }
  }

  @cell < real.size
    and @marks.size == real.size
    and not real[@cell].is_filled()
    and @marks[@cell].entry == @digit
    and List.filled_by(real.size, cell => cell).all(cell => narrows(@marks[cell], real[cell]))
}

fn narrows(mark: Mark, real: Mark) -> Bool {
  if real.is_filled() { mark == real } else { mark.notes.without(real.notes).is_empty() }
}

pub fn Trial.start(real: [Mark], cell: Cell, digit: Digit) -> Trial {
  require cell < real.size
  claim succeeds == (real[cell].digits().single() is none and real[cell].digits().has(digit))
  claim if succeeds {
    result.fits(real)
      and result.cell == cell
      and result.digit == digit
      and every other, mark in result.marks { other == cell or mark == real[other] }
  }

  if real[cell].is_filled() { fail Refusal.is_filled(cell) }
  if not real[cell].notes.has(digit) { fail Refusal.is_ruled_out(cell, digit) }

  var marks = real.list()
  marks[cell] = Mark { entry: digit, notes: real[cell].notes }
  Trial { cell, digit, marks }
}

pub fn Trial.written(self, real: [Mark], cell: Cell, change: Edit) -> Trial {
  require cell < real.size
  proved require @fits(real)
  claim fails
    == (cell == @cell
      or real[cell].digits().single() is not none
      or (change is :enter(digit) | :rule_out_or_in(digit) and not real[cell].digits().has(digit)))

  claim if succeeds {
    result.fits(real)
      and result.cell == @cell
      and result.digit == @digit
      and every other, mark in result.marks { other == cell or mark == @marks[other] }
  }

  claim if succeeds and change == :erase { result.marks[cell] == real[cell] }
  claim if succeeds and change is :enter(digit) {
    result.marks[cell].digits() == Digits.only(digit)
  }

  if cell == @cell { fail Refusal.is_supposed(cell) }
  if real[cell].is_filled() { fail Refusal.is_filled(cell) }

  var next = copy self
  next.marks[cell] = match change {
    :erase => real[cell]
    :enter(digit) | :rule_out_or_in(digit) => {
      if not real[cell].notes.has(digit) { fail Refusal.is_ruled_out(cell, digit) }
      @marks[cell].edited(change, real[cell].notes)
    }
  }

  next
}

// The trial that "Mark it" leaves.
pub fn Trial.narrowed(self, real: [Mark], changes: [Change]) -> Trial {
  proved require @fits(real) and are_narrowing(changes, limits_of(@marks))
  proved require every change in changes { not change.after.is_empty() }
  claim result.fits(real) and result.cell == @cell and result.digit == @digit
  claim every change in changes { result.marks[change.cell].digits() == change.after }
  claim every cell, mark in result.marks {
    mark == @marks[cell] or any change in changes { change.cell == cell }
  }

  var marks = copy @marks
  for at, change in changes {
    invariant every done in changes[..at] { marks[done.cell] == Mark { notes: done.after } }
    invariant every cell, mark in marks {
      mark == @marks[cell] or any done in changes[..at] { done.cell == cell }
    }

    marks[change.cell] = Mark { notes: change.after }
  }

  prove every change in changes {
    change.cell != @cell and narrows(Mark { notes: change.after }, real[change.cell])
  } by {
    only_open_cells_narrow(@marks[change.cell], real[change.cell], change.after)
  }

  prove every cell, mark in marks { narrows(mark, real[cell]) }
  Trial { ..self, marks }
}

// A filled cell has no digit to lose.
proof fn only_open_cells_narrow(mark: Mark, real: Mark, after: Digits) {
  require narrows(mark, real)
  require not after.is_empty() and after.is_among(mark.digits()) and after != mark.digits()
  claim mark.entry is none and narrows(Mark { notes: after }, real)
}

// The first member in reading order whose report is false.
pub fn first_red(hive: Hive, limits: [Digits]) -> Cell? {
  require limits.size == hive.size()
  claim if result is some(cell) {
    cell < hive.size() and verdict(hive, limits, cell) == :broken
  }

  claim every cell in 0..(result else hive.size()) { verdict(hive, limits, cell) != :broken }

  for cell in 0..hive.size() {
    if verdict(hive, limits, cell) == :broken { return cell }
  }

  none
}

// Whether steps from this supposition reach a false report. She may have guessed in the trial, so
// this goes by her real limits alone.
pub fn leads_to_false_report(hive: Hive, limits: [Digits], cell: Cell, digit: Digit) -> Bool {
  require limits.size == hive.size() and cell < limits.size and limits[cell].has(digit)
  claim result == not survives(hive, limits, cell, digit)
  claim every numbers: List<Digit> {
    if result and hive.is_solved_by(numbers) and allow(limits, numbers) { numbers[cell] != digit }
  }

  var supposed = circle.suppose(limits, cell, digit)
  engine.run(hive, edit supposed, 0)
  supposed.any(digits => digits.is_empty())
}
