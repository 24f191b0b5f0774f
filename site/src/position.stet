// All that the player has in one hive: her real marks, and a trial if she's in one.
import ./comb { Cell }
import ./digits { Digits }
import ./game { Game, Verdict, are_fitting, can_take_up, do_marks_fit, verdict, verdicts }
import ./hint { Hint, hint_for }
import ./hive { Digit }
import ./mark { Edit, Mark, limits_of }
import ./puzzle { Puzzle }
import ./refusal { Refusal }
import ./stall { survives }
import ./tally { allow }
import ./trial { Trial, first_red, leads_to_false_report }
import ./trial_hint { hint_in_trial }

pub type Position { pub readonly game: Game, pub readonly trial: Trial? = none }
  claim if @trial is some(open) { open.fits(@game.marks) }

// Takes up what was saved. A trial that doesn't fit is left out, as is one whose real marks don't.
pub fn Position.new(take puzzle: Puzzle, marks: [Mark], saved: Trial?) -> Position {
  claim result.game == Game(puzzle, marks)

  // This doesn't call `can_take_up`, so that a slip there can't change the claim too.
  claim if saved is some(open)
      and open.fits(result.game.marks)
      and (marks.is_empty() or do_marks_fit(marks, puzzle)) {
    result.trial == saved
  } else {
    result.trial is none
  }

  are_hers = can_take_up(marks, puzzle)
  game = Game(puzzle, marks)
  if are_hers and saved is some(open) and open.fits(game.marks) {
    return Position { game, trial: open }
  }

  Position { game }
}

// The marks on the board, which are the trial's while there is one.
pub fn Position.shown(self) -> List<Mark> { @trial?.marks else @game.marks }

pub fn Position.limits(self) -> List<Digits> {
  // A trial can only narrow the real marks, and always shows what's supposed.
  claim stall.is_inside(result, @game.limits())
  claim if @trial is some(open) { result[open.cell] == Digits.only(open.digit) }

  limits_of(@shown())
}

pub fn Position.verdicts(self) -> List<Verdict> { verdicts(@game.puzzle.hive, @limits()) }

pub fn Position.is_untouched(self) -> Bool { @trial is none and @game.is_untouched() }

// A trial's hint is given just the trial's board, so it can't peek at the answer.
pub fn Position.hint(self) -> Hint? {
  claim (result is none) == @game.is_finished()

  if @trial is none { hint_for(@game) } else { hint_in_trial(@game.puzzle.hive, @limits()) }
}

// How many cells on the board are wrong. A trial never peeks at the answer, so it gets no count.
pub fn Position.check(self) -> Int? {
  spec puzzle = @game.puzzle
  claim (result is none) == (@trial is not none)
  claim if result is some(count) {
    count == range_list(0, puzzle.hive.size())
      .count(cell => not @limits()[cell].has(puzzle.answer[cell]))
  }

  // She's told that there's no mistake just when the board can still be filled so that it's solved.
  claim if result is some(count) {
    (count == 0) == any numbers: List<Digit> {
      puzzle.hive.is_solved_by(numbers) and allow(@limits(), numbers)
    }
  }

  prove puzzle.hive.is_solved_by(puzzle.answer)
  if @trial is none { @game.count_mistakes() } else { none }
}

pub type Ending = drop | keep | rule_it_out

// `mark` is "Mark it". It's given this position's hint, since a circle is slow to find again.
pub type Move = write(Cell, Edit) | suppose(Cell, Digit) | mark(Hint) | end(Ending) | clear_mistakes

pub fn Position.after(self, move: Move) -> Position {
  require if move is :write(cell, _) | :suppose(cell, _) { cell < @game.marks.size }

  // It's this hint that's proved only to narrow a trial.
  require if @trial is not none and move is :mark(hint) {
    hint == hint_in_trial(@game.puzzle.hive, @limits())
  }

  claim if succeeds { result.game.puzzle == @game.puzzle }

  // Nothing in a trial changes the real marks or finishes the hive, but Keep and Rule it out.
  claim if succeeds
      and (@trial is not none or move is :suppose(_, _))
      and move is not :end(:keep | :rule_it_out) {
    result.game.marks == @game.marks and not result.game.is_finished()
  }

  // If her real marks are right, Rule it out leaves them so, whatever she wrote in the trial.
  claim if succeeds and move == :end(:rule_it_out) and allow(@game.limits(), @game.puzzle.answer) {
    allow(result.game.limits(), @game.puzzle.answer)
  }

  // Clear mistakes is refused just in a trial or a finished hive, and leaves no wrong cell. One
  // that was right keeps its whole mark, and any other is as it opened.
  claim if move == :clear_mistakes { succeeds == (@trial is none and not @game.is_finished()) }
  claim if succeeds and move == :clear_mistakes {
    spec answer = @game.puzzle.answer
    result.trial is none
      and allow(result.limits(), answer)
      and every cell, mark in result.game.marks {
        if @limits()[cell].has(answer[cell]) {
          mark == @game.marks[cell]
        } else {
          mark.entry is none and mark.notes == tally.widest_limits(@game.puzzle.hive)[cell]
        }
      }
  }

  // A trial refuses just the marks that its own rules do, and can start from any digit of an open
  // cell. Looking for a slip first only changes the reason that's given.
  claim if @trial is some(open) and move is :write(cell, change) {
    spec real = @game.limits()[cell]
    fails
      == (cell == open.cell
        or real.single() is not none
        or (change is :enter(digit) | :rule_out_or_in(digit) and not real.has(digit)))
  }

  claim if @trial is none and move is :suppose(cell, digit) {
    succeeds == (@limits()[cell].single() is none and @limits()[cell].has(digit))
  }

  // A hive has one trial at a time, which lasts until it's ended.
  claim if @trial is not none and move is :suppose(_, _) { fails }
  claim if succeeds and @trial is some(open) and move is not :end(_) {
    result.trial?.cell == open.cell and result.trial?.digit == open.digit
  }

  claim if succeeds and move is :end(ending) {
    result.trial is none and @trial is some(open) and result.game == ended(@game, open, ending)
  }

  if find_slip(@game, move) is some(why) { fail why }
  match move {
    :write(cell, change) => {
      if @trial is some(open) {
        return Position { game: @game, trial: open.written(@game.marks, cell, change) }
      }

      var next = copy @game
      next.write(cell, change)
      Position { game: next }
    }
    :suppose(cell, digit) => {
      if @trial is not none { fail Refusal.has_trial }
      Position { game: @game, trial: Trial.start(@game.marks, cell, digit) }
    }
    :mark(hint) => {
      open = @trial else return Position(@game.puzzle, hint.marks(@game), none)
      Position { game: @game, trial: open.narrowed(@game.marks, hint.changes) }
    }
    :end(ending) => Position { game: ended(@game, @trial else fail Refusal.has_no_trial, ending) }
    :clear_mistakes => {
      if @trial is not none { fail Refusal.would_peek }

      var next = copy @game
      next.clear_mistakes()
      Position { game: next }
    }
  }
}

// A slip is a move that can't be made in a trial or out of one. It's the reason that's given, even
// if a trial would have its own.
fn find_slip(game: Game, move: Move) -> Refusal? {
  if game.is_finished() { return :is_finished }

  :write(cell, _) | :suppose(cell, _) = move else return none
  if game.is_starter(cell) { return :is_starter(cell) }

  :write(_, :enter(digit) | :rule_out_or_in(digit)) | :suppose(_, digit) = move else return none
  line_size = game.puzzle.hive.members[cell].line.size
  if digit > line_size { :is_too_large(cell, digit, line_size) } else { none }
}

// The real game that a trial leaves behind.
fn ended(real: Game, open: Trial, ending: Ending) -> Game {
  proved require open.fits(real.marks)
  spec hive = real.puzzle.hive
  claim if succeeds { result.puzzle == real.puzzle }
  claim match ending {
    :drop => succeeds and result.marks == real.marks
    :keep => succeeds and result.marks == open.marks
    :rule_it_out => succeeds
      == ((any cell in 0..hive.size() { verdict(hive, limits_of(open.marks), cell) == :broken })
        and not survives(hive, real.limits(), open.cell, open.digit))
  }

  // Rule it out takes away the supposed digit, and nothing else.
  claim if succeeds and ending == :rule_it_out {
    every cell, mark in result.marks {
      if cell == open.cell {
        mark.digits() == real.marks[cell].digits().without(Digits.only(open.digit))
      } else {
        mark == real.marks[cell]
      }
    }
  }

  match ending {
    :drop => real
    :keep => {
      proof fits_puzzle(real, open)
      Game(real.puzzle, open.marks)
    }
    :rule_it_out => {
      if first_red(real.puzzle.hive, limits_of(open.marks)) is none { fail Refusal.nobody_is_red }
      if not leads_to_false_report(real.puzzle.hive, real.limits(), open.cell, open.digit) {
        fail Refusal.not_shown_to_fail
      }

      prove real.marks[open.cell].notes.has(open.digit) and real.widest(open.cell).has(open.digit)
      prove not real.is_starter(open.cell)
      var next = copy real
      next.write(open.cell, :rule_out_or_in(open.digit))
      next
    }
  }
}

// A trial only narrows marks that fit, and leaves the starting numbers, since those are filled.
proof fn fits_puzzle(real: Game, open: Trial) {
  require open.fits(real.marks)
  claim are_fitting(open.marks, real.puzzle)
}
