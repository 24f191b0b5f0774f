// A hive with its answer, and just enough starting numbers for the engine to find that answer.
import ./comb { Cell }
import ./digits { Digits }
import ./engine { next_insight }
import ./hive { Digit, Hive }
import ./stall { is_dead_end, is_inside, is_stalled, none_empty }
import ./tally { allow, widest_limits }

part proofs/puzzle

pub type Puzzle {
  pub readonly hive: Hive,
  pub readonly answer: List<Digit>,
  // The cells whose numbers are shown from the start.
  pub readonly starters: List<Cell>,
  // How many circles the engine went around while it was set. A player may need fewer, or none,
  // since she has all of the starting numbers from her first move.
  pub readonly circles: Int,
}
  // Every finished entry is the exact count that its question asks for.
  claim @hive.is_solved_by(@answer)
  // No other answer has the same starting numbers.
  claim every numbers: List<Digit> {
    if @hive.is_solved_by(numbers) and agree(@starters, numbers, @answer) { numbers == @answer }
  }
  claim every cell in @starters { cell < @hive.size() }
  // Each starting number fills a cell that steps can't, given the ones before it.
  claim every at, cell in @starters { is_left_open(@hive, @answer, @starters[..at], cell) }
  // Steps and circles lead on from any board with the starting numbers, until it's the answer.
  claim every board: List<Digits> {
    if is_dead_end(@hive, board) and shows(board, @starters, @answer) {
      every cell, digits in board { digits == Digits.only(@answer[cell]) }
    }
  }
  // Everyone is on someone's line, though her number needn't be one that they count.
  claim every cell in 0..@hive.size() {
    any member in @hive.members { member.line.has(cell) }
  }

spec fn agree(cells: [Cell], a: [Digit], b: [Digit]) -> Bool {
  every cell in cells { cell < a.size and cell < b.size and a[cell] == b[cell] }
}

pub spec fn shows(board: [Digits], cells: [Cell], answer: [Digit]) -> Bool {
  every cell in cells {
    cell < board.size and cell < answer.size and board[cell] == Digits.only(answer[cell])
  }
}

// Whether there's a stalled board that shows these starting numbers, on which the cell is open. No
// step gets past such a board.
spec fn is_left_open(hive: Hive, answer: [Digit], starters: [Cell], cell: Cell) -> Bool {
  any board: List<Digits> {
    is_stalled(hive, board)
      and shows(board, starters, answer)
      and cell < board.size
      and board[cell].single() is none
  }
}

// Runs the engine from an empty hive, and gives it a starting number each time that it stalls.
// `max_links` is the longest circle that a player should have to follow.
pub fn Puzzle.set(take hive: Hive, take answer: List<Digit>, max_links: Int) -> Puzzle? {
  if not hive.is_solved_by(answer) or not hive.is_all_watched() { return none }

  var limits = widest_limits(hive), starters = List<Cell>(), circles = 0
  loop {
    invariant every cell in starters { cell < hive.size() }
    invariant every numbers: List<Digit> {
      if hive.is_solved_by(numbers) and agree(starters, numbers, answer) { allow(limits, numbers) }
    }

    invariant every at, cell in starters { is_left_open(hive, answer, starters[..at], cell) }
    invariant shows(limits, starters, answer)
    invariant every board: List<Digits> {
      if is_dead_end(hive, board) and shows(board, starters, answer) { is_inside(board, limits) }
    }

    circles += engine.run(hive, edit limits, max_links)
    prove allow(limits, answer)
    prove shows(limits, starters, answer)
    if limits.all(digits => digits.single() is not none) { break }
    cell = choose_starter(hive, limits, answer, max_links)
    proof stall_leaves_open(hive, answer, starters, cell, limits)
    limits[cell] = Digits.only(answer[cell])
    starters.push(cell)
  }

  prove every cell in 0..hive.size() { limits[cell] == Digits.only(answer[cell]) }
  prove every board: List<Digits> {
    if is_dead_end(hive, board) and shows(board, starters, answer) { board == limits }
  } by {
    filled_has_one_inside(board, limits)
  }

  Puzzle { hive, answer, starters, circles }
}

// Whether single reports leave a cell open, for a player who sees every starting number at once.
pub fn Puzzle.needs_circle(self) -> Bool {
  claim result == any cell in 0..@hive.size() { is_left_open(@hive, @answer, @starters, cell) }

  var limits = widest_limits(@hive)
  for at, cell in @starters {
    invariant limits.size == @hive.size()
      and allow(limits, @answer)
      and shows(limits, @starters[..at], @answer)
    invariant every board: List<Digits> {
      if is_stalled(@hive, board) and shows(board, @starters, @answer) { is_inside(board, limits) }
    }

    limits[cell] = Digits.only(@answer[cell])
  }

  engine.run(@hive, edit limits, 0)
  prove allow(limits, @answer)
  prove shows(limits, @starters, @answer)
  prove every cell in 0..@hive.size() {
    if limits[cell].single() is none { is_left_open(@hive, @answer, @starters, cell) }
  }

  prove every board: List<Digits> {
    if is_stalled(@hive, board)
        and shows(board, @starters, @answer)
        and limits.all(digits => digits.single() is not none) {
      board == limits
    }
  } by {
    filled_has_one_inside(board, limits)
  }

  limits.any(digits => digits.single() is none)
}

// The open cell whose number would take the engine furthest.
fn choose_starter(hive: Hive, limits: [Digits], answer: [Digit], max_links: Int) -> Cell {
  require limits.size == hive.size() and answer.size == hive.size()

  // A starting number is only added when the engine has stalled.
  proved require next_insight(hive, limits, max_links) is none
  proved require is_stalled(hive, limits)
  claim result < limits.size and limits[result].single() is none

  open = hive.cells().filter(cell => limits[cell].single() is none)
  open.min_by(cell => doubt_after(hive, limits, cell, answer[cell])) else panic("no cell is open")
}

fn doubt_after(hive: Hive, limits: [Digits], cell: Cell, number: Digit) -> Int {
  var known = limits.list()
  known[cell] = Digits.only(number)
  engine.run(hive, edit known, 0)
  known.sum(digits => digits.size())
}
