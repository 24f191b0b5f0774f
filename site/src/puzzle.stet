// A hive with its answer, and just enough starting numbers for the engine to find that answer.
import ./comb { Cell }
import ./digits { Digits }
import ./engine { next_insight }
import ./hive { Digit, Hive }
import ./stall { is_stalled }
import ./tally { allow, widest_limits }

pub type Puzzle {
  pub readonly hive: Hive,
  pub readonly answer: List<Digit>,
  // The cells whose numbers are shown from the start.
  pub readonly starters: List<Cell>,
  // How many circles the engine went around while it was set. A player may need fewer, or none,
  // since she has all of the starting numbers from her first move.
  pub readonly circles: Int,
}
  // Every finished entry is the exact count that its question asks for.
  claim @hive.is_solved_by(@answer)
  // No other answer has the same starting numbers.
  claim every numbers: List<Digit> {
    if @hive.is_solved_by(numbers) and agree(@starters, numbers, @answer) { numbers == @answer }
  }
  claim every cell in @starters { cell < @hive.size() }
  // Everyone is counted by someone.
  claim every cell in 0..@hive.size() {
    any member in @hive.members { member.line.has(cell) }
  }

spec fn agree(cells: [Cell], a: [Digit], b: [Digit]) -> Bool {
  every cell in cells { cell < a.size and cell < b.size and a[cell] == b[cell] }
}

// Runs the engine from an empty hive, and gives it a starting number each time that it stalls.
// `max_links` is the longest circle that a player should have to follow.
pub fn Puzzle.set(take hive: Hive, take answer: List<Digit>, max_links: Int) -> Puzzle? {
  if not hive.is_solved_by(answer) or not hive.is_all_watched() { return none }

  var limits = widest_limits(hive), starters = List<Cell>(), circles = 0
  loop {
    invariant every cell in starters { cell < hive.size() }
    invariant every numbers: List<Digit> {
      if hive.is_solved_by(numbers) and agree(starters, numbers, answer) { allow(limits, numbers) }
    }

    circles += engine.run(hive, edit limits, max_links)
    if limits.all(digits => digits.single() is not none) { break }
    cell = choose_starter(hive, limits, answer, max_links)
    limits[cell] = Digits.only(answer[cell])
    starters.push(cell)
  }

  prove every cell in 0..hive.size() { limits[cell] == Digits.only(answer[cell]) }
  Puzzle { hive, answer, starters, circles }
}

// Whether single reports leave a cell open, for a player who sees every starting number at once.
pub fn Puzzle.needs_circle(self) -> Bool {
  var limits = widest_limits(@hive)
  for cell in @starters { limits[cell] = Digits.only(@answer[cell]) }
  engine.run(@hive, edit limits, 0)
  limits.any(digits => digits.single() is none)
}

// The open cell whose number would take the engine furthest.
fn choose_starter(hive: Hive, limits: [Digits], answer: [Digit], max_links: Int) -> Cell {
  require limits.size == hive.size() and answer.size == hive.size()

  // A starting number is only added when the engine has stalled.
  proved require next_insight(hive, limits, max_links) is none
  proved require is_stalled(hive, limits)
  claim result < limits.size and limits[result].single() is none

  open = hive.cells().filter(cell => limits[cell].single() is none)
  open.min_by(cell => doubt_after(hive, limits, cell, answer[cell])) else panic("no cell is open")
}

fn doubt_after(hive: Hive, limits: [Digits], cell: Cell, number: Digit) -> Int {
  var trial = limits.list()
  trial[cell] = Digits.only(number)
  engine.run(hive, edit trial, 0)
  trial.sum(digits => digits.size())
}
