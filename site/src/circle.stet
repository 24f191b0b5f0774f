// Reasoning around a circle of dependence. When no single report says any more, suppose that a cell
// is at one of its limits, and follow the reports from there until one of them can't be true.
import ./comb { Cell }
import ./deduction { Change, Deduction, Step, applied, apply, deduce, keep_answers, leave, listen }
import ./digits { Digits }
import ./hive { Digit, Hive }
import ./stall { is_at_limit, is_dead_end, is_inside, is_stalled, survives }
import ./tally { allow }

part proofs/circle

// Supposing that `cell` holds `digit` leads through `links`, the last of which is a contradiction.
pub data Circle { cell: Cell, digit: Digit, links: List<Deduction> }

pub fn Circle.conclusion(self, limits: [Digits]) -> Change {
  require @cell < limits.size

  before = limits[@cell]
  Change { cell: @cell, before, after: before.without(Digits.only(@digit)) }
}

// Whether each link is drawn from the board that the supposition and the earlier links leave.
pub spec fn Circle.is_drawn_from(self, hive: Hive, limits: [Digits]) -> Bool {
  @cell < limits.size
    and not @links.is_empty()
    and every at, link in @links { link.is_drawn_from(hive, @board_before(at, limits)) }
}

pub spec fn Circle.board_before(self, at: Int, limits: [Digits]) -> [Digits] {
  require @cell < limits.size and 0 <= at <= @links.size

  board_after(limits.with_item_at(@cell, Digits.only(@digit)), @links[..at])
}

pub spec fn board_after(limits: [Digits], links: [Deduction]) -> [Digits] {
  claim result.size == limits.size

  last = links.last() else return limits
  applied(board_after(limits, links[..links.size - 1]), last.changes)
}

// Whether no answer within the limits has this digit in this cell.
spec fn is_refuted(hive: Hive, limits: [Digits], cell: Cell, digit: Digit) -> Bool {
  every numbers: List<Digit> {
    if hive.is_solved_by(numbers) and allow(limits, numbers) {
      cell < numbers.size and numbers[cell] != digit
    }
  }
}

// The shortest circle that can be found, if it has at most `max_links`.
pub fn find_circle(hive: Hive, limits: [Digits], max_links: Int) -> Circle? {
  require limits.size == hive.size()
  claim if result is some(found) {
    found.cell < limits.size and is_refuted(hive, limits, found.cell, found.digit)
  }

  claim if result is some(found) { is_at_limit(limits[found.cell], found.digit) }
  claim if result is some(found) { found.is_drawn_from(hive, limits) }
  claim if result is some(found) { not survives(hive, limits, found.cell, found.digit) }

  var best: Circle? = none
  for cell, digits in limits {
    (some(lowest), some(highest)) = (digits.lowest(), digits.highest()) else continue
    if lowest == highest { continue }
    for digit in [lowest, highest] {
      steps = explore(hive, limits, cell, digit) else continue
      found =
        follow(hive, limits, cell, digit, trim(hive, limits, cell, digit, steps)) else continue
      if found.links.size <= max_links
          and found.links.size < (best?.links.size else max_links + 1) {
        best = found
      }
    }
  }

  best
}

// Takes the steps in turn, and gives a circle only if they do end in a contradiction. The search
// merely proposes steps, so this is the only part that has to be right.
fn follow(hive: Hive, limits: [Digits], cell: Cell, digit: Digit, steps: [Step]) -> Circle? {
  require cell < limits.size and limits.size == hive.size()
  claim if result is some(found) {
    found.cell == cell and found.digit == digit and is_refuted(hive, limits, cell, digit)
  }

  claim if result is some(found) { found.is_drawn_from(hive, limits) }
  claim if result is some(found) { not survives(hive, limits, found.cell, found.digit) }

  spec start = limits.with_item_at(cell, Digits.only(digit))
  var supposed = suppose(limits, cell, digit), links = List<Deduction>()
  for step in steps {
    invariant supposed == board_after(start, links)
    invariant every at, link in links { link.is_drawn_from(hive, board_after(start, links[..at])) }
    invariant every numbers: List<Digit> {
      if hive.is_solved_by(numbers) and allow(limits, numbers) and numbers[cell] == digit {
        allow(supposed, numbers)
      }
    }

    invariant every board: List<Digits> {
      if is_stalled(hive, board)
          and is_inside(board, limits)
          and board[cell] == Digits.only(digit) {
        is_inside(board, supposed)
      }
    }

    link = deduce(hive, supposed, step)
    if link.changes.is_empty() { continue }
    links.push(link)
    if link.is_contradiction() { return Circle { cell, digit, links } }
    apply(edit supposed, link.changes)
  }

  none
}

pub fn suppose(limits: [Digits], cell: Cell, digit: Digit) -> List<Digits> {
  var supposed = limits.list()
  supposed[cell] = Digits.only(digit)
  supposed
}

// Spreads a supposition outward, nearest members first. If that reaches a contradiction, it returns
// every step that was taken on the way.
fn explore(hive: Hive, limits: [Digits], cell: Cell, digit: Digit) -> List<Step>? {
  var supposed = suppose(limits, cell, digit), steps = List<Step>()
  var waiting = Deque<Cell>()
  wake(edit waiting, hive, cell)
  while waiting.pop_front() is some(speaker) {
    found = listen(hive, supposed, speaker) else continue
    steps.push(found.step)
    if found.is_contradiction() { return steps }
    apply(edit supposed, found.changes)
    for change in found.changes { wake(edit waiting, hive, change.cell) }
  }

  none
}

// When a cell changes, it may have more to say, and so may those that look at it.
fn wake(edit waiting: Deque<Cell>, hive: Hive, cell: Cell) {
  waiting.push_back(cell)
  for watcher in hive.watchers(cell) { waiting.push_back(watcher) }
}

// Drops each step that the contradiction can do without.
fn trim(hive: Hive, limits: [Digits], cell: Cell, digit: Digit, steps: [Step]) -> List<Step> {
  var needed = steps.list()
  for at in reverse 0..steps.size {
    shorter = needed[..at].list() + needed[at + 1..].list()
    if follow(hive, limits, cell, digit, shorter) is not none { needed = shorter }
  }

  needed
}
