// Reasoning around a circle of dependence. When no single report says any more, suppose that a cell
// is at one of its limits, and follow the reports from there until one of them can't be true.
import ./comb { Cell }
import ./deduction {
  Change, Deduction, Step, applied, apply, are_members, deduce, doubt, keep_answers, leave, listen,
}
import ./digits { Digits }
import ./hive { Digit, Hive, Member }
import ./stall {
  fewest, most, is_at_limit, is_dead_end, is_inside, is_quiet, is_stalled, none_empty, survives,
}
import ./tally { allow }

part proofs/circle

// Supposing that `cell` holds `digit` leads through `links`, the last of which is a contradiction.
pub data Circle { cell: Cell, digit: Digit, links: List<Deduction> }

pub fn Circle.conclusion(self, limits: [Digits]) -> Change {
  require @cell < limits.size

  before = limits[@cell]
  Change { cell: @cell, before, after: before.without(Digits.only(@digit)) }
}

// Whether each link is drawn from the board that the supposition and the earlier links leave, and
// the last is a contradiction.
pub spec fn Circle.is_drawn_from(self, hive: Hive, limits: [Digits]) -> Bool {
  @cell < limits.size
    and @links.last() is some(last)
    and last.is_contradiction()
    and every at, link in @links { link.is_drawn_from(hive, @board_before(at, limits)) }
}

pub spec fn Circle.board_before(self, at: Int, limits: [Digits]) -> [Digits] {
  require @cell < limits.size and 0 <= at <= @links.size

  board_after(limits.with_item_at(@cell, Digits.only(@digit)), @links[..at])
}

pub spec fn board_after(limits: [Digits], links: [Deduction]) -> [Digits] {
  claim result.size == limits.size

  last = links.last() else return limits
  applied(board_after(limits, links[..links.size - 1]), last.changes)
}

// Whether no answer within the limits has this digit in this cell.
spec fn is_refuted(hive: Hive, limits: [Digits], cell: Cell, digit: Digit) -> Bool {
  every numbers: List<Digit> {
    if hive.is_solved_by(numbers) and allow(limits, numbers) {
      cell < numbers.size and numbers[cell] != digit
    }
  }
}

// No list of links is longer than this.
pub const any_length = 1 << 56

// The shortest circle that can be found, if it has at most `max_links`.
pub fn find_circle(hive: Hive, limits: [Digits], max_links: Int) -> Circle? {
  require limits.size == hive.size()
  claim if result is some(found) {
    found.cell < limits.size and is_refuted(hive, limits, found.cell, found.digit)
  }

  claim if result is some(found) { is_at_limit(limits[found.cell], found.digit) }
  claim if result is some(found) { found.is_drawn_from(hive, limits) }
  claim if result is some(found) { not survives(hive, limits, found.cell, found.digit) }

  // With no limit on its length, it overlooks none.
  claim if result is none and max_links == any_length and is_stalled(hive, limits) {
    is_dead_end(hive, limits)
  }

  var best: Circle? = none
  for cell, digits in limits {
    invariant if best is none and max_links == any_length and is_stalled(hive, limits) {
      ends_survive(hive, limits, cell)
    }

    (some(lowest), some(highest)) = (digits.lowest(), digits.highest()) else continue
    prove if lowest == highest { digits == Digits.only(lowest) }
    if lowest == highest { continue }
    for at, digit in [lowest, highest] {
      invariant if best is none and max_links == any_length and is_stalled(hive, limits) {
        ends_survive(hive, limits, cell)
          and (at < 1 or survives(hive, limits, cell, lowest))
          and (at < 2 or survives(hive, limits, cell, highest))
      }

      steps = explore(hive, limits, cell, digit) else continue
      found =
        follow(hive, limits, cell, digit, trim(hive, limits, cell, digit, steps)) else continue
      if found.links.size <= max_links
          and found.links.size < (best?.links.size else Int.max_value()) {
        best = found
      }
    }
  }

  best
}

// Takes the steps in turn, and gives a circle only if they do end in a contradiction. The search
// merely proposes steps, so this is the only part that a circle's truth rests on.
fn follow(hive: Hive, limits: [Digits], cell: Cell, digit: Digit, steps: [Step]) -> Circle? {
  require cell < limits.size and limits.size == hive.size()
  proved require are_members(steps, hive)
  claim if result is some(found) {
    found.cell == cell and found.digit == digit and is_refuted(hive, limits, cell, digit)
  }

  claim if result is some(found) { found.is_drawn_from(hive, limits) }
  claim if result is some(found) { not survives(hive, limits, found.cell, found.digit) }

  claim if none_empty(limits) {
    (result is not none) == break_down(hive, limits, cell, digit, steps)
  }

  spec start = limits.with_item_at(cell, Digits.only(digit))
  var supposed = suppose(limits, cell, digit), links = List<Deduction>()
  for taken, step in steps {
    invariant supposed == replayed(hive, start, steps[..taken])
    invariant if none_empty(limits) {
      every done in 0..=taken { none_empty(replayed(hive, start, steps[..done])) }
    }

    invariant supposed == board_after(start, links)
    invariant every at, link in links { link.is_drawn_from(hive, board_after(start, links[..at])) }
    invariant every numbers: List<Digit> {
      if hive.is_solved_by(numbers) and allow(limits, numbers) and numbers[cell] == digit {
        allow(supposed, numbers)
      }
    }

    invariant every board: List<Digits> {
      if is_stalled(hive, board)
          and is_inside(board, limits)
          and board[cell] == Digits.only(digit) {
        is_inside(board, supposed)
      }
    }

    link = deduce(hive, supposed, step)
    if link.changes.is_empty() { continue }
    links.push(link)
    prove replayed(hive, start, steps[..taken + 1]) == applied(supposed, link.changes)
    prove link.is_contradiction() == not none_empty(applied(supposed, link.changes))
      or not none_empty(limits)
    if link.is_contradiction() { return Circle { cell, digit, links } }
    apply(edit supposed, link.changes)
  }

  none
}

pub fn suppose(limits: [Digits], cell: Cell, digit: Digit) -> List<Digits> {
  var supposed = limits.list()
  supposed[cell] = Digits.only(digit)
  supposed
}

// Spreads a supposition outward, nearest members first. If that reaches a contradiction, it returns
// every step that was taken on the way.
fn explore(hive: Hive, limits: [Digits], cell: Cell, digit: Digit) -> List<Step>? {
  require cell < limits.size and limits.size == hive.size()
  spec start = limits.with_item_at(cell, Digits.only(digit))
  claim if result is some(steps) { break_down(hive, limits, cell, digit, steps) }
  claim if result is some(steps) { are_members(steps, hive) }
  claim if result is none and is_stalled(hive, limits) and limits[cell].has(digit) {
    survives(hive, limits, cell, digit)
  }

  var supposed = suppose(limits, cell, digit), steps = List<Step>()
  var waiting = Deque<Cell>()
  wake(edit waiting, hive, cell)
  proof if is_stalled(hive, limits) { others_stay_quiet(hive, limits, supposed, waiting.items()) }
  while waiting.pop_front() is some(speaker) {
    decreases (doubt(supposed), waiting.size)
    invariant are_members(steps, hive) and every member in waiting { member < hive.size() }
    invariant supposed == replayed(hive, start, steps)
    invariant is_inside(supposed, start)

    // Anyone who has something to say is waiting, so the board has stalled once nobody is.
    invariant if is_stalled(hive, limits) {
      none_empty(supposed) and every member in 0..hive.size() {
        waiting.has(member) or is_quiet(hive, supposed, member)
      }
    }

    found = listen(hive, supposed, speaker) else continue
    steps.push(found.step)
    prove replayed(hive, start, steps) == applied(supposed, found.changes)
    proof last_breaks_down(hive, limits, cell, digit, steps)
    if found.is_contradiction() { return steps }
    spec before = supposed
    spec waited = waiting
    apply(edit supposed, found.changes)
    for at, change in found.changes {
      invariant every member in 0..hive.size() {
        if waited.has(member)
            or any done in found.changes[..at] { depends_on(hive, member, done.cell) } {
          waiting.has(member)
        }
      }

      wake(edit waiting, hive, change.cell)
    }

    prove depends_on(hive, speaker, found.changes[0].cell)
    proof if is_stalled(hive, limits) { others_stay_quiet(hive, before, supposed, waiting.items()) }
  }

  prove if is_stalled(hive, limits) {
    is_stalled(hive, supposed) and supposed[cell] == Digits.only(digit)
  }

  none
}

// When a cell changes, it may have more to say, and so may those that look at it.
fn wake(edit waiting: Deque<Cell>, hive: Hive, cell: Cell) {
  claim if cell < hive.size() and (every member in old waiting { member < hive.size() }) {
    every member in waiting { member < hive.size() }
  }

  claim every member in 0..hive.size() {
    if (old waiting).has(member) or depends_on(hive, member, cell) { waiting.has(member) }
  }

  waiting.push_back(cell)
  for watcher in hive.watchers(cell) { waiting.push_back(watcher) }
}

// Drops each step that the contradiction can do without.
fn trim(hive: Hive, limits: [Digits], cell: Cell, digit: Digit, steps: [Step]) -> List<Step> {
  require cell < limits.size and limits.size == hive.size()
  proved require are_members(steps, hive)
  claim are_members(result, hive)
  claim if none_empty(limits) and break_down(hive, limits, cell, digit, steps) {
    break_down(hive, limits, cell, digit, result)
  }

  var needed = steps.list()
  for at in reverse 0..steps.size {
    shorter = needed[..at].list() + needed[at + 1..].list()
    if follow(hive, limits, cell, digit, shorter) is not none { needed = shorter }
  }

  needed
}
