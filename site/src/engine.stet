// The deduction engine, which both sets the puzzles and gives the hints.
import ./circle { Circle, any_length, find_circle, spares_dead_end }
import ./deduction {
  Change, Deduction, apply, are_narrowing, deduce, keep_answers, keep_stalls, leave, listen,
}
import ./digits { Digits }
import ./hive { Digit, Hive }
import ./stall { is_dead_end, is_inside, is_stalled, none_empty }
import ./tally { allow }

// Something that the engine has worked out.
pub type Insight = direct(Deduction) | circular(Circle)

pub fn Insight.changes(self, limits: [Digits]) -> List<Change> {
  match self {
    :direct(found) => found.changes
    :circular(found) => [found.conclusion(limits)]
  }
}

pub spec fn Insight.is_drawn_from(self, hive: Hive, limits: [Digits]) -> Bool {
  match self {
    :direct(found) => found.is_drawn_from(hive, limits)
    :circular(found) => found.is_drawn_from(hive, limits)
  }
}

// The most useful thing that follows from the limits, or none if the engine has stalled. It only
// goes around a circle, of at most `max_links`, when no single report has anything to add.
pub fn next_insight(hive: Hive, limits: [Digits], max_links: Int) -> Insight? {
  require limits.size == hive.size()
  claim if result is some(insight) { keep_answers(insight.changes(limits), hive, limits) }
  claim if none_empty(limits) and result is none | some(:circular(_)) { is_stalled(hive, limits) }
  claim if result is some(:direct(found)) { keep_stalls(found.changes, hive, limits) }
  claim if result is some(insight) {
    not insight.changes(limits).is_empty() and are_narrowing(insight.changes(limits), limits)
  }

  claim if result is some(insight) { insight.is_drawn_from(hive, limits) }
  claim if result is some(:direct(found)) { found == deduce(hive, limits, found.step) }
  claim if result is some(:circular(_)) { max_links != 0 }
  claim if result is none and max_links == any_length and none_empty(limits) {
    is_dead_end(hive, limits)
  }

  claim every board: List<Digits> {
    if result is some(insight) and is_dead_end(hive, board) and is_inside(board, limits) {
      leave(insight.changes(limits), board)
    }
  }

  var best: Deduction? = none
  for speaker in 0..hive.size() {
    found = listen(hive, limits, speaker) else continue
    if best is some(rival) and worth(rival) >= worth(found) { continue }
    best = found
  }

  if best is some(found) { return :direct(found) }
  if max_links == 0 { return none }
  found = try find_circle(hive, limits, max_links)
  prove every board: List<Digits> {
    if is_dead_end(hive, board) and is_inside(board, limits) {
      leave([found.conclusion(limits)], board)
    }
  } by {
    spares_dead_end(hive, limits, found, board)
  }

  :circular(found)
}

// Filling a cell matters most, and after that, how many digits are ruled out.
fn worth(found: Deduction) -> (Bool, Int) {
  (found.fills_a_cell(), found.changes.sum(change => change.before.size() - change.after.size()))
}

// Narrows the limits until the engine stalls, and returns how many circles that took.
pub fn run(hive: Hive, edit limits: List<Digits>, max_links: Int) -> ignorable Int {
  require limits.size == hive.size()
  claim limits.size == hive.size()
  claim is_inside(limits, old limits)
  claim next_insight(hive, limits, max_links) is none
  claim every numbers: List<Digit> {
    if hive.is_solved_by(numbers) and allow(old limits, numbers) { allow(limits, numbers) }
  }

  claim if none_empty(limits) { is_stalled(hive, limits) }

  // Without circles, it gets no further than the two kinds of step do.
  claim every stalled: List<Digits> {
    if max_links == 0 and is_stalled(hive, stalled) and is_inside(stalled, old limits) {
      is_inside(stalled, limits)
    }
  }

  // With them, it gets no further than steps and circles do.
  claim every board: List<Digits> {
    if is_dead_end(hive, board) and is_inside(board, old limits) { is_inside(board, limits) }
  }

  var circles = 0
  loop {
    sweep(hive, edit limits)
    insight = next_insight(hive, limits, max_links) else return circles
    if insight is :circular(_) { circles += 1 }
    changes = insight.changes(limits)
    apply(edit limits, changes)
  }
}

// Takes whatever each member has to say, which is much quicker than choosing the best every time.
fn sweep(hive: Hive, edit limits: List<Digits>) {
  require limits.size == hive.size()
  claim limits.size == hive.size()
  claim is_inside(limits, old limits)
  claim every numbers: List<Digit> {
    if hive.is_solved_by(numbers) and allow(old limits, numbers) { allow(limits, numbers) }
  }

  claim every stalled: List<Digits> {
    if is_stalled(hive, stalled) and is_inside(stalled, old limits) { is_inside(stalled, limits) }
  }

  for speaker in 0..hive.size() {
    if listen(hive, limits, speaker) is some(found) { apply(edit limits, found.changes) }
  }
}
