// Many limits can be tightened at any moment, and most of them don't matter yet. This finds one
// that's on a short way to filling a cell, so that a run of hints gets somewhere.
import ./deduction { Step, apply, are_members, deduce, doubt, listen }
import ./digits { Digits }
import ./hive { Hive }

// The first step of such a way, unless single reports can't fill any cell.
pub fn find_lead(hive: Hive, limits: [Digits]) -> Step? {
  require limits.size == hive.size()
  claim if result is some(step) {
    step.speaker < hive.size() and not deduce(hive, limits, step).changes.is_empty()
  }

  var steps = try way_to_fill(hive, limits)
  for at in reverse 0..steps.size {
    shorter = steps[..at].list() + steps[at + 1..].list()
    if fills_a_cell(hive, limits, shorter) { steps = shorter }
  }

  // A step may have lost its point when an earlier one was dropped.
  steps.first_where(step => not deduce(hive, limits, step).changes.is_empty())
}

// Everyone speaks once in each round, going by what was known when it began. So the first cell to
// be filled is one that's the fewest rounds away.
fn way_to_fill(hive: Hive, limits: [Digits]) -> List<Step>? {
  require limits.size == hive.size()
  claim if result is some(steps) { are_members(steps, hive) }

  var known = limits.list(), steps = List<Step>()
  loop {
    decreases doubt(known)

    round = hive.cells().filter_map(speaker => listen(hive, known, speaker))
    if round.is_empty() { return none }
    if round.first_where(found => found.fills_a_cell()) is some(last) {
      steps.push(last.step)
      return steps
    }

    spec at_start = known
    for at, found in round {
      invariant if at == 0 { known == at_start } else { doubt(known) < doubt(at_start) }

      steps.push(found.step)
      changes = deduce(hive, known, found.step).changes
      apply(edit known, changes)
    }

    if fills_a_cell(hive, limits, steps) { return steps }
  }
}

fn fills_a_cell(hive: Hive, limits: [Digits], steps: [Step]) -> Bool {
  require limits.size == hive.size()
  proved require are_members(steps, hive)

  var known = limits.list()
  for step in steps {
    found = deduce(hive, known, step)
    if found.fills_a_cell() { return true }
    apply(edit known, found.changes)
  }

  false
}
