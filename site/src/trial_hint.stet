// Chooses a hint in a trial. It goes by the trial's board alone, so it can't know of a mistake.
import ./comb { Cell }
import ./deduction { Deduction, deduce }
import ./digits { Digits }
import ./engine { next_insight }
import ./game { verdict }
import ./hive { Hive }
import ./lead { find_lead }
import ./stall { is_stalled, none_empty }
import ./trial { first_red }

pub type TrialHint = false_report(Cell) | step(Deduction) | stalled | all_true

pub fn hint_in_trial(hive: Hive, limits: [Digits]) -> TrialHint {
  require limits.size == hive.size()
  claim never panics
  claim terminates

  // The first false report comes before anything else.
  claim match result {
    :false_report(cell) => first_red(hive, limits) == cell
    else => first_red(hive, limits) is none
  }

  // A step rules something out, and leaves every cell a digit.
  claim if result is :step(found) {
    found.is_drawn_from(hive, limits)
      and found == deduce(hive, limits, found.step)
      and not found.is_contradiction()
  }

  claim if result is :stalled | :all_true {
    is_stalled(hive, limits)
      and (result == :all_true)
        == every cell in 0..hive.size() { verdict(hive, limits, cell) == :holds }
  }

  if first_red(hive, limits) is some(cell) { return :false_report(cell) }

  // A member with no digit left would be red.
  prove none_empty(limits)
  if next_step(hive, limits) is some(found) { return :step(found) }
  if hive.cells().all(cell => verdict(hive, limits, cell) == :holds) { :all_true } else { :stalled }
}

fn next_step(hive: Hive, limits: [Digits]) -> Deduction? {
  require limits.size == hive.size()
  claim match result {
    some(found) => found.is_drawn_from(hive, limits) and found == deduce(hive, limits, found.step)
    none => if none_empty(limits) { is_stalled(hive, limits) }
  }

  if find_lead(hive, limits) is some(step) { return deduce(hive, limits, step) }
  if next_insight(hive, limits, 0) is some(:direct(found)) { found } else { none }
}
