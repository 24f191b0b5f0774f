// Chooses a hint in a trial. It goes by the trial's board alone, so it can't know of a mistake.
import ./deduction { Deduction, deduce }
import ./digits { Digits }
import ./engine { next_insight }
import ./game { verdict }
import ./hint { Hint }
import ./hive { Hive }
import ./lead { find_lead }
import ./stall { is_stalled, none_empty }
import ./trial { first_red }

pub fn hint_in_trial(hive: Hive, limits: [Digits]) -> Hint {
  require limits.size == hive.size()
  claim never panics
  claim terminates

  // It never calls a mark a mistake, and never goes around a circle.
  claim result.grounds is not :mistake(_) | :reasoning(:circular(_))

  // The first false report comes before anything else.
  claim match result.grounds {
    :false_report(cell) => first_red(hive, limits) == cell
    else => first_red(hive, limits) is none
  }

  // A step rules something out, and leaves every cell a digit. Nothing else has anything to mark.
  claim if result.grounds is :reasoning(:direct(found)) {
    result.changes == found.changes
      and found.is_drawn_from(hive, limits)
      and found == deduce(hive, limits, found.step)
      and not found.is_contradiction()
  } else {
    result.changes.is_empty()
  }

  claim if result.grounds is :stalled | :all_true {
    is_stalled(hive, limits)
      and (result.grounds == :all_true)
        == every cell in 0..hive.size() { verdict(hive, limits, cell) == :holds }
  }

  if first_red(hive, limits) is some(cell) { return Hint { grounds: :false_report(cell) } }

  // A member with no digit left would be red.
  prove none_empty(limits)
  if next_step(hive, limits) is some(found) {
    return Hint { grounds: :reasoning(:direct(found)), changes: found.changes }
  }

  are_all_true = hive.cells().all(cell => verdict(hive, limits, cell) == :holds)
  Hint { grounds: if are_all_true { :all_true } else { :stalled } }
}

fn next_step(hive: Hive, limits: [Digits]) -> Deduction? {
  require limits.size == hive.size()
  claim match result {
    some(found) => found.is_drawn_from(hive, limits) and found == deduce(hive, limits, found.step)
    none => if none_empty(limits) { is_stalled(hive, limits) }
  }

  if find_lead(hive, limits) is some(step) { return deduce(hive, limits, step) }
  if next_insight(hive, limits, 0) is some(:direct(found)) { found } else { none }
}
