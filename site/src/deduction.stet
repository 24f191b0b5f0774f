// One step of reasoning: listening to one member's report, and narrowing the limits to suit it.
import ./comb { Cell, longest_line }
import ./digits { Digits }
import ./hive { Digit, Hive, Member, Question }
import ./stall {
  fewest, fits, is_forced, is_inside, is_quiet, is_stalled, may_count, most, must_count, none_empty,
}
import ./tally { Tally, allow, sort_out, standing, tally_holds, wanted }

part proofs/deduction

pub type Rule =
  // The speaker's number lies between its tally's least and most.
  | bounded
  // It can't be any of these, since its tally would then leave no room for it. That helps a member
  // who counts larger numbers, whose tally depends on its own number.
  | cannot_be(Digits)
  // Its number is known, and it only gets there if every possible contributor counts.
  | all_needed
  // Its number is known, and the definite contributors have already made it up.
  | none_needed

pub data Step { speaker: Cell, rule: Rule }

pub spec fn are_members(steps: [Step], hive: Hive) -> Bool {
  every step in steps { step.speaker < hive.size() }
}

pub data Change { cell: Cell, before: Digits, after: Digits }

// A step, with the evidence for it and what follows from it.
pub data Deduction { step: Step, tally: Tally, changes: List<Change> }

// Whether this lists the speaker's contributors on this board, and narrows that board.
pub spec fn Deduction.is_drawn_from(self, hive: Hive, limits: [Digits]) -> Bool {
  @step.speaker < hive.size()
    and limits.size == hive.size()
    and @tally == Tally(hive, limits, @step.speaker, @step.supposed(limits))
    and not @changes.is_empty()
    and are_narrowing(@changes, limits)
}

// Whether every answer that the limits allow is still allowed after these changes.
pub spec fn keep_answers(changes: [Change], hive: Hive, limits: [Digits]) -> Bool {
  every numbers: List<Digit> {
    if hive.is_solved_by(numbers) and allow(limits, numbers) { spare(changes, numbers) }
  }
}

spec fn spare(changes: [Change], numbers: [Digit]) -> Bool {
  every change in changes {
    change.cell < numbers.size and change.after.has(numbers[change.cell])
  }
}

// Whether these changes rule out nothing that's left on any stalled board inside the limits. No run
// of such changes, in any order, gets further than the two kinds of step do.
pub spec fn keep_stalls(changes: [Change], hive: Hive, limits: [Digits]) -> Bool {
  every stalled: List<Digits> {
    if is_stalled(hive, stalled) and is_inside(stalled, limits) { leave(changes, stalled) }
  }
}

// Whether the changes rule out none of this board's digits.
pub spec fn leave(changes: [Change], board: [Digits]) -> Bool {
  every change in changes {
    change.cell < board.size and board[change.cell].is_among(change.after)
  }
}

// Whether each change rules something out of a different cell, and lets nothing back in.
pub spec fn are_narrowing(changes: [Change], limits: [Digits]) -> Bool {
  are_apart(changes) and every change in changes {
    change.cell < limits.size
      and change.before == limits[change.cell]
      and change.after.is_among(change.before)
      and change.after != change.before
  }
}

pub spec fn are_apart(changes: [Change]) -> Bool {
  every later in 0..changes.size {
    every earlier in 0..later { changes[earlier].cell != changes[later].cell }
  }
}

// Any step may be tried. One whose rule doesn't apply just changes nothing.
pub fn deduce(hive: Hive, limits: [Digits], step: Step) -> Deduction {
  require step.speaker < hive.size() and limits.size == hive.size()
  claim keep_answers(result.changes, hive, limits)
  claim keep_stalls(result.changes, hive, limits)
  claim are_narrowing(result.changes, limits)
  claim every change in result.changes {
    change.cell == step.speaker or hive.members[step.speaker].line.has(change.cell)
  }

  claim result.tally == Tally(hive, limits, step.speaker, step.supposed(limits))
  claim if result.changes.is_empty() and none_empty(limits) { is_spent(hive, limits, step) }

  // While one of the speaker's digits fits, no step of hers leaves a cell without one.
  spec can_be_true = any digit in 0..7 {
    limits[step.speaker].has(digit) and fits(hive.members[step.speaker], limits, digit)
  }

  claim if none_empty(limits) and can_be_true { not result.is_contradiction() }

  own = step.supposed(limits)
  tally = Tally(hive, limits, step.speaker, own)
  changes: List<Change> = match step.rule {
    :cannot_be(_) if not own.shared_with(tally.range()).is_empty() => []
    :bounded | :cannot_be(_) => bound_speaker(limits, step.speaker, own, tally)
    :all_needed | :none_needed => settle_possible(hive, limits, step, tally)
  }

  prove every numbers: List<Digit> {
    if hive.is_solved_by(numbers) and allow(limits, numbers) { spare(changes, numbers) }
  } by {
    if own.has(numbers[step.speaker]) { tally_holds(hive, limits, step.speaker, own, numbers) }
  }

  prove every stalled: List<Digits> {
    if is_stalled(hive, stalled) and is_inside(stalled, limits) { leave(changes, stalled) }
  } by {
    tally_holds_stall(hive, limits, step.speaker, own, stalled)
  }

  proof if none_empty(limits) { tally_has_fitting(hive, limits, step.speaker, own) }
  proof tally_is_exact(hive, limits, step.speaker, own)
  Deduction { step, tally, changes: changes.filter(change => change.after != change.before) }
}

// The digits that this step takes the speaker's own number to be among.
pub fn Step.supposed(self, limits: [Digits]) -> Digits {
  require @speaker < limits.size

  if @rule is :cannot_be(digits) { digits } else { limits[@speaker] }
}

fn bound_speaker(limits: [Digits], speaker: Cell, own: Digits, tally: Tally) -> List<Change> {
  require speaker < limits.size

  ruled_out = own.without(tally.range())
  [Change { cell: speaker, before: limits[speaker], after: limits[speaker].without(ruled_out) }]
}

fn settle_possible(hive: Hive, limits: [Digits], step: Step, tally: Tally) -> List<Change> {
  require step.speaker < hive.size() and limits.size == hive.size()
  require every cell in tally.possible { cell < limits.size }
  proved require tally == Tally(hive, limits, step.speaker, limits[step.speaker])
  claim are_narrowing(result, limits)
  claim keep_stalls(result, hive, limits)
  claim every change in result { not change.after.is_empty() }

  number = limits[step.speaker].single() else return []
  all_count = step.rule == :all_needed
  if number != if all_count { tally.most() } else { tally.least() } { return [] }

  counted = wanted(hive.members[step.speaker].question, number)
  changes = tally.possible.map(cell => {
    before = limits[cell]
    Change {
      cell,
      before,
      after: if all_count { before.shared_with(counted) } else { before.without(counted) },
    }
  })

  prove limits[step.speaker] == Digits.only(number)
  prove every stalled: List<Digits> {
    if is_stalled(hive, stalled) and is_inside(stalled, limits) { leave(changes, stalled) }
  } by {
    tally_holds_stall(hive, limits, step.speaker, limits[step.speaker], stalled)
  }

  changes
}

// The limits that `apply` leaves.
pub spec fn applied(limits: [Digits], changes: [Change]) -> [Digits] {
  claim result.size == limits.size
  claim every change in changes {
    if are_apart(changes) and change.cell < limits.size { result[change.cell] == change.after }
  }

  claim every cell, digits in limits {
    result[cell] == digits or any change in changes { change.cell == cell }
  }

  last = changes.last() else return limits
  earlier = applied(limits, changes[..changes.size - 1])
  if last.cell < earlier.size { earlier.with_item_at(last.cell, last.after) } else { earlier }
}

// A number that falls whenever a digit is ruled out, which is why the searches end.
pub spec fn doubt(limits: [Digits]) -> Int {
  claim result >= 0

  limits.sum(digits => Int(digits.bits))
}

pub fn apply(edit limits: List<Digits>, changes: [Change]) {
  claim if are_narrowing(changes, old limits) { doubt(limits) + changes.size <= doubt(old limits) }
  claim limits == applied(old limits, changes)
  claim limits.size == (old limits).size
  claim every numbers: List<Digit> {
    if allow(old limits, numbers) and spare(changes, numbers) { allow(limits, numbers) }
  }

  claim every board: List<Digits> {
    if is_inside(board, old limits) and leave(changes, board) { is_inside(board, limits) }
  }

  claim if are_narrowing(changes, old limits) { is_inside(limits, old limits) }

  for change in changes {
    prove if are_narrowing(changes, old limits) { change.after.bits < change.before.bits }
    limits[change.cell] = change.after
  }
}

// Whether this leaves a cell with no number that it could hold.
pub fn Deduction.is_contradiction(self) -> Bool { @changes.any(change => change.after.is_empty()) }

pub fn Deduction.fills_a_cell(self) -> Bool { @changes.any(change => change.after.size() == 1) }

// The first thing that can be learned from this member's report, if anything can.
pub fn listen(hive: Hive, limits: [Digits], speaker: Cell) -> Deduction? {
  require speaker < hive.size() and limits.size == hive.size()
  claim if result is some(found) { keep_answers(found.changes, hive, limits) }
  claim if result is some(found) { keep_stalls(found.changes, hive, limits) }
  claim if result is some(found) { found.is_drawn_from(hive, limits) }

  claim if result is some(found) {
    found.step.speaker == speaker and found == deduce(hive, limits, found.step)
  }

  // It overlooks no step of either kind.
  claim if result is none and none_empty(limits) { is_quiet(hive, limits, speaker) }

  rules = rules_to_try(hive, limits[speaker], speaker)
  for rule in rules {
    found = deduce(hive, limits, Step { speaker, rule })
    if not found.changes.is_empty() { return found }
  }

  proof if none_empty(limits) { spent_is_quiet(hive, limits, speaker, rules) }
  none
}

fn rules_to_try(hive: Hive, own: Digits, speaker: Cell) -> List<Rule> {
  require speaker < hive.size()
  claim are_enough(result, hive.members[speaker].question, own)

  if own.single() is not none { return [:bounded, :all_needed, :none_needed] }

  var rules: List<Rule> = [:bounded]
  if hive.members[speaker].question != :larger { return rules }

  // The widest suppositions come first, since they rule out the most.
  digits = own.list()
  prove digits.first() == own.lowest() and digits.last() == own.highest()
  prove if own.lowest() is some(lowest) { own != Digits.only(lowest) and own.highest() != lowest }
  for width in reverse 1..digits.size {
    invariant if width == 1 and digits.size > 1 {
      rules.has(:cannot_be(Digits.only(digits[0])))
        and rules.has(:cannot_be(Digits.only(digits[digits.size - 1])))
    }

    too_low = Digits.between(0, digits[width - 1])
    too_high = Digits.between(digits[digits.size - width], longest_line)
    prove if width == 1 { own.shared_with(too_low) == Digits.only(digits[0]) }
    prove if width == 1 {
      own.shared_with(too_high) == Digits.only(digits[digits.size - 1])
    }

    rules.push(:cannot_be(own.shared_with(too_low)))
    rules.push(:cannot_be(own.shared_with(too_high)))
  }

  rules
}
