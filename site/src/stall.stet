// What it means to have stalled, for the claims that the engine is held to. It's written from
// README.md's account of the steps, and mustn't use the engine or its tallies.
import ./comb { Cell }
import ./digits { Digits }
import ./hive { Digit, Hive, Member, Question }

// The lowest count that a filling of her line can give a member whose number is `own`.
pub spec fn fewest(member: Member, limits: [Digits], own: Digit) -> Int {
  member.line.count(seen => seen < limits.size and must_count(member.question, own, limits[seen]))
}

// And the highest. Some filling gives each count in between.
pub spec fn most(member: Member, limits: [Digits], own: Digit) -> Int {
  member.line.count(seen => seen < limits.size and may_count(member.question, own, limits[seen]))
}

pub spec fn must_count(question: Question, own: Digit, other: Digits) -> Bool {
  every digit in 0..7 {
    if other.has(digit) { question.counts(own, digit) }
  }
}

pub spec fn may_count(question: Question, own: Digit, other: Digits) -> Bool {
  any digit in 0..7 { other.has(digit) and question.counts(own, digit) }
}

// The first kind of step rules out a digit that doesn't fit.
pub spec fn fits(member: Member, limits: [Digits], own: Digit) -> Bool {
  fewest(member, limits, own) <= own <= most(member, limits, own)
}

// The second kind applies when her number needs all of the undecided cells to count, or none.
pub spec fn is_forced(member: Member, limits: [Digits], own: Digit) -> Bool {
  spec (low, high) = (fewest(member, limits, own), most(member, limits, own))
  low < high and (own == low or own == high)
}

// Whether neither kind of step learns anything from this member's report.
pub spec fn is_quiet(hive: Hive, limits: [Digits], speaker: Cell) -> Bool {
  speaker < hive.size() and speaker < limits.size and every own in 0..7 {
    spec member = hive.members[speaker]
    (if limits[speaker].has(own) { fits(member, limits, own) })
      and if limits[speaker] == Digits.only(own) { not is_forced(member, limits, own) }
  }
}

pub spec fn none_empty(limits: [Digits]) -> Bool {
  every digits in limits { not digits.is_empty() }
}

// Every cell has a digit left, and no step rules one out.
pub spec fn is_stalled(hive: Hive, limits: [Digits]) -> Bool {
  limits.size == hive.size()
    and none_empty(limits)
    and every speaker in 0..hive.size() { is_quiet(hive, limits, speaker) }
}

// Whether `outer` allows every digit that `inner` does.
pub spec fn is_inside(inner: [Digits], outer: [Digits]) -> Bool {
  inner.size == outer.size and every cell in 0..inner.size { inner[cell].is_among(outer[cell]) }
}

// What a circle may suppose of a cell.
pub spec fn is_at_limit(digits: Digits, digit: Digit) -> Bool {
  digits.lowest() == digit or digits.highest() == digit
}

// Whether steps from supposing this digit can stall without any report failing.
pub spec fn survives(hive: Hive, limits: [Digits], cell: Cell, digit: Digit) -> Bool {
  any board: List<Digits> {
    is_stalled(hive, board)
      and is_inside(board, limits)
      and cell < board.size
      and board[cell] == Digits.only(digit)
  }
}

// Whether no step rules anything out, and no circle does either, however long.
pub spec fn is_dead_end(hive: Hive, limits: [Digits]) -> Bool {
  is_stalled(hive, limits) and every cell in 0..limits.size {
    every digit in 0..7 {
      if is_at_limit(limits[cell], digit) { survives(hive, limits, cell, digit) }
    }
  }
}
