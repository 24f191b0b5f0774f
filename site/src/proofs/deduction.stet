// Why the engine's rules come to the same as the two kinds of step in stall.stet.
part of deduction

// What's known of the speaker once this step has nothing to add.
spec fn is_spent(hive: Hive, limits: [Digits], step: Step) -> Bool {
  step.speaker < hive.size() and step.speaker < limits.size and every own in 0..7 {
    spec member = hive.members[step.speaker]
    spec is_known = limits[step.speaker] == Digits.only(own)
    spec (low, high) = (fewest(member, limits, own), most(member, limits, own))
    if limits[step.speaker].has(own) {
      match step.rule {
        :bounded => if is_known or member.question != :larger { fits(member, limits, own) }
        :cannot_be(digits) => if digits == Digits.only(own) { fits(member, limits, own) }
        :all_needed => if is_known and own == high { low == high }
        :none_needed => if is_known and own == low { low == high }
      }
    }
  }
}

// If a member's lowest and highest digits fit, so do those between them.
spec fn are_enough(rules: [Rule], question: Question, own: Digits) -> Bool {
  rules.has(:bounded)
    and if own.single() is not none {
      rules.has(:all_needed) and rules.has(:none_needed)
    } else {
      every end in 0..7 {
        if question == :larger and (own.lowest() == end or own.highest() == end) {
          rules.has(:cannot_be(Digits.only(end)))
        }
      }
    }
}

proof fn spent_is_quiet(hive: Hive, limits: [Digits], speaker: Cell, rules: [Rule]) {
  require speaker < hive.size() and limits.size == hive.size()
  require are_enough(rules, hive.members[speaker].question, limits[speaker])
  require every rule in rules { is_spent(hive, limits, Step { speaker, rule }) }
  claim is_quiet(hive, limits, speaker)

  spec member = hive.members[speaker]
  if (limits[speaker].lowest(), limits[speaker].highest()) is (some(lowest), some(highest)) {
    prove is_spent(hive, limits, Step { speaker, rule: :bounded })
    prove fits(member, limits, lowest) and fits(member, limits, highest)
    prove every own in 0..7 {
      if limits[speaker].has(own) { fits(member, limits, own) }
    } by {
      higher_counts_less(member, limits, lowest, own)
      higher_counts_less(member, limits, own, highest)
    }
  }
}

proof fn higher_counts_less(member: Member, limits: [Digits], low: Digit, high: Digit) {
  require low <= high
  claim fewest(member, limits, high) <= fewest(member, limits, low)
  claim most(member, limits, high) <= most(member, limits, low)
}

// A tally's ends are the lowest and highest counts, wherever those don't vary with her own number.
pub proof fn tally_is_exact(hive: Hive, limits: [Digits], speaker: Cell, own: Digits) {
  require speaker < hive.size() and limits.size == hive.size()

  spec member = hive.members[speaker]
  spec tally = Tally(hive, limits, speaker, own)
  claim every digit in 0..7 {
    if none_empty(limits)
        and own.has(digit)
        and (own == Digits.only(digit) or member.question != :larger) {
      tally.least() == fewest(member, limits, digit) and tally.most() == most(member, limits, digit)
    }
  }

  prove every digit in 0..7 {
    if none_empty(limits)
        and own.has(digit)
        and (own == Digits.only(digit) or member.question != :larger) {
      tally.least() == fewest(member, limits, digit) and tally.most() == most(member, limits, digit)
    }
  } by {
    line_is_exact(member.question, member.line, own, limits, digit)
  }
}

proof fn line_is_exact(
  question: Question,
  line: [Cell],
  own: Digits,
  limits: [Digits],
  digit: Digit,
) {
  require none_empty(limits) and every seen in line { seen < limits.size }
  require own.has(digit) and (own == Digits.only(digit) or question != :larger)

  spec definite = line.filter(seen => standing(question, own, limits[seen]) == :definite)
  spec possible = line.filter(seen => standing(question, own, limits[seen]) == :possible)
  claim definite.size
    == line.count(seen => seen < limits.size and must_count(question, digit, limits[seen]))
  claim definite.size + possible.size
    == line.count(seen => seen < limits.size and may_count(question, digit, limits[seen]))

  if line.last() is some(last) {
    prove (standing(question, own, limits[last]) == :definite)
      == must_count(question, digit, limits[last])
    line_is_exact(question, line[..line.size - 1], own, limits, digit)
  }
}

// On a stalled board inside the limits, the speaker's digits lie within her tally. If one is at an
// end of it, that board has already settled the possible contributors.
proof fn tally_holds_stall(
  hive: Hive,
  limits: [Digits],
  speaker: Cell,
  own: Digits,
  stalled: [Digits],
) {
  require speaker < hive.size() and is_stalled(hive, stalled) and is_inside(stalled, limits)

  spec member = hive.members[speaker]
  spec tally = Tally(hive, limits, speaker, own)
  claim every digit in 0..7 {
    if own.has(digit) and stalled[speaker].has(digit) { tally.least() <= digit <= tally.most() }
  }

  claim every digit in 0..7 {
    if own == Digits.only(digit) and limits[speaker] == own {
      every seen in tally.possible {
        seen < stalled.size
          and (if digit == tally.most() { must_count(member.question, digit, stalled[seen]) })
          and if digit == tally.least() { not may_count(member.question, digit, stalled[seen]) }
      }
    }
  }

  prove is_quiet(hive, stalled, speaker)
  prove every digit in 0..7 {
    if own.has(digit) {
      encloses(tally, member.question, member.line, digit, stalled)
    }
  } by {
    line_holds_stall(member.question, member.line, own, limits, digit, stalled)
  }

  prove if limits[speaker].single() is some(digit) { stalled[speaker] == Digits.only(digit) }
}

spec fn encloses(
  tally: Tally,
  question: Question,
  line: [Cell],
  own: Digit,
  board: [Digits],
) -> Bool {
  spec low = line.count(seen => seen < board.size and must_count(question, own, board[seen]))
  spec high = line.count(seen => seen < board.size and may_count(question, own, board[seen]))
  tally.least() <= low <= high <= tally.most() and every seen in tally.possible {
    seen < board.size
      and (must_count(question, own, board[seen]) or low < tally.most())
      and if may_count(question, own, board[seen]) { high > tally.least() }
  }
}

proof fn line_holds_stall(
  question: Question,
  line: [Cell],
  own: Digits,
  limits: [Digits],
  digit: Digit,
  board: [Digits],
) {
  require none_empty(board) and is_inside(board, limits) and own.has(digit)
  require every seen in line { seen < limits.size }
  claim encloses(sort_out(question, line, own, limits), question, line, digit, board)

  if line.last() is some(last) {
    prove board[last].is_among(limits[last]) and not board[last].is_empty()
    spec found = standing(question, own, limits[last])
    prove if found == :definite { must_count(question, digit, board[last]) }
    prove if must_count(question, digit, board[last]) { may_count(question, digit, board[last]) }
    prove if may_count(question, digit, board[last]) { found != :never_counts }
    line_holds_stall(question, line[..line.size - 1], own, limits, digit, board)
  }
}

// A digit that fits the speaker lies within her tally.
proof fn tally_has_fitting(hive: Hive, limits: [Digits], speaker: Cell, own: Digits) {
  require speaker < hive.size() and limits.size == hive.size() and none_empty(limits)

  spec member = hive.members[speaker]
  spec tally = Tally(hive, limits, speaker, own)
  claim every digit in 0..7 {
    if own.has(digit) and fits(member, limits, digit) { tally.range().has(digit) }
  }

  prove every digit in 0..7 {
    if own.has(digit) { encloses(tally, member.question, member.line, digit, limits) }
  } by {
    line_holds_stall(member.question, member.line, own, limits, digit, limits)
  }
}
