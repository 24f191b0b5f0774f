// Why the search for a circle finds one just when there is one.
part of circle

// A digit at a cell's limit is still at its limit on any narrower board that has it.
pub proof fn spares_dead_end(hive: Hive, limits: [Digits], found: Circle, board: List<Digits>) {
  require is_dead_end(hive, board) and is_inside(board, limits) and found.cell < limits.size
  require is_at_limit(limits[found.cell], found.digit)
  require not survives(hive, limits, found.cell, found.digit)
  claim board[found.cell].is_among(found.conclusion(limits).after)

  prove board[found.cell].is_among(limits[found.cell])
  prove not survives(hive, board, found.cell, found.digit)
}

// Whether no circle starts from any of the first few cells.
spec fn ends_survive(hive: Hive, limits: [Digits], cells: Int) -> Bool {
  cells <= limits.size and every cell in 0..cells {
    every digit in 0..7 {
      if is_at_limit(limits[cell], digit) { survives(hive, limits, cell, digit) }
    }
  }
}

// The board that taking these steps in turn leaves.
spec fn replayed(hive: Hive, limits: [Digits], steps: [Step]) -> [Digits] {
  claim result.size == limits.size

  last = steps.last() else return limits
  earlier = replayed(hive, limits, steps[..steps.size - 1])
  if last.speaker >= hive.size() or limits.size != hive.size() { return earlier }
  applied(earlier, deduce(hive, earlier, last).changes)
}

// Whether, from this supposition, one of the steps leaves a cell with no digit.
spec fn break_down(hive: Hive, limits: [Digits], cell: Cell, digit: Digit, steps: [Step]) -> Bool {
  cell < limits.size and any taken in 0..=steps.size {
    not none_empty(replayed(hive, limits.with_item_at(cell, Digits.only(digit)), steps[..taken]))
  }
}

proof fn last_breaks_down(hive: Hive, limits: [Digits], cell: Cell, digit: Digit, steps: [Step]) {
  require cell < limits.size
  claim none_empty(replayed(hive, limits.with_item_at(cell, Digits.only(digit)), steps))
    or break_down(hive, limits, cell, digit, steps)
}

spec fn depends_on(hive: Hive, member: Cell, cell: Cell) -> Bool {
  member < hive.size() and (member == cell or hive.members[member].line.has(cell))
}

// A quiet member has nothing new to say until her own cell changes, or one on her line.
proof fn others_stay_quiet(hive: Hive, before: [Digits], after: [Digits], woken: [Cell]) {
  require before.size == hive.size() and after.size == hive.size()
  require every member in 0..hive.size() {
    woken.has(member)
      or (is_quiet(hive, before, member) and every cell in 0..hive.size() {
        if depends_on(hive, member, cell) { before[cell] == after[cell] }
      })
  }

  claim every member in 0..hive.size() { woken.has(member) or is_quiet(hive, after, member) }

  prove every member in 0..hive.size() {
    if not woken.has(member) { is_quiet(hive, after, member) }
  } by {
    prove before[member] == after[member]
    prove every own in 0..7 {
      spec asker = hive.members[member]
      fewest(asker, before, own) == fewest(asker, after, own)
        and most(asker, before, own) == most(asker, after, own)
    } by {
      same_line_same_counts(hive.members[member], before, after, own)
    }
  }
}

proof fn same_line_same_counts(member: Member, before: [Digits], after: [Digits], own: Digit) {
  require before.size == after.size
    and every seen in member.line { seen < before.size and before[seen] == after[seen] }
  claim fewest(member, before, own) == fewest(member, after, own)
  claim most(member, before, own) == most(member, after, own)
}
