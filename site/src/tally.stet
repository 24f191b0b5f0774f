// What can be said about a count before all of its numbers are known.
//
// Here and in the other rules, `limits` has the digits that each cell could still hold.
import ./comb { Cell, longest_line }
import ./digits { Digits }
import ./hive { Digit, Hive, Question }
import ./stall { is_inside, is_quiet, is_stalled }

// Before any reasoning, a count is only limited by the length of its line.
pub fn widest_limits(hive: Hive) -> List<Digits> {
  claim result.size == hive.size()
  claim every cell, member in hive.members { result[cell] == Digits.between(0, member.line.size) }
  claim every numbers: List<Digit> {
    if hive.is_solved_by(numbers) { allow(result, numbers) }
  }

  claim every board: List<Digits> {
    if is_stalled(hive, board) { is_inside(board, result) }
  }

  hive.members.map(member => Digits.between(0, member.line.size))
}

pub spec fn allow(limits: [Digits], numbers: [Digit]) -> Bool {
  limits.size == numbers.size and every cell in 0..limits.size { limits[cell].has(numbers[cell]) }
}

// The numbers that a member counts when its own is `own`.
pub fn wanted(question: Question, own: Digit) -> Digits {
  claim every other: Digit { result.has(other) == question.counts(own, other) }

  match question {
    :odd => Digits.odd()
    :larger => Digits.between(own + 1, longest_line)
    :equal(digit) => Digits.only(digit)
  }
}

// Whether a cell on a member's line adds to its count.
pub type Standing = definite | possible | never_counts

pub fn standing(question: Question, own: Digits, other: Digits) -> Standing {
  spec can_count = any a in 0..7 {
    any b in 0..7 { own.has(a) and other.has(b) and question.counts(a, b) }
  }

  spec can_miss = any a in 0..7 {
    any b in 0..7 { own.has(a) and other.has(b) and not question.counts(a, b) }
  }

  claim (result == :definite) == (can_count and not can_miss)
  claim (result == :possible) == (can_count and can_miss)

  // A member counts the most when its own number is lowest, and the least when it's highest.
  (some(lowest), some(highest)) = (own.lowest(), own.highest()) else return :never_counts
  if other.shared_with(wanted(question, lowest)).is_empty() { return :never_counts }
  if other.without(wanted(question, highest)).is_empty() { :definite } else { :possible }
}

// The contributors to a count, nearest first.
pub data Tally { definite: List<Cell>, possible: List<Cell> }

pub fn Tally.least(self) -> Int { @definite.size }

pub fn Tally.most(self) -> Int { @definite.size + @possible.size }

pub fn Tally.range(self) -> Digits { Digits.between(@least(), @most()) }

pub fn Tally.standing_of(self, cell: Cell) -> Standing {
  if @definite.has(cell) { return :definite }
  if @possible.has(cell) { :possible } else { :never_counts }
}

spec fn are_distinct(cells: [Cell]) -> Bool {
  every later in 0..cells.size {
    every earlier in 0..later { cells[earlier] != cells[later] }
  }
}

// Sorts out the speaker's line, supposing that its own number is among `own`.
pub fn Tally.new(hive: Hive, limits: [Digits], speaker: Cell, own: Digits) -> Tally {
  require speaker < hive.size() and limits.size == hive.size()
  spec asker = hive.members[speaker]
  claim every seen in 0..hive.size() {
    spec found = if asker.line.has(seen) {
      standing(asker.question, own, limits[seen])
    } else {
      Standing.never_counts
    }

    result.definite.has(seen) == (found == :definite)
      and result.possible.has(seen) == (found == :possible)
  }

  claim every seen in result.definite + result.possible { asker.line.has(seen) }
  claim are_distinct(result.definite) and are_distinct(result.possible)

  member = hive.members[speaker]
  prove are_distinct(member.line)
  sort_out(member.question, member.line, own, limits)
}

pub fn sort_out(question: Question, line: [Cell], own: Digits, limits: [Digits]) -> Tally {
  require every seen in line { seen < limits.size }
  claim if are_distinct(line) {
    are_distinct(result.definite) and are_distinct(result.possible)
  }

  Tally {
    definite: line.filter(seen => standing(question, own, limits[seen]) == :definite),
    possible: line.filter(seen => standing(question, own, limits[seen]) == :possible),
  }
}

// Whether a tally is true to a count: the count lies within it, and is at one end only if all of
// the possible contributors count, or none of them.
pub spec fn brackets(tally: Tally, count: Int, counted: Digits, numbers: [Digit]) -> Bool {
  tally.least() <= count <= tally.most() and every seen in tally.possible {
    seen < numbers.size
      and if counted.has(numbers[seen]) { count > tally.least() } else { count < tally.most() }
  }
}

// However the open cells are filled, a tally is true to the count.
pub proof fn tally_holds(
  hive: Hive,
  limits: [Digits],
  speaker: Cell,
  own: Digits,
  numbers: [Digit],
) {
  require speaker < hive.size() and limits.size == hive.size()
  require allow(limits, numbers) and own.has(numbers[speaker])

  spec member = hive.members[speaker]
  spec counted = wanted(member.question, numbers[speaker])
  claim brackets(Tally(hive, limits, speaker, own), hive.count(speaker, numbers), counted, numbers)

  line_holds(member.question, member.line, own, limits, numbers[speaker], numbers)
}

// The same of any line, by induction on its length.
proof fn line_holds(
  question: Question,
  line: [Cell],
  own: Digits,
  limits: [Digits],
  number: Digit,
  numbers: [Digit],
) {
  require allow(limits, numbers) and own.has(number)
  require every seen in line { seen < limits.size }

  spec count = question.count_along(line, number, numbers)
  claim brackets(sort_out(question, line, own, limits), count, wanted(question, number), numbers)

  if line.last() is some(last) {
    prove limits[last].has(numbers[last])
    line_holds(question, line[..line.size - 1], own, limits, number, numbers)
  }
}
