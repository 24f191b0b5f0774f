// The rules of the game: what each member of the hive asks, and when its report is true.
import ./comb { Cell, Direction, Radius, Spot, is_ahead, longest_line }

// A count can't be more than the length of a line.
pub type Digit = Int where 0 <= it <= longest_line

pub type Question = odd | larger | equal(Digit)

// Whether a member whose number is `own` counts one whose number is `other`.
pub fn Question.counts(self, own: Digit, other: Digit) -> Bool {
  claim if self == :odd { result == (other is 1 | 3 | 5) }
  claim if self == :larger { result == (own + 1 <= other) }
  claim every digit: Digit {
    if self == :equal(digit) { result == (other == digit) }
  }

  match self {
    :odd => other % 2 == 1
    :larger => other > own
    :equal(digit) => other == digit
  }
}

pub fn Question.count_along(self, line: [Cell], own: Digit, numbers: [Digit]) -> Int {
  require every seen in line { seen < numbers.size }

  line.count(seen => @counts(own, numbers[seen]))
}

// What is marked on a cell: which way it looks, and what it looks for.
pub data Clue { direction: Direction, question: Question }

pub data Member { spot: Spot, direction: Direction, question: Question, line: List<Cell> }

pub type Hive { pub readonly members: List<Member> }
  // No cell counts itself.
  claim every cell, member in @members { not member.line.has(cell) }
  claim every member in @members {
    member.line.size <= longest_line and every seen in member.line { seen < @members.size }
  }
  // A member's line runs straight from her, the way that she looks.
  claim every member in @members {
    every at, seen in member.line {
      seen < @members.size and @members[seen].spot == member.spot.step(member.direction, at + 1)
    }
  }
  // It has everyone who is that way from her, all the way to the edge.
  claim every member in @members {
    every cell, other in @members {
      member.line.has(cell) == is_ahead(member.spot, member.direction, other.spot)
    }
  }

// `clues` has one for each cell, in reading order.
pub fn Hive.new(radius: Radius, clues: [Clue]) -> Hive {
  // The members fill a hexagon, so there's no gap for a line to stop at.
  claim comb.is_comb(result.members.map(member => member.spot), radius)
  claim every cell, member in result.members {
    cell < clues.size
      and clues[cell] == Clue { direction: member.direction, question: member.question }
  }

  spots = comb.spots(radius)
  var members = List<Member>()
  for cell, spot in spots {
    invariant members.size == cell
    invariant every done, member in members {
      member.spot == spots[done] and every other, there in spots {
        member.line.has(other) == is_ahead(member.spot, member.direction, there)
      }
    }

    Clue { direction, question } = clues[cell]
    members.push(Member { spot, direction, question, line: comb.line(spots, cell, direction) })
  }

  prove members.map(member => member.spot) == spots
  Hive { members }
}

pub fn Hive.size(self) -> Size { @members.size }

pub fn Hive.cells(self) -> List<Cell> { List.filled_by(@size(), cell => Cell(cell)) }

// The count that a cell's question asks for, when the cells hold these numbers.
pub fn Hive.count(self, cell: Cell, numbers: [Digit]) -> Int {
  require cell < @size() and numbers.size == @size()

  member = @members[cell]
  member.question.count_along(member.line, numbers[cell], numbers)
}

// Going by where the cells are, and not by her line, a member counts each one ahead of her once.
pub proof fn counts_all_ahead(hive: Hive, cell: Cell, numbers: [Digit]) {
  require cell < hive.size() and numbers.size == hive.size()

  spec asker = hive.members[cell]
  claim hive.count(cell, numbers) == range_list(0, numbers.size).count(other => {
    is_ahead(asker.spot, asker.direction, hive.members[other].spot)
      and asker.question.counts(numbers[cell], numbers[other])
  })

  counts_each_once(asker.question, asker.line, numbers[cell], numbers)
}

proof fn counts_each_once(question: Question, line: [Cell], own: Digit, numbers: [Digit]) {
  require every at, seen in line { seen < numbers.size and not line[..at].has(seen) }

  spec cells = range_list(0, numbers.size)
  claim question.count_along(line, own, numbers)
    == cells.count(other => line.has(other) and question.counts(own, numbers[other]))

  if line.last() is some(last) {
    spec nearer = line[..line.size - 1]
    counts_each_once(question, nearer, own, numbers)
    count_differs_at(
      cells,
      last,
      other => line.has(other) and question.counts(own, numbers[other]),
      other => nearer.has(other) and question.counts(own, numbers[other]),
    )
  }
}

// Whether these numbers make every report true.
pub fn Hive.is_solved_by(self, numbers: [Digit]) -> Bool {
  claim result
    == (numbers.size == @size()
      and every cell, number in numbers { number == @count(cell, numbers) })

  if numbers.size != @size() { return false }
  for cell, number in numbers {
    if number != @count(cell, numbers) { return false }
  }

  true
}

// The cells that have this one on their line.
pub fn Hive.watchers(self, cell: Cell) -> List<Cell> {
  claim every watcher in result { watcher < @size() }
  claim every watcher, member in @members { result.has(watcher) == member.line.has(cell) }

  var found = List<Cell>()
  for watcher, member in @members {
    if member.line.has(cell) { found.push(watcher) }
  }

  found
}

pub fn Hive.is_all_watched(self) -> Bool {
  @cells().all(cell => @members.any(member => member.line.has(cell)))
}
