// A slow, plain solver, written from README.md's account of the steps. The tests hold the engine to
// it, so it must share nothing with the engine: it finds its own lines, has its own idea of what
// each question means, and keeps its limits as lists.
import ./comb
import ./digits { Digits }
import ./hive { Hive, Question }

// The digits that each cell could still hold, in order.
pub type Board = List<List<Int>>

pub fn board_of(limits: [Digits]) -> Board {
  limits.map(digits => digits.list().map(digit => Int(digit)))
}

pub data Report { speaker: Int, question: Question, line: List<Int> }

pub fn reports_of(hive: Hive) -> List<Report> {
  spots = hive.members.map(member => (member.spot.q, member.spot.r))
  List.filled_by(spots.size, speaker => {
    member = hive.members[speaker]
    (q, r) = spots[speaker]
    line = List.filled_by(spots.size, at => at + 1).filter_map(distance => {
      spots.find((q + member.direction.q * distance, r + member.direction.r * distance))
    })

    Report { speaker, question: member.question, line: line.map(cell => Int(cell)) }
  })
}

fn is_counted(question: Question, own: Int, other: Int) -> Bool {
  match question {
    :odd => other is 1 | 3 | 5
    :larger => own < other
    :equal(digit) => digit == other
  }
}

// Who counts however the cells are filled, and who could go either way, if she's among `own`.
pub fn Report.contributors(self, own: [Int], board: Board) -> (List<Int>, List<Int>) {
  var definite = List<Int>(), possible = List<Int>()
  for seen in @line {
    ways = own.flat_map(mine => board[seen].map(theirs => is_counted(@question, mine, theirs)))
    if not ways.has(false) { definite.push(seen) } else if ways.has(true) { possible.push(seen) }
  }

  (definite, possible)
}

// Whether some filling of these cells gives a speaker whose number is `own` this count.
fn can_reach(count: Int, question: Question, own: Int, cells: [Int], board: Board) -> Bool {
  first = cells.first() else return count == 0
  0 <= count <= cells.size and board[first].any(digit => {
    left = if is_counted(question, own, digit) { count - 1 } else { count }
    can_reach(left, question, own, cells[1..], board)
  })
}

fn Report.can_be_true(self, own: Int, board: Board) -> Bool {
  can_reach(own, @question, own, @line, board)
}

// The first kind of step.
pub fn Report.narrow_speaker(self, edit board: Board) {
  board[@speaker] = board[@speaker].filter(own => @can_be_true(own, board))
}

// The second kind. With `even_if_open`, it's the step that the engine leaves out.
pub fn Report.narrow_line(self, edit board: Board, even_if_open: Bool = false) {
  if board[@speaker].size != 1 and not even_if_open { return }
  for seen in @line {
    var kept = List<Int>()
    for digit in copy board[seen] {
      board[seen] = [digit]
      if board[@speaker].any(own => @can_be_true(own, board)) { kept.push(digit) }
    }

    board[seen] = kept
  }
}

// Takes steps until none rules anything out.
pub fn settled(reports: [Report], take board: Board, even_if_open: Bool = false) -> Board {
  loop {
    before = copy board
    for report in reports {
      report.narrow_speaker(edit board)
      report.narrow_line(edit board, even_if_open: even_if_open)
    }

    if board == before or is_impossible(board) { return board }
  }
}

pub fn is_impossible(board: Board) -> Bool { board.any(digits => digits.is_empty()) }

pub fn is_filled(board: Board) -> Bool { board.all(digits => digits.size == 1) }

// The board that shows these starting numbers, and nothing else but how long each line is.
pub fn opening(reports: [Report], starters: [comb.Cell], answer: [hive.Digit]) -> Board {
  var board = reports.map(report => List.filled_by(report.line.size + 1, digit => digit))
  for cell in starters { board[cell] = [answer[cell]] }
  board
}

// What a circle may suppose: that an open cell is at its lower or its upper limit.
pub fn suppositions(board: Board) -> List<(Int, Int)> {
  var found = List<(Int, Int)>()
  for cell, digits in board {
    if digits is [lowest, .., highest] { found.extend([(cell, lowest), (cell, highest)]) }
  }

  found
}

pub fn supposing(take board: Board, cell: Int, digit: Int) -> Board {
  board[cell] = [digit]
  board
}

// Takes steps, and circles of any length, until none rules anything out.
pub fn settled_with_circles(reports: [Report], take board: Board) -> Board {
  loop {
    board = settled(reports, board)
    (cell, digit) = suppositions(board).first_where(((at, number)) => {
      is_impossible(settled(reports, supposing(board, at, number)))
    }) else return board

    board[cell].retain(other => other != digit)
  }
}

// Whether there's a circle of at most this many steps, trying them in every order.
pub fn has_circle(reports: [Report], board: Board, steps: Int) -> Bool {
  suppositions(board)
    .any(((cell, digit)) => { fails_within(reports, supposing(board, cell, digit), steps) })
}

fn fails_within(reports: [Report], board: Board, steps: Int) -> Bool {
  steps > 0 and reports.any(report => {
    var next = copy board
    report.narrow_speaker(edit next)
    if next == board { report.narrow_line(edit next) }
    is_impossible(next) or (next != board and fails_within(reports, next, steps - 1))
  })
}
