// What a finished hive can at last say about itself.
import ./comb { Cell }
import ./puzzle { Puzzle }
import ./words { name, series }

// One member is counted by another.
pub data Thread { counter: Cell, counted: Cell }

pub fn threads(puzzle: Puzzle) -> List<Thread> {
  var found = List<Thread>()
  for counter, member in puzzle.hive.members {
    for counted in member.line {
      if member.question.counts(puzzle.answer[counter], puzzle.answer[counted]) {
        found.push(Thread { counter, counted })
      }
    }
  }

  found
}

pub fn introduction(puzzle: Puzzle) -> List<Text> {
  all = threads(puzzle)
  odd = puzzle.answer.count(number => number % 2 == 1)
  var lines: List<Text> = [
    "We are {puzzle.hive.size()}, and {odd} of us {if odd == 1 { "is" } else { "are" }} odd.",
    "We have counted one another {all.size.with_noun("time", "times")}, and nobody counted herself.",
  ]

  if favorites(puzzle, all) is some(line) { lines.push(line) }
  if couple(all) is some(line) { lines.push(line) }
  lines
}

// Who is counted the most, unless too many share that for it to be an honor.
fn favorites(puzzle: Puzzle, all: [Thread]) -> Text? {
  times = puzzle.hive.cells().map(cell => all.count(thread => thread.counted == cell))
  most = try times.max()
  names = puzzle.hive.cells().filter(cell => times[cell] == most).map(cell => Text(name(cell)))
  if names.size > 3 { return none }
  "We think most of {series(names, "and")}, whom {most} of us count{if names.size > 1 { " apiece" } else { "" }}."
}

fn couple(all: [Thread]) -> Text? {
  pair = try all.first_where(it => all.has(Thread { counter: it.counted, counted: it.counter }))
  "{name(pair.counter)} and {name(pair.counted)} count on each other."
}
