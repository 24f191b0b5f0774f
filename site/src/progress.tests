import ./game { Game }
import ./hive { Question }
import ./levels { compose }
import ./puzzle { Puzzle }

fn solved(level: Level, numbers: [HiveNumber]) -> Progress {
  var progress = Progress {}
  for number in numbers { progress.keep(HiveId { level, number }, [], none, true) }
  progress
}

fn onward_titles(progress: Progress, level: Level, number: HiveNumber) -> List<Text> {
  progress.onward(HiveId { level, number }).map(id => id.title())
}

test "the way onward skips what's solved, and comes round to what was missed" {
  expect onward_titles(solved(:worker, [5, 6]), :worker, 5) == ["Worker 7", "Forager 1"]
  expect onward_titles(solved(:queen, [1, 37]), :queen, 37) == ["Queen 2"]
  every_one = hives_of(:queen).map(id => id.number)
  expect onward_titles(solved(:queen, every_one), :queen, 9).is_empty()
}

test "a hive stays solved when it's started over" {
  var progress = solved(:worker, [5])
  progress.keep(HiveId { level: :worker, number: 5 }, [], none, false)
  expect progress.status(HiveId { level: :worker, number: 5 }) == :solved
  expect progress.status(HiveId { level: :queen, number: 5 }) == :untried
}

test "marks never pass between a replaced hive and its replacement, even if they'd fit" {
  id = HiveId { level: :queen, number: each(12, 16, 18, 19, 20, 21, 25, 30, 32, 34) }
  var game = Game(compose(id), [])
  game.write(game.first_open(), :enter(0))
  earlier = Record { marks: game.marks, is_solved: each(false, true) }
  var progress = Progress {}
  progress.records["queen-{id.number}"] = earlier
  expect progress.marks(id).is_empty()
  expect progress.status(id) == if earlier.is_solved { :solved } else { :untried }

  game.write(game.first_open(), :enter(1))
  progress.keep(id, game.marks, none, false)
  expect progress.marks(id) == game.marks
  expect progress.status(id) == if earlier.is_solved { :solved } else { :begun }

  // This is all that a tab from the earlier release looks at.
  expect progress.records.get("queen-{id.number}") == earlier

  progress.keep(id, game.marks, none, true)
  expect progress.status(id) == :solved
}

// Every hive that has been released, with the name that its marks are saved under. Lines are only
// ever added: a hive that changes needs a new name, or it would show the old one's marks.
const released: [u8] = embed "released_hives.txt"

// Each member's arrow and question, then the answer, then the cells that have starting numbers.
fn portrait(puzzle: Puzzle) -> Text {
  clues = puzzle.hive.members.map(member => "{Int(member.direction)}{letter(member.question)}")
  answer = puzzle.answer.map(number => "{number}")
  "{clues.join("")} {answer.join("")} [{puzzle.starters.map(cell => "{cell}").join(",")}]"
}

fn letter(question: Question) -> Text {
  match question {
    :odd => "o"
    :larger => "l"
    :equal(digit) => "{digit}"
  }
}

test "every released name, and no other, is known as its hive's" {
  for level in Level.all {
    for id in hives_of(level) {
      for edition in 1..=3 {
        name = key(id, edition)
        is_released = released.utf8_lossy().lines().any(line => line.starts_with("{name} "))
        expect hive_named(name) == if is_released { id } else { none }
      }
    }
  }

  for name in ["", "queen", "queen-03", "queen-3-1", "queen-38", "queen-12-2-2", "Queen-3"] {
    expect hive_named(name) is none
  }
}

test "the name that marks are saved under means the same hive in every release" {
  set_time_limit(5m)
  id = hives_of(Level.all[each(0..4)])[each(0..last_number)]
  name = key(id, id.edition())
  expect released.utf8_lossy().lines().filter(line => line.starts_with("{name} "))
    == ["{name} {portrait(compose(id))}"]
}
