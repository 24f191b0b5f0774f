// The numbered hives of each level. A level and a number always give the same puzzle, so a hive can
// be shared by its address, and needn't be saved with the player's marks.
import json { Json }
import random
import ./comb { Radius }
import ./puzzle { Puzzle }
import ./sketch { sketch }

// `max_links` is the longest circle to follow, and `tries` is how many puzzles to choose among.
pub table Level | title: Str  | radius: Radius | max_links: Int | tries: Int {
  hatchling     | "Hatchling" | 1              | 0              | 12
  worker        | "Worker"    | 2              | 0              | 6
  forager       | "Forager"   | 3              | 0              | 3
  queen         | "Queen"     | 2              | 4              | 5
}

// A level's hives fill the largest comb, which is how they're offered.
pub const last_number = 37

pub type HiveNumber = Int where 1 <= it <= last_number

pub data HiveId { level: Level, number: HiveNumber }

Level is Json
HiveId is Json

// Reads the two parts of a hive's address.
pub fn HiveId.parse(level: Str, number: Str) -> HiveId? {
  HiveId { level: try Level.from_name(level), number: try HiveNumber.of(try number.to_int()) }
}

pub fn HiveId.title(self) -> Text { "{@level.title} {@number}" }

// Enough circles to be the point of a puzzle, but not so many that it's a slog.
const ideal_circles = 4

pub fn compose(id: HiveId) -> Puzzle {
  level = id.level
  var rng = random.stream(id.number, Int(level)), found = List<Puzzle>()
  while found.size < level.tries {
    drawn = sketch(edit rng, level.radius)
    candidate = Puzzle.set(drawn.hive, drawn.answer, level.max_links) else continue
    if level.max_links == 0 or candidate.circles > 0 { found.push(candidate) }
  }

  found.min_by(dullness) else panic("every level has at least one try")
}

// A good puzzle asks all three kinds of question, gives little away and isn't mostly zeros.
fn dullness(puzzle: Puzzle) -> Int {
  spare_zeros = max(puzzle.answer.count(number => number == 0) - puzzle.answer.size / 3, 0)
  off_ideal = if puzzle.circles == 0 { 0 } else { (puzzle.circles - ideal_circles).abs() }
  10 * missing_kinds(puzzle) + 2 * puzzle.starters.size + spare_zeros + off_ideal
}

fn missing_kinds(puzzle: Puzzle) -> Int {
  questions = puzzle.hive.members.map(member => member.question)
  kinds = [questions.has(:odd), questions.has(:larger), questions.any(it => it is :equal(_))]
  kinds.count(is_asked => not is_asked)
}
