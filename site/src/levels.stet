// The numbered hives of each level. A level and a number give the same puzzle every time, so a hive
// can be shared by its address, and needn't be saved with the player's marks.
import json { Json }
import random
import ./comb { Radius }
import ./hive { Hive }
import ./puzzle { Puzzle }
import ./sketch { sketch }

// `max_links` is the longest circle to follow. Each puzzle is the best of `tries`, which is mostly
// the one whose engine stalled closest to `ideal_starters` times.
pub table Level | title: Str  | radius: Radius | max_links: Int | ideal_starters: Int | tries: Int {
  hatchling     | "Hatchling" | 1              | 0              | 1                   | 12
  worker        | "Worker"    | 2              | 0              | 3                   | 6
  forager       | "Forager"   | 3              | 0              | 4                   | 3
  queen         | "Queen"     | 2              | 4              | 0                   | 4
}

// A level's hives fill the largest comb, which is how they're offered.
pub const last_number = 37

pub type HiveNumber = Int where 1 <= it <= last_number

pub data HiveId { level: Level, number: HiveNumber }

Level is Json
HiveId is Json

pub fn HiveId.address(self) -> Href { "?level={@level.name}&hive={@number}" }

// Reads the two parts of a hive's address.
pub fn HiveId.parse(level: Str, number: Str) -> HiveId? {
  HiveId { level: try Level.from_name(level), number: try HiveNumber.of(try number.to_int()) }
}

pub fn HiveId.title(self) -> Text { "{@level.title} {@number}" }

// This goes up when a release puts a different puzzle at the same address.
pub fn HiveId.edition(self) -> Int {
  if @level == :queen and @number is 12 | 16 | 18..=21 | 25 | 30 | 32 | 34 { 2 } else { 1 }
}

// Enough circles to be the point of a puzzle, but not so many that it's a slog.
const ideal_circles = 4

pub fn compose(id: HiveId) -> Puzzle {
  // Single reports finish every hive but a queen's.
  claim result.needs_circle() == (id.level == :queen)

  level = id.level
  var rng = random.stream(id.number, Int(level)), tried = 0, found = List<Puzzle>()
  while tried < level.tries or found.is_empty() {
    invariant every puzzle in found { puzzle.needs_circle() == (level == :queen) }

    drawn = sketch(edit rng, level.radius)
    if not is_varied(drawn.hive) { continue }
    candidate = Puzzle.set(drawn.hive, drawn.answer, level.max_links) else continue
    if level.max_links > 0 and candidate.circles == 0 { continue }

    // A puzzle whose starting numbers make its circles needless still uses up a try. Drawing
    // another in its place would change hives that have been released.
    tried += 1
    if candidate.needs_circle() == (level.max_links > 0) { found.push(candidate) }
  }

  found.min_by(puzzle => flaws(puzzle, level)) else panic("the search only ends with a puzzle")
}

// Each kind of question has a fair share, and asking for a digit doesn't take over.
fn is_varied(hive: Hive) -> Bool {
  odd = hive.members.count(member => member.question == :odd)
  larger = hive.members.count(member => member.question == :larger)
  equal = hive.size() - odd - larger
  min(min(odd, larger), equal) >= hive.size() / 6 and equal * 5 <= hive.size() * 3
}

// A good puzzle is about as hard as its level says, and isn't mostly zeros.
fn flaws(puzzle: Puzzle, level: Level) -> Int {
  off_starters = (puzzle.starters.size - level.ideal_starters).abs()
  off_circles = if level.max_links == 0 { 0 } else { (puzzle.circles - ideal_circles).abs() }
  spare_zeros = max(puzzle.answer.count(number => number == 0) - puzzle.answer.size / 3, 0)
  2 * off_starters + off_circles + spare_zeros
}
