// Puts a hint into words and pictures.
import ./circle { Circle }
import ./comb { Cell }
import ./deduction { Change, Deduction, Step }
import ./digits { Digits }
import ./game { Game }
import ./hint { Hint }
import ./hive { Hive }
import ./position { Position }
import ./tally { Tally }
import ./words { name, spoken }

// One report, as the board shows it: whose it is, who contributes to it, and what follows.
pub data Scene {
  speaker: Cell,
  limits: List<Digits>,
  tally: Tally,
  changes: List<Change> = [],
  reason: Text = "",
}

// A member's report as it stands, with nothing drawn from it.
pub fn Scene.of(hive: Hive, limits: [Digits], speaker: Cell) -> Scene {
  Scene { speaker, limits: limits.list(), tally: Tally(hive, limits, speaker, limits[speaker]) }
}

// A circle has a premise, a trail, and a scene for each link. Any other hint has just one scene,
// or none if it says that a trial has no step left.
pub data Explanation {
  title: Text,
  premise: Text? = none,
  trail: List<Stride> = [],
  scenes: List<Scene>,
  conclusion: Text,
}

// Whether this shows the speaker on this board, with just her definite and possible contributors
// when her own number is among `own`.
spec fn Scene.lists(self, hive: Hive, board: [Digits], speaker: Cell, own: Digits) -> Bool {
  speaker < hive.size()
    and board.size == hive.size()
    and @speaker == speaker
    and @limits == board
    and @tally == Tally(hive, board, speaker, own)
}

spec fn Scene.reports(self, hive: Hive, board: [Digits], step: Step) -> Bool {
  step.speaker < board.size and @lists(hive, board, step.speaker, step.supposed(board))
}

pub fn explain(position: Position, hint: Hint) -> Explanation {
  spec hive = position.game.puzzle.hive
  spec board = position.limits()

  // Each report in a hint lists the right contributors, for the board as it would be by then.
  claim match hint.grounds {
    :mistake(cell) | :false_report(cell) =>
      result.scenes is [only] and cell < board.size and only.lists(hive, board, cell, board[cell])
    :reasoning(:direct(found)) => if found.is_drawn_from(hive, board) {
      result.scenes is [only] and only.reports(hive, board, found.step)
    }
    :reasoning(:circular(found)) => if found.is_drawn_from(hive, board) {
      result.scenes.size == found.links.size and every at, link in found.links {
        result.scenes[at].reports(hive, found.board_before(at, board), link.step)
      }
    }
    :stalled | :all_true => result.scenes.is_empty()
  }

  game = position.game
  limits = position.limits()
  match hint.grounds {
    :mistake(cell) => explain_mistake(game, Scene.of(game.puzzle.hive, limits, cell), hint.changes)
    :reasoning(:direct(found)) => explain_step(found, limits)
    :reasoning(:circular(found)) => Explanation {
      title: "Go around the circle",
      premise: "Suppose that {name(found.cell)} is {found.digit}, and follow {reports(found)}.",
      trail: trail(game.puzzle.hive, found),
      scenes: links(found, limits),
      conclusion: "So {name(found.cell)} can’t be {found.digit}. She’s {spoken(hint.changes[0].after)}.",
    }
    :false_report(cell) => explain_false_report(Scene.of(game.puzzle.hive, limits, cell))
    :stalled => Explanation {
      title: "The trial has stalled",
      scenes: [],
      conclusion: "No report says any more, and none is false. That proves nothing.",
    }
    :all_true => Explanation {
      title: "Every report is true",
      scenes: [],
      conclusion: "You can keep this trial.",
    }
  }
}

fn explain_step(found: Deduction, limits: [Digits]) -> Explanation {
  Explanation {
    title: "Listen to {name(found.step.speaker)}",
    scenes: [Scene { ..scene(found, limits), reason: reason(found, limits) }],
    conclusion: "So {outcome(found.changes)}.",
  }
}

// For one who counts larger numbers, her count alone can seem to allow one of her digits.
pub const none_fits = "None of her digits fits. Whichever she is, her count is something else."

// A guess may be to blame, so this draws no conclusion about what was supposed.
fn explain_false_report(current: Scene) -> Explanation {
  own = current.limits[current.speaker]
  reason: Text = if own.shared_with(current.tally.range()).is_empty() {
    "Her count is {extent(current.tally)}. But she has to be {spoken(own)}."
  } else {
    none_fits
  }

  Explanation {
    title: "{name(current.speaker)}’s report is false",
    scenes: [Scene { ..current, reason }],
    conclusion: "The trial can’t be true as it stands.",
  }
}

fn explain_mistake(game: Game, current: Scene, changes: List<Change>) -> Explanation {
  cell = current.speaker
  own = current.limits[cell]
  count = current.tally.range()
  reason = if game.sees_wrong_mark(cell) {
    "A mark on her line is wrong too, so her count can’t be trusted yet."
  } else if own.shared_with(count).is_empty() {
    "As things stand, her count is {spoken(count)}."
  } else {
    "With her like this, the reports can’t all be true together."
  }

  left = changes[0].after
  Explanation {
    title: "Look again at {name(cell)}",
    scenes: [Scene { ..current, changes, reason }],
    conclusion: "{name(cell)} isn’t {spoken(own)}. She’s {spoken(left)}.",
  }
}

fn scene(found: Deduction, limits: [Digits]) -> Scene {
  Scene {
    speaker: found.step.speaker,
    limits: limits.list(),
    tally: found.tally,
    changes: found.changes,
  }
}

fn reports(found: Circle) -> Text { found.links.size.with_noun("report", "reports") }

// Each link is shown on the board as it would be by then.
fn links(found: Circle, limits: [Digits]) -> List<Scene> {
  require found.cell < limits.size
  claim result.size == found.links.size
  claim every at, link in found.links {
    result[at].speaker == link.step.speaker
      and result[at].tally == link.tally
      and result[at].limits == found.board_before(at, limits)
  }

  var supposed = circle.suppose(limits, found.cell, found.digit), scenes = List<Scene>()
  for at, link in found.links {
    invariant supposed == found.board_before(at, limits)

    ending = if link.is_contradiction() {
      "But she has to be {spoken(supposed[link.step.speaker])}, so her report is false."
    } else {
      "Then {outcome(link.changes)}."
    }

    scenes.push(Scene { ..scene(link, supposed), reason: "{reason(link, supposed)} {ending}" })
    deduction.apply(edit supposed, link.changes)
  }

  scenes
}

pub data Stride { from: Cell, to: Cell }

// How the speakers of a circle depend on one another. A stride leads to each speaker from whoever
// narrowed her, and from her to whoever narrowed a cell on her line.
fn trail(hive: Hive, found: Circle) -> List<Stride> {
  var narrowed_by = Map<Cell, Cell>(), strides = Set<Stride>()
  narrowed_by[found.cell] = found.cell
  for link in found.links {
    speaker = link.step.speaker
    if narrowed_by.get(speaker) is some(from) { strides.add(Stride { from, to: speaker }) }
    for seen in hive.members[speaker].line {
      if narrowed_by.get(seen) is some(to) { strides.add(Stride { from: speaker, to }) }
    }

    for change in link.changes { narrowed_by[change.cell] = speaker }
  }

  strides.keys().filter(stride => stride.from != stride.to)
}

fn reason(found: Deduction, limits: [Digits]) -> Text {
  tally = found.tally
  own = spoken(found.step.supposed(limits))
  match found.step.rule {
    :bounded => "Her count is {extent(tally)}."
    :cannot_be(_) => "If she were {own}, her count would be {extent(tally)}."
    :all_needed => "She’s {own}, and only gets there if every possible contributor counts."
    :none_needed if tally.definite.is_empty() => "She’s 0, so no possible contributor may count."
    :none_needed => "She’s {own}, and has that many already, so no possible contributor may count."
  }
}

fn extent(tally: Tally) -> Text {
  if tally.possible.is_empty() { return "exactly {tally.least()}" }
  if tally.definite.is_empty() { return "at most {tally.most()}" }
  "at least {tally.least()} and at most {tally.most()}"
}

fn outcome(changes: [Change]) -> Text {
  words.series(changes.map(change => "{name(change.cell)} is {spoken(change.after)}"), "and")
}
