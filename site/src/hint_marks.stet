// What a hint draws over the board: the new limits, and the circle that leads to them.
import ./comb { Cell }
import ./explain { Explanation }
import ./layout { Point }
import ./session
import ./words

pub view HintMarks(explanation: Explanation) {
  is_circle = explanation.premise is not none

  <g class="hint-marks" class.supposing={is_circle} aria-hidden="true">
    if is_circle {
      <Trail stops={explanation.scenes.map(scene => scene.speaker)}/>
    }
    for change in session.scene.changes key change.cell {
      text = if change.after.is_empty() { "✕" } else { "→ {words.brief(change.after)}" }
      width = 16.0 + 8.5 * F64(text.char_count())
      <g
        class="new-limits"
        class.impossible={change.after.is_empty()}
        data-name={words.name(change.cell)}
        transform="translate({foot(change.cell).text()})"
      >
        <rect x={-width / 2.0} y="-11" width={width} height="24" rx="12"/>
        <text y="6.5">{text}</text>
      </g>
    }
  </g>
}

// Joins the members who speak in a circle, from the first around to the first again.
view Trail(stops: List<Cell>) {
  for at, stop in stops key at {
    next = stops[(at + 1) % stops.size]
    if next != stop {
      <path class="trail" d={layout.arc(foot(stop), foot(next))}/>
    }
  }
  for at, stop in stops key at {
    <circle class="stop" r="5" transform="translate({foot(stop).text()})"/>
  }
}

fn foot(cell: Cell) -> Point { layout.foot(session.puzzle.hive.members[cell].spot) }
