// What a hint draws over the board: the new limits, and the circle that leads to them.
import ./comb { Cell }
import ./explain { Explanation, Stride }
import ./layout { Point }
import ./session
import ./words

pub view HintMarks(explanation: Explanation) {
  <g class="hint-marks" class.supposing={explanation.premise is not none} aria-hidden="true">
    <Trail strides={explanation.trail}/>
    for change in session.scene.changes key change.cell {
      text = if change.after.is_empty() { "✕" } else { "→ {words.brief(change.after)}" }
      width = 16.0 + 8.5 * F64(text.char_count())
      <g
        class="new-limits"
        class.impossible={change.after.is_empty()}
        data-name={words.name(change.cell)}
        transform="translate({foot(change.cell).text()})"
      >
        <rect x={-width / 2.0} y="-11" width={width} height="24" rx="12"/>
        <text y="6.5">{text}</text>
      </g>
    }
  </g>
}

view Trail(strides: [Stride]) {
  for at, stride in strides key at {
    (from, to) = (foot(stride.from), foot(stride.to))
    <path class="trail" d={layout.arc(from, to)}/>
    <circle class="stop" r="5" cx={from.x} cy={from.y}/>
    <circle class="stop" r="5" cx={to.x} cy={to.y}/>
  }
}

fn foot(cell: Cell) -> Point { layout.foot(session.puzzle.hive.members[cell].spot) }
