// What a hint draws over the board: the new limits, and the circle that leads to them.
import ./comb { Cell, Spot }
import ./explain { Explanation, Stride }
import ./layout
import ./session
import ./words

pub view HintMarks(explanation: Explanation) {
  <g class="hint-marks" class.supposing={explanation.premise is not none} aria-hidden="true">
    <Trail strides={explanation.trail}/>
    for change in session.scene.changes key change.cell {
      text = if change.after.is_empty() { "✕" } else { "→ {words.brief(change.after)}" }
      width = 16.0 + 8.5 * F64(text.char_count())
      <g
        class="new-limits"
        class.impossible={change.after.is_empty()}
        data-name={words.name(change.cell)}
        transform="translate({layout.foot(spot(change.cell)).text()})"
      >
        <rect x={-width / 2.0} y="-11" width={width} height="24" rx="12"/>
        <text y="6.5">{text}</text>
      </g>
    }
  </g>
}

view Trail(strides: [Stride]) {
  for at, stride in strides key at {
    (from, to) = (spot(stride.from), spot(stride.to))
    <polyline
      class="trail"
      points={layout.way_along_walls(from, to).map(it => it.text()).join(" ")}
    />
    for side, end in [layout.junction(from), layout.junction(to)] key side {
      <circle class="stop" r="6.5" cx={end.x} cy={end.y}/>
    }
  }
}

fn spot(cell: Cell) -> Spot { session.puzzle.hive.members[cell].spot }
