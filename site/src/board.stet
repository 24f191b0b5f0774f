// The comb, with the line of whoever is speaking marked on it.
import ./comb { Cell }
import ./finale { Swarm }
import ./game { Verdict }
import ./hint_marks { HintMarks }
import ./hive { Member }
import ./layout { hexagon }
import ./session
import ./wax_cell { Pencil, WaxCell, tint }
import ./words

pub view Board() {
  hive = session.puzzle.hive
  scene = session.scene
  speaker = hive.members[scene.speaker]
  watched: List<Cell> = if session.is_finished { [] } else { speaker.line }

  <svg
    class="board rings-{session.id.level.radius} {tint(speaker.question)}"
    class.hinting={session.explanation?.scenes.is_empty() == false}
    class.finished={session.is_finished}
    viewBox={layout.view_box(session.id.level.radius)}
    role="group"
    aria-label="The hive"
  >
    for cell, member in hive.members key cell {
      <polygon class="wall" points={hexagon} transform={layout.place(member.spot)}/>
    }
    if not session.is_finished { <Beam member={speaker}/> }
    for cell, member in hive.members key cell {
      <WaxCell
        cell={cell}
        member={member}
        digits={scene.limits[cell]}
        verdict={session.verdicts[cell]}
        is_starter={session.game.is_starter(cell)}
        pencil={pencil(cell)}
        standing={if watched.has(cell) { scene.tally.standing_of(cell) } else { none }}
        class.speaking={cell == scene.speaker}
        class.supposed={scene.limits[cell] != session.limits[cell]}
        id="cell-{cell}"
        role="button"
        tabindex={if cell == session.selected { 0 } else { -1 }}
        aria-pressed={cell == session.selected}
        aria-label={label(cell, member)}
        on.click={session.select(cell)}
        on.focus={if cell != session.selected { session.select(cell) }}
        on.keydown.enter={session.select(cell)}
      />
    }
    if session.explanation is some(explanation) { <HintMarks explanation={explanation}/> }
    if session.is_finished { <Swarm/> }
  </svg>
}

fn pencil(cell: Cell) -> Pencil? {
  if session.position.trial?.cell == cell { return :supposition }
  if session.limits[cell] == session.game.marks[cell].digits() { none } else { :trial }
}

table aside(written: Pencil?) -> Str {
  none               => ""
  some(:supposition) => " by supposition"
  some(:trial)       => " in the trial"
}

fn label(cell: Cell, member: Member) -> Text {
  number = words.spoken(session.limits[cell]) + aside(pencil(cell))
  "{words.name(cell)} is {number}, and {words.describe(member)}{remark(session.verdicts[cell])}"
}

table remark(verdict: Verdict) -> Str {
  :undecided => ""
  :holds     => ". Her report is true"
  :broken    => ". Her report is false"
}

// It runs under the cells, and shows between them and beyond the last.
view Beam(member: Member) {
  end = layout.reach(member.line.size)

  <g class="beam" transform="{layout.place(member.spot)} rotate({member.direction.degrees})">
    <rect y="-18" width={end - 6.0} height="36"/>
    <path d="M{end - 6.0} -18l19 18 -19 18z"/>
  </g>
}
