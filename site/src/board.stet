// The comb, with the line of whoever is speaking marked on it.
import ./comb { Cell }
import ./game { Verdict }
import ./hive { Member }
import ./layout { hexagon }
import ./session
import ./tally { Tally }
import ./wax_cell { WaxCell, tint }
import ./words

pub view Board() {
  hive = session.puzzle.hive
  speaker = hive.members[session.selected]
  tally = Tally(hive, session.limits, session.selected, session.limits[session.selected])

  <svg
    class="board rings-{session.id.level.radius} {tint(speaker.question)}"
    viewBox={layout.view_box(session.id.level.radius)}
    role="group"
    aria-label="The hive"
  >
    for cell, member in hive.members key cell {
      <polygon class="wall" points={hexagon} transform={layout.place(member.spot)}/>
    }
    <Beam member={speaker}/>
    for cell, member in hive.members key cell {
      <WaxCell
        cell={cell}
        member={member}
        digits={session.limits[cell]}
        verdict={session.verdicts[cell]}
        is_starter={session.game.is_starter(cell)}
        standing={if speaker.line.has(cell) { tally.standing_of(cell) } else { none }}
        id="cell-{cell}"
        role="button"
        tabindex={if cell == session.selected { 0 } else { -1 }}
        aria-pressed={cell == session.selected}
        aria-label={label(cell, member)}
        on.click={session.select(cell)}
        on.keydown.enter={session.select(cell)}
      />
    }
  </svg>
}

fn label(cell: Cell, member: Member) -> Text {
  number = words.spoken(session.limits[cell])
  "{words.name(cell)} is {number}, and {words.describe(member)}{remark(session.verdicts[cell])}"
}

table remark(verdict: Verdict) -> Str {
  :undecided => ""
  :holds     => ". Her report is true"
  :broken    => ". Her report is false"
}

// It runs under the cells, and shows between them and beyond the last.
view Beam(member: Member) {
  end = layout.reach(member.line.size)

  <path
    class="beam"
    d="M0 -20H{end - 4.0}L{end + 14.0} 0 {end - 4.0} 20H0Z"
    transform="{layout.place(member.spot)} rotate({member.direction.degrees})"
  />
}
