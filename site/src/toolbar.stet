import icons { Icon }
import ./moves
import ./session

pub view Toolbar() {
  <div class="toolbar">
    <Tool
      label="Undo"
      icon={icons.undo_2}
      disabled={not moves.history.can_undo()}
      on.click={moves.undo()}
    />
    <Tool
      label="Redo"
      icon={icons.redo_2}
      disabled={not moves.history.can_redo()}
      on.click={moves.redo()}
    />
    <Tool label="Erase" icon={icons.eraser} on.click={moves.write(:erase)}/>
    <Tool label="Start over" icon={icons.rotate_ccw} on.click={moves.start_over()}/>
    <button class="check-button" disabled={session.is_finished} on.click={moves.check()}>
      <Icon class="beside-word" name={icons.check}/>"Check"
    </button>
    <button
      class="hint-button"
      disabled={session.is_finished}
      aria-pressed={session.explanation is not none}
      on.click={toggle_hint()}
    >
      <Icon class="beside-word" name={icons.lightbulb}/>"Hint"
    </button>
  </div>
}

fn toggle_hint() {
  if session.explanation is none { session.show_hint() } else { session.close_hint() }
}

view Tool(label: Str, icon: icons.Drawing, ...button) {
  <button class="ghost icon" aria-label={label} data-tip={label} ...><Icon name={icon}/></button>
}

// How many of the reports are true so far.
pub view Meter() {
  total = session.verdicts.size
  true_reports = session.verdicts.count(verdict => verdict == :holds)

  <div class="meter">
    <p><b>"{true_reports} of {total}"</b> " reports are true"</p>
    <div class="jar"><div style.width="{true_reports * 100 / total}%"></div></div>
  </div>
}
