// Playing by the keys.
import widgets/shortcuts { Command }
import ./comb { Direction }
import ./hive { Digit }
import ./mark { Edit }
import ./moves
import ./session

pub type Action =
  | left
  | right
  | up
  | down
  | erase
  | hint
  | check
  | close
  | suppose
  | drop
  | keep
  | rule_it_out
  | undo
  | redo

pub const commands: List<Command<Action>> = [
  Command { id: :left, label: "Previous cell", keys: "left" },
  Command { id: :right, label: "Next cell", keys: "right" },
  Command { id: :up, label: "Row above", keys: "up" },
  Command { id: :down, label: "Row below", keys: "down" },
  Command { id: :erase, label: "Erase", keys: "backspace" },
  Command { id: :hint, label: "Show a hint, or mark it", keys: "h" },
  Command { id: :check, label: "Check, or clear mistakes", keys: "c" },
  Command { id: :close, label: "Close the hint or the check", keys: "escape" },
  Command { id: :suppose, label: "Suppose the next digit", keys: "s" },
  Command { id: :drop, label: "Drop the trial", keys: "d" },
  Command { id: :keep, label: "Keep the trial", keys: "k" },
  Command { id: :rule_it_out, label: "Rule it out", keys: "r" },
  Command { id: :undo, label: "Undo", keys: "mod+z" },
  Command { id: :redo, label: "Redo", keys: "mod+shift+z" },
]

var listener = shortcuts.Listener()

pub fn press(key: KeyEvent) {
  if edit_for(key) is some(change) {
    key.prevent_default()

    // A held key would rule its digit out and in again many times a second.
    if key.repeat { return }
    match change {
      :enter(digit) | :rule_out_or_in(digit) if session.is_supposing => moves.start_trial(digit)
      else => moves.write(change)
    }
  } else if @listener.press(key, commands) is some(action) {
    if not key.repeat or goes_on_while_held(action) { run(action) }
  }
}

// A held H would play the whole hive, and a held Backspace would erase the notes under an entry.
fn goes_on_while_held(action: Action) -> Bool {
  action is :left | :right | :up | :down | :undo | :redo
}

// A digit's key enters it, and rules it out with Shift. That goes by the key's place, since what
// Shift and a digit type differs from one keyboard to the next.
fn edit_for(key: KeyEvent) -> Edit? {
  if key.ctrl or key.meta or key.alt { return none }
  if key.key == "Delete" { return :erase }

  typed = key.code.strip_prefix("Digit") else key.key
  digit = try Digit.of(try typed.to_int())
  if key.shift { :rule_out_or_in(digit) } else { :enter(digit) }
}

fn run(action: Action) {
  size = session.puzzle.hive.size()
  session.set_supposing(action == :suppose)
  match action {
    :left => go_to((session.selected + size - 1) % size)
    :right => go_to((session.selected + 1) % size)
    :up => change_row([:north_west, :north_east])
    :down => change_row([:south_west, :south_east])
    :erase => moves.write(:erase)
    :hint => if session.explanation is none { show_hint() } else { moves.mark_hint() }
    :check => match session.wrong_cells {
      none | some(0) => moves.check()
      else => moves.clear_mistakes()
    }
    :close => {
      session.close_hint()
      session.close_check()
    }
    :suppose => session.close_hint()
    :drop => moves.end_trial(:drop)
    :keep => moves.end_trial(:keep)
    :rule_it_out => moves.end_trial(:rule_it_out)
    :undo => moves.undo()
    :redo => moves.redo()
  }
}

// No cell is straight above another, so the rows take turns leaning west and east.
fn change_row(ways: [Direction]) {
  spots = session.puzzle.hive.members.map(member => member.spot)
  here = spots[session.selected]
  preferred = if here.r % 2 == 0 { ways.list() } else { ways.reversed() }
  if preferred.filter_map(way => spots.find(here.step(way, 1))).first() is some(cell) {
    go_to(cell)
  }
}

fn go_to(cell: comb.Cell) {
  session.select(cell)
  focus_selected()
}

fn show_hint() {
  session.show_hint()
  focus_selected()
}

// The digits go to the selected cell, so the focus mustn't be left on another.
fn focus_selected() { Window.focus("cell-{session.selected}") }
