// The player's moves in the open hive, with Undo and Redo. position.stet has their rules.
import extra/undo
import widgets/dialog
import widgets/toasts
import ./comb { Cell }
import ./hive { Digit }
import ./mark { Edit }
import ./position { Ending, Move, Position }
import ./refusal { Refusal }
import ./saving
import ./session

pub var history = undo.History<Position>.new()

// The position that the history leads to, and that an open hint or check is about.
var known: Position = session.position

pub fn write(change: Edit) { play(:make(:write(session.selected, change))) }

pub fn start_trial(digit: Digit) { play(:make(:suppose(session.selected, digit))) }

pub fn end_trial(ending: Ending) { play(:make(:end(ending))) }

pub fn clear_mistakes() { play(:make(:clear_mistakes)) }

pub fn mark_hint() { play(:mark_hint) }

pub fn undo() { play(:undo) }

pub fn redo() { play(:redo) }

// Undo ends at a reload, so this asks before it erases unfinished work, even another tab's.
pub action start_over() {
  skip if running

  if not start_from_newest() { return }
  if not session.is_finished and not session.position.is_untouched() {
    and_trial = if session.position.trial is none { "" } else { ", and the trial" }
    is_agreed = await dialog.confirm(
      "Start {session.id.title()} over?",
      detail: "This erases all of your marks in it{and_trial}.",
      accept: "Start over",
      is_destructive: true,
    )

    if not is_agreed { return }
  }

  play(:start_over)
}

// Check changes no mark, but like a move it starts from the newest ones, and can be refused.
pub fn check() {
  session.set_supposing(false)
  if not start_from_newest() or session.is_finished { return }
  session.close_hint()
  if session.position.trial is none { session.show_check() } else { refuse(:would_peek) }
}

// What the player has asked for. Another tab's move can close the hint and end the history, so
// those are only looked at after `start_from_newest`.
type Intent = make(Move) | mark_hint | start_over | undo | redo

// This is the only way to save, so every move starts from the newest saved marks.
fn play(intent: Intent) {
  session.set_supposing(false)
  has_moved = start_from_newest() and carry_out(intent)
  if has_moved or saving.has_unsaved() { saving.save() }
}

// Returns whether that changed anything.
fn carry_out(intent: Intent) -> Bool {
  next = position_after(intent) else return false
  session.close_hint()
  if next == session.position { return false }
  session.close_check()
  if intent is not :undo | :redo { @history.record(session.position) }

  @known = next
  saving.keep(session.id, next)
  true
}

// Returns none if the move can't be made. Undo and Redo move through the history here.
fn position_after(intent: Intent) -> Position? {
  match intent {
    :make(move) => attempt(move)
    :mark_hint => attempt(:mark(try session.hint))
    :start_over => Position(session.puzzle, [], none)
    :undo | :redo => {
      var next = copy session.position
      has_moved = if intent == :undo { @history.undo(edit next) } else { @history.redo(edit next) }
      if has_moved { next } else { none }
    }
  }
}

// If the move is refused, this says why.
fn attempt(move: Move) -> Position? {
  session.position.after(move) catch why {
    refuse(why)
    none
  }
}

// Each refusal takes the last one's place, since that toast goes when its action is stopped.
action refuse(why: Refusal) {
  restart if running

  _ = await toasts.show_with_button(why.sentence(), "Dismiss", duration: why.time_shown())
}

// A tab that was frozen hasn't heard what the others saved. If one has started or ended a trial,
// a move could land on marks that it wasn't meant for, so this says so and returns false.
fn start_from_newest() -> Bool {
  seen = trial_stamp()
  saving.read_newest()

  // `watch_position` would only do this once the move had been made.
  forget_stale_moves()
  if trial_stamp() == seen { return true }

  refuse(:missed_trial)
  false
}

// Each start or end of a trial is a turn. A trial can also go without one: by damage, by a tab from
// an earlier release, or with unsaved moves.
fn trial_stamp() -> (u32, Cell?, Digit?) {
  open = session.position.trial
  (saving.saved_trial_turns(session.id), open?.cell, open?.digit)
}

task watch_position {
  restart on session.position

  forget_stale_moves()
}

// The position changes without a move when another hive is opened, or another tab plays this one.
// Undo would then put back marks that don't belong, so its history ends.
fn forget_stale_moves() {
  if session.position == @known { return }
  @history.clear()
  @known = session.position
  session.close_hint()
  session.close_check()
}
