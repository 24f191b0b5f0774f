// Why a move is refused, and how the page says so.
import ./comb { Cell }
import ./hive { Digit }
import ./words { name }

pub type Refusal =
  | is_finished
  | is_starter(Cell)
  | is_too_large(cell: Cell, digit: Digit, line_size: Int)
  | has_trial
  | has_no_trial
  | is_supposed(Cell)
  | is_filled(Cell)
  | is_ruled_out(Cell, Digit)
  | nobody_is_red
  | not_shown_to_fail
  | would_peek
  | missed_trial

pub fn Refusal.sentence(self) -> Text {
  match self {
    :is_finished => "This hive is finished. Start over to play it again."
    :is_starter(cell) => "{name(cell)} has a starting number, which can’t be changed."
    :is_too_large(cell, digit, line_size) =>
      "{name(cell)} sees only {line_size.with_noun("cell", "cells")}, so she can’t be {digit}."
    :has_trial => "A hive has one trial at a time. End this one first."
    :has_no_trial => "There’s no trial to end."
    :is_supposed(cell) => "This trial supposes {name(cell)}’s number, so it can’t change that."
    :is_filled(cell) => "{name(cell)} is really filled, so a trial can’t change her."
    :is_ruled_out(cell, digit) =>
      "{digit} is really ruled out for {name(cell)}, so a trial can’t bring it back."
    :nobody_is_red => "Nobody is red, so there’s nothing to rule out yet."
    :not_shown_to_fail =>
      "The supposition hasn’t been shown to fail. Steps from it alone reach no false report."
    :would_peek => "A trial never peeks at the answer, so Check has to wait until this one ends."
    :missed_trial => "Another tab has started or ended a trial here, so that move wasn’t made."
  }
}

// A slip is plain from the board, so a glance will do. Every other refusal explains how trials
// work, which takes longer to take in.
pub fn Refusal.time_shown(self) -> Duration {
  if self is :is_finished | :is_starter(_) | :is_too_large(_, _, _) { 3s } else { 5s }
}
