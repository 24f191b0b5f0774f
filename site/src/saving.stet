// The save in the browser's storage, which all tabs share. Other files see just `progress`, which
// is that save with this tab's unsaved moves on top.
import json
import storage
import ./damage { Loss, loss_in, salvage }
import ./ledger { Ledger }
import ./levels { HiveId }
import ./position { Position }
import ./progress { Progress, hive_named }
import ./puzzle { Puzzle }
import ./warnings

const save_key = "hive-counts-itself"
const copy_key = "{save_key}.unread"

// The slot only reads. If it failed to save, it would stop reading what other tabs have saved.
live slot =
  storage.slot(save_key, Progress {}, from_text: salvage, on.outside_change: take_in_save())

var ledger = Ledger(@slot.value)
pub live progress = @ledger.progress

// Marks that don't fit their hive are damage too, but that only shows once it's open.
var open_hive: (HiveId, Puzzle)? = none

pub fn note_open_hive(id: HiveId, puzzle: Puzzle) {
  @open_hive = (id, puzzle)
  heed_damage()
}

// A tab that was frozen hasn't heard what the others saved. If the slot finds a newer save, it runs
// `take_in_save` there and then, so `progress` is up to date when this returns.
pub fn read_newest() { @slot.read_again() }

fn take_in_save() {
  lost = @ledger.catch_up(@slot.value)
  for hive in lost.filter_map(name => hive_named(name)) { warnings.warn_of_lost_moves(hive) }
  heed_damage()
}

// This leaves out the tab's unsaved turns, so that they can't hide another's.
pub fn saved_trial_turns(id: HiveId) -> u32 { @ledger.saved.trial_turns(id) }

pub fn has_unsaved() -> Bool { @ledger.has_unsaved() }

// The position is in `progress` at once, and in storage after `save`.
pub fn keep(id: HiveId, position: Position) {
  @ledger.keep(id, position.game.marks_to_save(), position.trial, position.game.is_finished())
}

pub fn save() {
  // Either the browser has taken the save, or the player is warned.
  claim warnings.warn_of_unsaved called or Storage.set(key: save_key) returned true

  if not replace_save() { return warnings.warn_of_unsaved() }

  warnings.stop_warning_of_unsaved()
  @ledger = Ledger(@progress)

  // The slot didn't write this save, so it has yet to read it.
  read_newest()
}

fn replace_save() -> Bool {
  // A save whose marks couldn't all be read is only replaced once it's been copied.
  claim before Storage.set(_, key, _) {
    key != save_key or every loss_in(text, _, _) returned loss {
      loss is none | some(:only_bookkeeping)
        or Storage.set(key: copy_key, value: text) returned true
    }
  }

  // There may have been no room for the copy when the damage was first found.
  if find_damage() is some(found) {
    is_copied = keep_copy(found.text)
    warnings.warn_of_damage(found.text, found.loss)
    if not is_copied and found.loss != :only_bookkeeping { return false }
  }

  Storage.set(:local, save_key, json.encode(@progress))
}

// A damaged save, and what it has cost.
type Damage { text: Text, loss: Loss }

fn find_damage() -> Damage? {
  (id, puzzle) = @open_hive else panic("a hive is opened as the page starts")
  text = try Storage.get(:local, save_key)
  loss = try loss_in(text, id, puzzle)
  Damage { text, loss }
}

// Returns false if there's no room.
fn keep_copy(text: Str) -> Bool { Storage.set(:local, copy_key, text) }

fn heed_damage() {
  found = find_damage() else return
  _ = keep_copy(found.text)
  warnings.warn_of_damage(found.text, found.loss)
}
