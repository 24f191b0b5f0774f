// What the page says when marks are lost, or can't be saved. None of these goes away with time.
import widgets/toasts
import ./damage { Loss }
import ./levels { HiveId }

pub fn warn_of_lost_moves(hive: HiveId) {
  title = hive.title()
  warn("Another tab has changed {title}, so your unsaved moves in {title} were lost.")
}

// The damaged save that the player was last warned of.
var warned_of: Text? = none

// The same damage is found again until the save is replaced, but she's only told once.
pub fn warn_of_damage(save: Str, loss: Loss) {
  sentence = sentence_for(loss) else return
  if @warned_of == save { return }
  warn(sentence)
  @warned_of = save
}

table sentence_for(loss: Loss) -> Str? {
  :only_bookkeeping => none
  :an_unknown_part  => "Some of your saved marks couldn’t be read, but the rest are kept."
  :a_trial          => "Some of your saved marks couldn’t be read, so a trial is lost. Your real marks are kept."
  :some_marks       => "Some of your saved marks couldn’t be read, so their hives start afresh."
  :all_marks        => "Your saved marks couldn’t be read, so every hive starts afresh."
}

fn warn(sentence: Str) { toasts.show(sentence, kind: :warning, duration: 0s) }

// A toast with a button goes when its action stops, so there's never more than one of these.
pub action warn_of_unsaved() {
  skip if running

  _ = await toasts.show_with_button(
    "Your changes couldn't be saved on this device.",
    "Dismiss",
    kind: :warning,
    duration: 0s,
  )
}

pub fn stop_warning_of_unsaved() { warn_of_unsaved.stop() }
