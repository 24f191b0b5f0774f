import site
import widgets/dialog
import widgets/toasts
import widgets/tooltips
import ./board { Board }
import ./finale { Finale }
import ./hint_card { HintCard }
import ./keyboard
import ./masthead { Masthead }
import ./moves
import ./saving
import ./session
import ./speaker { Speaker }
import ./toolbar { Meter, Toolbar }
import ./trial_bar { TrialBar }

const config = site.Config { base: "./" }

// No move goes around `play`, which starts it from the newest saved marks.
claim never uses Storage.set except [moves.play, saving.keep_copy]

view Page() {
  <div class="page dark" on.keydown={keyboard.press(event)}>
    <title>"{session.id.title()} · The Hive Counts Itself"</title>
    <Masthead/>
    <main class="play">
      <p class="lede" class.for-newcomer={session.id.level == :hatchling}>
        "A hive mind is trying to introduce itself, but each member can only describe the others. "
        <b>"Give each one the number she counts."</b>
      </p>
      <Board key={session.id.title()}/>
      <div class="panel">
        <Meter/>
        <Toolbar/>
        if session.position.trial is some(open) { <TrialBar open={open}/> }
        if session.explanation is some(explanation) {
          <HintCard explanation={explanation}/>
        } else if session.is_finished {
          <Finale/>
        } else {
          <Speaker/>
        }
      </div>
    </main>
    <dialog.ConfirmDialog/>
    <toasts.ToastList/>
    <tooltips.Tooltips/>
  </div>
}
