// What a trial supposes, and the ways to end it.
import ./moves
import ./session
import ./trial { Trial }
import ./words

pub view TrialBar(open: Trial) {
  <section class="trial-bar" aria-label="Trial">
    <p role="status">"Supposing that " <b>"{words.name(open.cell)} is {open.digit}"</b></p>

    // It comes first, so that the others stay put when it appears.
    if session.verdicts.has(:broken) {
      <button class="rule-out" on.click={moves.end_trial(:rule_it_out)}>"Rule it out"</button>
    }
    <button on.click={moves.end_trial(:drop)}>"Drop"</button>
    <button on.click={moves.end_trial(:keep)}>"Keep"</button>
  </section>
}
