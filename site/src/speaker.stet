// The selected member: what she says, how her count stands, and the keys that fill her cell.
import ./check_bar { CheckBar }
import ./contributors { Contributors }
import ./explain { none_fits }
import ./game { Verdict }
import ./mark { Mark }
import ./digits { Digits }
import ./moves
import ./session
import ./tally { Tally }
import ./wax_cell { tint }
import ./words

pub view Speaker() {
  (hive, cell) = (session.puzzle.hive, session.selected)
  member = hive.members[cell]
  tally = session.scene.tally
  is_trying = session.position.trial is not none

  <section
    class="sheet speaker {tint(member.question)}"
    class.in-trial={is_trying}
    aria-label="Selected member"
  >
    <div class="top">
      <p class="speech">
        "“I’m {words.name(cell)}. I count the "
        <strong>{words.subject(member.question, "mine")}</strong>
        " to my {member.direction.label}.”"
      </p>
      if session.wrong_cells is some(count) { <CheckBar count={count}/> }
    </div>
    if session.game.is_starter(cell) {
      <p class="given">"Her starting number is " <b>{session.puzzle.answer[cell]}</b></p>
    } else {
      <Keypad
        mark={session.position.shown()[cell]}
        widest={session.game.widest(cell)}
        can_suppose={not is_trying}
      />
    }
    <Contributors tally={tally} limits={session.limits}/>
    <p class="so-far" data-verdict={session.verdicts[cell].name} role="status">
      if session.is_supposing {
        <b>"Press the digit to suppose for {words.name(cell)}, or Escape."</b>
      } else {
        {so_far(tally, session.limits[cell], session.verdicts[cell])}
      }
    </p>
    <p class="watchers">
      "Watched by "
      for watcher in hive.watchers(cell) {
        <button class="link" on.click={session.select(watcher)}>{words.name(watcher)}</button>
      }
    </p>
  </section>
}

fn so_far(tally: Tally, own: Digits, verdict: Verdict) -> Text {
  count = words.spoken(tally.range())
  match verdict {
    :undecided => "As things stand, her count is {count}."
    :holds => "Her count is {count}, so her report is true."
    :broken if not own.shared_with(tally.range()).is_empty() => none_fits
    :broken => "Her count is {count}, so her report is false."
  }
}

view Keypad(mark: Mark, widest: Digits, can_suppose: Bool) {
  <div class="keypad">
    <span>"She is"</span>
    <div class="keys">
      for digit in widest.list() {
        <button
          class="plain key"
          aria-label="Enter {digit}"
          aria-pressed={mark.digits().single() == digit}
          class.out={not mark.notes.has(digit)}
          on.click={moves.write(:enter(digit))}
        >
          {digit}
        </button>
      }
    </div>
    <span>"She isn’t"</span>
    <div class="keys">
      for digit in widest.list() {
        <button
          class="plain strike"
          aria-label="Rule out {digit}"
          aria-pressed={not mark.notes.has(digit)}
          disabled={mark.notes.single() == digit}
          on.click={moves.write(:rule_out_or_in(digit))}
        >
          {digit}
        </button>
      }
    </div>
    if can_suppose {
      <span>"Suppose"</span>
      <div class="keys" class.awaited={session.is_supposing}>
        for digit in widest.list() {
          <button
            class="plain suppose"
            aria-label="Suppose {digit}"
            disabled={mark.is_filled() or not mark.notes.has(digit)}
            on.click={moves.start_trial(digit)}
          >
            {digit}
          </button>
        }
      </div>
    }
  </div>
}
