// A hint in words. It takes the place of the selected member's card while it's open.
import ./contributors { Contributors }
import ./explain { Explanation, Scene }
import ./moves
import ./session
import ./wax_cell { tint }
import ./words

pub view HintCard(explanation: Explanation) {
  <section class="sheet hint" aria-label="Hint" aria-live="polite">
    // The key has the next hint start from the top, however far this one was scrolled.
    <div class="reasoning" key={explanation.conclusion}>
      <h2>{explanation.title}</h2>
      if explanation.premise is some(premise) {
        <p class="premise">{premise}</p>
        <div class="pager" role="group" aria-label="Reports">
          for at, scene in explanation.scenes key at {
            <button
              class="plain"
              aria-pressed={at == session.link}
              on.click={session.show_link(at)}
            >
              "{at + 1}. {words.name(scene.speaker)}"
            </button>
          }
        </div>
        for at, scene in explanation.scenes key at {
          <Report scene={scene} is_shown={at == session.link}>
            <button
              class="plain"
              aria-pressed={at == session.link}
              on.click={session.show_link(at)}
            >
              "{at + 1}. {heading(scene)}"
            </button>
          </Report>
        }
      } else if not explanation.scenes.is_empty() {
        <Report scene={session.scene} is_shown={true}>{heading(session.scene)}</Report>
      }
    </div>
    <footer>
      <p class="conclusion">{explanation.conclusion}</p>
      if session.can_mark_hint {
        <div class="row">
          <button class="primary" on.click={moves.mark_hint()}>"Mark it"</button>
          <button
            on.click={
              moves.mark_hint()
              session.show_hint()
            }
          >
            "Mark it and hint again"
          </button>
        </div>
      }
    </footer>
  </section>
}

fn heading(scene: Scene) -> Text {
  "{words.name(scene.speaker)} {words.describe(session.puzzle.hive.members[scene.speaker])}."
}

// The board can show only one of a circle's reports at a time.
view Report(scene: Scene, is_shown: Bool, children: view()) {
  question = session.puzzle.hive.members[scene.speaker].question

  <div class="report {tint(question)}" class.shown={is_shown}>
    <p class="asks">children()</p>
    <Contributors tally={scene.tally} limits={scene.limits}/>
    <p class="reason">{scene.reason}</p>
  </div>
}
