// A hint in words. It takes the place of the selected member's card while it's open.
import ./contributors { Contributors }
import ./explain { Explanation, Scene }
import ./session
import ./wax_cell { tint }
import ./words

pub view HintCard(explanation: Explanation) {
  <section class="sheet hint" aria-label="Hint" aria-live="polite">
    <h2>{explanation.title}</h2>
    if explanation.premise is some(premise) {
      <div class="premise">
        <p>{premise}</p>
        <Links scenes={explanation.scenes}/>
      </div>
    }
    <Report scene={session.scene}/>
    <p class="conclusion">{explanation.conclusion}</p>
    <div class="row">
      <button class="primary" on.click={session.accept_hint()}>"Mark it"</button>
      <button
        on.click={
          session.accept_hint()
          session.show_hint()
        }
      >
        "Mark it and hint again"
      </button>
    </div>
  </section>
}

view Links(scenes: [Scene]) {
  <div class="links" role="group" aria-label="Steps of the circle">
    for at, scene in scenes key at {
      <button class="small" aria-pressed={at == session.link} on.click={session.show_link(at)}>
        "{at + 1}. {words.name(scene.speaker)}"
      </button>
    }
  </div>
}

view Report(scene: Scene) {
  member = session.puzzle.hive.members[scene.speaker]

  <div class="report {tint(member.question)}">
    <p class="asks">"{words.name(scene.speaker)} {words.describe(member)}."</p>
    <Contributors tally={scene.tally} limits={scene.limits}/>
    <p class="reason">{scene.reason}</p>
  </div>
}
