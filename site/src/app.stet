import site
import widgets/toasts
import widgets/tooltips
import ./board { Board }
import ./finale { Finale }
import ./hint_card { HintCard }
import ./keyboard
import ./masthead { Masthead }
import ./session
import ./speaker { Speaker }
import ./toolbar { Meter, Toolbar }

const config = site.Config { base: "./" }

view Page() {
  <div class="page dark" on.keydown={keyboard.press(event)}>
    <title>"{session.id.title()} · The Hive Counts Itself"</title>
    <Masthead/>
    <main class="play">
      <Board key={session.id.title()}/>
      <div class="panel">
        <Meter/>
        <Toolbar/>
        if session.explanation is some(explanation) {
          <HintCard explanation={explanation}/>
        } else if session.is_finished {
          <Finale/>
        } else {
          <Speaker/>
        }
      </div>
    </main>
    <toasts.ToastList/>
    <tooltips.Tooltips/>
  </div>
}
