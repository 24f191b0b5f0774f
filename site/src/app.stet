import widgets/toasts
import widgets/tooltips
import ./board { Board }
import ./hint_card { HintCard }
import ./session
import ./speaker { Speaker }
import ./toolbar { Meter, Toolbar }

view Page() {
  <div class="page dark">
    <header class="masthead"><h1>"The Hive Counts Itself"</h1></header>
    <main class="play">
      <Board/>
      <div class="panel">
        <Meter/>
        <Toolbar/>
        if session.explanation is some(explanation) {
          <HintCard explanation={explanation}/>
        } else {
          <Speaker/>
        }
      </div>
    </main>
    <toasts.ToastList/>
    <tooltips.Tooltips/>
  </div>
}
