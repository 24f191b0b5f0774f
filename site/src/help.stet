// How to play.
import widgets/dialog
import widgets/shortcuts
import ./comb { Spot }
import ./dialog_top { DialogTop }
import ./digits { Digits }
import ./hive { Digit, Member, Question }
import ./keyboard
import ./layout
import ./wax_cell { WaxCell, tint }

// The numbers that the speaker looks at in each example.
const sample_line: List<Digit> = [3, 2, 1, 3]

pub view Help(on.close) {
  <dialog.Dialog class="help" aria-label="How to play" on.close={on.close()}>
    <DialogTop title="How to play" on.close={on.close()}/>
    <p>
      "Each member looks the way her arrow points, as far as the edge of the comb, and counts one "
      "kind of number. That count is her own number, which others are counting in turn. She never "
      "counts herself."
    </p>
    <Example question={:odd} number={3} caption="Three of these are odd."/>
    <Example question={:equal(2)} number={1} caption="One of them is a two."/>
    <Example question={:larger} number={2} caption="Two are larger than her own 2."/>
    <p>
      "Fill every cell so that all the reports are true together. A cell fills with honey once its "
      "report is true. There’s just one answer, and you never have to guess."
    </p>
    <h3>"Work with the limits"</h3>
    <p>
      "An open cell shows the numbers it could still be, such as 0–3. Her count is at least her "
      <b>"definite"</b>" contributors, and at most those plus her "<b>"possible"</b>" ones. Rule "
      "out what doesn’t fit, and see what that tells those who look at her."
    </p>
    <p>
      "In a queen’s hive that isn’t enough. Suppose that a cell is at one of its limits, and follow "
      "the reports around until one of them can’t be true."
    </p>
    <h3>"See if you’re on track"</h3>
    <p>
      <b>"Check"</b>", or C, says how many cells are wrong, but not which. A cell is wrong if it "
      "leaves out its right number, whether or not it’s red. "
      <b>"Clear mistakes"</b>
      ", or a second "
      "C, puts those cells back as they opened. In a trial, Check has to wait."
    </p>
    <h3>"Try it in a trial"</h3>
    <p>
      "Choose an open cell, and press a digit beside "<b>"Suppose"</b>". That starts a trial, at "
      "any level. What you mark in it is drawn in a dashed box, and can only narrow your real marks, "
      "which stay as they are. Hints reason from the trial’s board. There are three ways to end it."
    </p>
    <ul>
      <li><b>"Drop"</b>" forgets the trial."</li>
      <li><b>"Keep"</b>" makes its marks real."</li>
      <li>
        <b>"Rule it out"</b>" drops it, and really rules out the digit that you supposed. It’s "
        "offered while someone is red, and only works if a false report follows from the supposition "
        "and your real marks, with no guessing."
      </li>
    </ul>
    <details>
      <summary>"Keys"</summary>
      <p>"A digit enters that number, and with Shift it rules it out. After S, it’s supposed."</p>
      <shortcuts.Sheet commands={keyboard.commands}/>
    </details>
  </dialog.Dialog>
}

view Example(question: Question, number: Digit, caption: Str) {
  <figure class={tint(question)}>
    <svg viewBox="-50 -58 500 112" aria-hidden="true">
      <WaxCell
        cell={0}
        member={Member { spot: Spot { q: 0, r: 0 }, direction: :east, question, line: [] }}
        digits={Digits.only(number)}
        verdict={:holds}
        is_starter={false}
        standing={none}
      />
      for at, other in sample_line key at {
        <g
          class="other"
          class.counted={question.counts(number, other)}
          transform={layout.place(Spot { q: at + 1, r: 0 })}
        >
          <polygon points={layout.hexagon}/>
          <text y="12">{other}</text>
        </g>
      }
    </svg>
    <figcaption>{caption}</figcaption>
  </figure>
}
