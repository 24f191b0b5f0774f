// The two lists behind a count: who adds to it for certain, and who might.
import ./comb { Cell }
import ./digits { Digits }
import ./tally { Tally }
import ./words

pub view Contributors(tally: Tally, limits: [Digits]) {
  <dl class="contributors">
    <dt>"Definite"</dt>
    <dd class="definite"><Chips cells={tally.definite} limits={limits}/></dd>
    <dt>"Possible"</dt>
    <dd class="possible"><Chips cells={tally.possible} limits={limits}/></dd>
  </dl>
}

view Chips(cells: [Cell], limits: [Digits]) {
  if cells.is_empty() { <span class="nobody">"nobody"</span> }
  for cell in cells {
    <span class="member">"{words.name(cell)} " <b>{words.brief(limits[cell])}</b></span>
  }
}
