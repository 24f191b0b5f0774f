// One cell of the comb, drawn about its own middle.
import ./comb { Cell }
import ./digits { Digits }
import ./game { Verdict }
import ./hive { Member, Question }
import ./layout { hexagon }
import ./tally { Standing }
import ./words

// The class that gives each kind of question its color.
pub table tint(question: Question) -> Literal {
  :odd      => "asks-odd"
  :larger   => "asks-larger"
  :equal(_) => "asks-equal"
}

// What a trial has written in a cell: the number that it supposes, or any other mark.
pub type Pencil = supposition | trial

// `standing` is none unless the cell is on the speaker's line, and `pencil` is none for a real
// mark.
pub view WaxCell(
  cell: Cell,
  member: Member,
  digits: Digits,
  verdict: Verdict,
  is_starter: Bool,
  standing: Standing?,
  pencil: Pencil? = none,
  ...g,
) {
  <g
    class="cell {tint(member.question)}"
    class.starter={is_starter}
    class.narrowed={digits.size() <= member.line.size}
    data-verdict={verdict.name}
    data-standing={standing?.name}
    data-pencil={pencil?.name}
    transform={layout.place(member.spot)}
    ...
  >
    <polygon class="wax" points={hexagon}/>
    <polygon class="honey" points={hexagon}/>
    <polygon class="rim" points={hexagon}/>
    <path
      class="pointer"
      d="M38 -22L42 -24V-9L49.6 0 42 9V24L38 22Z"
      transform="rotate({member.direction.degrees})"
    />
    <text class="question" y="-19">{words.keyword(member.question)}</text>
    if pencil is some(kind) { <Slip digits={digits} kind={kind}/> }
    if digits.single() is some(number) {
      if is_starter { <circle class="seal" cy="3" r="16.5"/> }
      <text class="number" y="13.5" key={number}>{number}</text>
    } else {
      brief = words.brief(digits)
      <text class="limits" class.long={brief.char_count() > 6} y="9">{brief}</text>
    }
    <text class="name" y="33">{words.name(cell)}</text>
    if verdict == :broken { <Cross/> }
    if standing == :definite { <Badge text="+1"/> }
    if standing == :possible { <Badge text="?"/> }
  </g>
}

// A trial's mark is written on a slip, which lies over the real one.
view Slip(digits: Digits, kind: Pencil) {
  width = if kind == :supposition { 50 } else { min(24 + 9 * words.brief(digits).char_count(), 70) }

  <rect class="slip" x={F64(width) / -2.0} y="-12" width={width} height="31" rx="5"/>
  if kind == :supposition { <text class="if" x="-13" y="10">"if"</text> }
}

// A false report is crossed at the cell's corner, since a stroke through a 0 makes it another sign.
view Cross() {
  <g class="cross" transform="translate(42 -28)">
    <circle r="9.5"/>
    <path d="M-3.5 -3.5l7 7m0 -7l-7 7"/>
  </g>
}

view Badge(text: Str) {
  <g class="count-badge">
    <circle cy="-46" r="10"/>
    <text y="-42">{text}</text>
  </g>
}
