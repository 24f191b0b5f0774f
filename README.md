# The Hive Counts Itself

A number puzzle in a honeycomb. A hive mind is trying to introduce itself, but each member can only
describe the others. She looks along a line and counts the numbers there that are odd, larger than
her own, or equal to a given digit. That count is her number, which others are counting in turn.
Find the numbers that make every report true together.

Choose a cell, and say what she is or what she isn't. A cell fills with honey when its report is
true, and turns red when none of its digits could make it so. **Hint** shows one step of reasoning
from your own marks. The digits, the arrows and H do the same from a keyboard, and **How to play**
has the rest. **Suppose** starts a trial, in which to try a number without spoiling your marks.
**Check** says how many cells are wrong, without giving away a step.

There are four levels of 37 hives each. A hatchling's hive has 7 cells, a worker's 19 and a
forager's 37, and each can be solved by the two kinds of step below. A queen's has 19, and can't:
suppose that a cell is at one of its limits, and follow the reports around a circle until one fails.
Each hive has an address, such as `?level=queen&hive=3`, and your marks stay in your browser. They
only ever show on the hive that you made them in. Queen 12, 16, 18, 19, 20, 21, 25, 30, 32 and 34
replace earlier hives at the same addresses. Each opens untouched, and counts as solved if the
earlier one was.

    stet run --watch    # serves it at http://127.0.0.1:8080
    stet test           # runs the tests, a few of which need Chromium
    stet prove          # proves the claims
    stet release        # writes the site to site/dist, which works in any folder

It's written in Stet, and needs Node 22.15 or later to run and test. Stet's pages are experimental,
and this one has only been tried in Chromium.

## What's settled

- **All 148 hives stay as released.** That includes Queen 9, 33 and 34, whose quirks are in the next
  section.
- **The engine has just the two kinds of step** that are given there.
- **"Counted by them in turn" means that every cell is on someone's line,** and asks no more. Her
  number needn't add to anyone's count.

## The steps that it means

A cell's *limits* are the digits that it could still hold, and a *filling* gives each cell one of
those. A *step* listens to one member's report, and is of one of two kinds.

1. **It narrows the speaker.** She can't be a digit if no filling of her line would make her report
   true with it.
2. **Once her number is known, it narrows her line.** A cell there can't be a digit if no filling
   that has it would make her report true.

The engine has *stalled* when neither kind rules anything out, for any member. For one who counts
larger numbers, it may take the first kind in several parts.

**No step narrows a line while its speaker is still open,** though her report alone sometimes could,
if she counts larger numbers. In Queen 34 after nine hints, Jo is 0–1 and sees Mae 0–1 and Nia 0–2.
If Nia were 1, Jo could be neither 0 nor 1, but the next hint is a circle. With such reasoning
Queen 34 can be finished without a circle, and no other queen's hive can.

A *circle* supposes that an open cell is at its lower or upper limit, and takes steps until a report
can't be true. That rules the digit out. A hint may follow a circle of any length. When a queen's
hive is set, the engine tries one route from each supposition, and takes it if it has at most four
reports. So it can miss a short circle: Queen 9 and 33 each got their starting number while one of
at most four steps was left, and no other hive did.

## Trials

A *trial* lets the player suppose a number without spoiling her real marks. She can start one at any
level, from any digit that an open cell still shows, and a hive has one at a time.

- **Starting** is by the card's Suppose row, or by S and then a digit. D, K and R end it.
- **Marking.** Entering and ruling out go to the trial, which can only narrow her real marks. It
  refuses to change the supposed cell or a really filled one, or to bring back a digit that's really
  ruled out. One Erase returns a cell to its real limits. Honey, red, the meter and the card follow
  the trial's board.
- **Drop** leaves her real marks as they were. **Keep** makes the trial's board real, even if someone
  is red, and only then can it finish the hive.
- **Rule it out** drops the trial, and really rules out the supposed digit. It's offered while a
  member is red, and accepted only if steps from her real marks and the supposition alone reach a
  false report. That needn't be the one that's red.
- **A hint** shows the first false report in reading order, or else one step. With neither, it says
  that the trial has stalled and proves nothing, or that every report is true. It never calls a mark
  a mistake, and never goes around a circle.
- **Undo** takes starting, each mark and each ending as one move.
- **A trial is saved with its hive,** and makes it begun. Start over asks first, and clears it too.
  One that can't be read, or doesn't fit its real marks, costs only itself. It gets the usual
  warning and copy, but the warning ends by saying that the real marks are kept. If those can't be
  read or don't fit, the trial goes with them.
- **Tabs share a trial.** If another has started or ended one in this hive unseen, the next move is
  refused, and the page catches up and says why. That's so even if it has done both. A tab from
  before trials drops every hive's trial when it saves, but no real mark.

Three things must hold. Nothing in a trial changes her real marks or solves a hive, until she
chooses Keep or Rule it out. If her real marks are right, Rule it out never takes away a right
number. And a trial never peeks at the answer.

## Check

A cell is *wrong* if what it shows leaves out its number in the answer, by a wrong entry or by a
right digit that's ruled out. Being red doesn't make it so.

- **Check,** or C, says how many cells are wrong, and not which. It changes no mark, adds nothing to
  Undo, and closes an open hint. It's off on a finished hive.
- **Its message stays** until the marks or the hive change, or she chooses a cell, asks for a hint
  or presses Escape. A move that's refused, or that changes nothing, leaves it there.
- **The message lies over the chosen member's speech,** so it never moves or covers a digit key.
  Starting a trial does move them, to make room for the trial's endings.
- **Clear mistakes** is offered while the message counts any, and C then does it. It puts each wrong
  cell back to its opening limits, with no entry and nothing ruled out, in one move. The Check
  button itself never clears.
- **In a trial, Check gives no count and clears nothing,** and says why. Its ticket doesn't mention
  trials, so their rules stand: a count would peek at the answer, and clearing real marks would
  change them before Keep or Rule it out. It works again once the trial has ended.
- **Both start from the newest saved marks,** even in a tab that was frozen. Like a move, each is
  refused if another tab has started or ended a trial unseen.

Two things must hold. When Check gives a count, or says that there's no mistake, that's exactly so.
And Clear mistakes leaves no wrong cell, and never changes one that was right.

## Refusals

When a move is refused, the page says why for a few seconds. **Only the latest refusal shows,** and
it never takes the place of a warning about saving or damage. Both show at the top left, clear of the
digit keys and a trial's endings.

## When a move can't be saved

**Each move is saved, or the page says that it wasn't,** within the limits below.

- **The warning shows for every move that can't be saved,** even if it was dismissed before. There's
  one at a time, and it goes when a save succeeds.
- **The tab plays on, and still follows the other tabs.** Once there's room, its next move saves all
  that's unsaved, in every hive. One that's refused, or that changes nothing, does so too.
- **If another tab changes a hive that has unsaved moves, its saved marks and trial win,** and the
  page names the hive whose moves were lost. If that hive was finished, it stays solved.

### Limits

- **A browser that's killed can lose about the last minute of moves,** with no warning.
- **Two saves within a few milliseconds can lose one,** since a browser has no lock on this storage.
- **Damage can't be noticed if it leaves a save that the page could have written,** as when one digit
  becomes another, or a whole entry, trial or record is gone.
- **The keys are made for a US or UK layout.** On a Russian one, letters such as H and C do nothing.
  On a French one, a digit takes Shift, so typing it rules it out, and the bare key enters it.

## The rules that it keeps

The rules under the next four headings are proved, with two gaps that they all share.

- **The page around them is only tested.** That's what it draws and says, and that each button or key
  makes the right move, in the right cell and hive, from the newest marks.
- **A proof doesn't rule out a crash or a hang,** unless its rule says so. That composing a hive ends
  is only tested.

### Puzzles

- **No cell counts itself, and its line runs all the way to the edge.** The cells fill a hexagon,
  and a member's count takes in each cell that's ahead of her once, and no other.
- **Every finished entry is the exact count that its question asks for.** Odd means 1, 3 or 5,
  larger means at least one more than her own, and a digit means just that digit. Each puzzle's
  answer is checked by counting as it's set, and so is the rule that every cell is on someone's
  line. A game is finished exactly when its entries are that answer.
- **A puzzle has just one answer,** given its starting numbers, and a player can't change those.
- **The engine takes just the two kinds of step.** It doesn't stall while one is left, and without a
  circle it gets no further than they do. The proof goes by a line's lowest and highest counts, in
  site/src/stall.stet. That this comes to the same as trying every filling is only tested.
- **A starting number is only chosen when the engine has stalled,** and it fills a cell that steps
  can't fill from the earlier ones. Which circles were tried first is only tested.
- **A queen's hive needs a circle, and no other does.** With all of its starting numbers showing,
  steps leave a cell open in a queen's hive, and in no other. That's checked each time a hive is
  composed, and the check is proved to mean this.
- **A report is only judged true or false when no filling of the open cells could change that.**
  It's false just when none of the speaker's digits fits. It's true as soon as her number is known
  and every filling gives that count.

### Hints and Check, outside a trial

- **Each report in a hint lists just its definite and possible contributors,** once each. The
  definite ones count however the cells are filled, and the possible ones could go either way. In a
  circle, each report goes by what the earlier ones have ruled out. Where a hint says "If she were
  2", it goes by her being 2.
- **An unfinished hive always has a hint,** whatever the player has written, and a finished one has
  none. Choosing it never crashes or hangs, and if a circle of any length is needed, one is found.
- **No hint rules out the right number,** and a mark is only called a mistake if it is one.
- **A mistake's hint changes just that cell.** It rules out what the cell showed, and nothing more.
  If the right number had been ruled out, every digit that the cell didn't show comes back.
  Otherwise none does.
- **Mistakes come first, the plainest first of all.** That's a wrong cell that's red with no wrong
  mark on its line, then any that's wrong and red, then any that's wrong. Ties go by reading order.
- **Every other hint rules something out,** and lets nothing back in. It's only given when no mark
  is wrong, and only goes around a circle when no step is left.
- **"Mark it" writes just the hint's new limits,** and changes no other cell.
- **Check's count is exactly the number of wrong cells.** It's 0 just when the board can still be
  filled so that every report is true.
- **Clear mistakes leaves no wrong cell.** One that was right keeps its whole mark, even the notes
  under an entry. One that was wrong is left with no entry and nothing ruled out.

### In a trial

- **Nothing in a trial changes the real marks or finishes the hive,** but Keep and Rule it out. That
  covers starting, marking, "Mark it" and Drop. What Undo and Start over do is only tested.
- **A trial only narrows the real marks,** and always shows what it supposes. It starts just from a
  digit of an open cell, when there's no other trial. Keep makes its board the real one.
- **A mark is refused just for the three reasons under "Marking" above.** An entry shows as entered,
  and Erase gives back the real mark.
- **If the real marks are right, they still are after Rule it out,** whatever was written in the
  trial. It takes away the supposed digit and nothing else. It's accepted just when someone is red,
  and steps from the real marks and the supposition lead to a false report.
- **A trial always has a hint,** and that's the first false report if there is one. A step rules
  something out, leaves every cell a digit, and lists just its contributors. A hint only says that
  the trial has stalled, or is all true, when that's so. It takes the trial's marks on trust, so
  after a wrong supposition it can rule out a right number there. That "Mark it" writes the step
  that was shown is only tested.
- **Check gives no count, and Clear mistakes is refused.** That's so only in a trial.

### Saving

These are about what goes into a save. That it reaches the browser's storage, and comes back the
same after a reload, is only tested.

- **Saving a hive records its marks and trial exactly, and changes no other hive's.** An opening
  board is recorded as no marks, which loses nothing. A trial makes its hive begun, unless it's
  solved.
- **A hive becomes solved just when it's saved as finished,** and no later move takes that away.
- **A save that's just as this release would write it is read whole.** In any other, each hive's
  record that can be read is kept, whatever has become of the others. If two such have one name, the
  first is kept. Finding those records, reading each one, and knowing the hives' names is only
  tested. So is opening an earlier release's save, whole and with no warning.
- **Taking in another tab's save keeps the marks and trials that it changed,** and every hive that
  this tab hasn't touched. Each hive's unsaved marks and trial are kept too, or else that hive is
  listed as lost, which is only so if the other tab changed it. A hive that's solved in that save,
  or was finished unsaved, stays solved. That the page announces each listed hive is only tested.
- **Each attempt to save is accepted by the browser, or raises the warning.** That every move makes
  an attempt, and that the warning then shows, is only tested.
- **A save that's found to have lost marks is only replaced once it's been copied.** So with no room
  for the copy, moves can't be saved. Finding the damage is only tested.
- **Only a move saves,** apart from the copy of a damaged save. That holds for any button or key
  that's added later, too.

### Only tested

- The engine stalls just where a plain solver does, with no circles and with circles of any length.
  That solver, site/src/model.tests, tries fillings, and shares no code with the engine. What's said
  above of Queen 9, 33 and 34 is its finding.
- All 148 hives can be composed, and hints alone finish each one from its opening board. In every
  queen's hive they go around a circle, of at most four reports, and in the others they never do.
  They also finish the queen's hives from random marks, right and wrong. The plain solver checks
  each of their steps.
- No hint gives as its reason a count that rests on another cell's wrong mark. If a mistaken member
  has one on her line, her hint says so, without naming it, and gives no count.
- Each hive's questions, arrows, starting numbers and answer are as they were released, going by
  site/src/released_hives.txt. Saved marks and shared addresses rely on that, and changing
  sketch.stet, levels.stet or the engine's strength can change people's hives. To replace one on
  purpose, raise its `edition` in levels.stet, and add a line for it to that file.
- What entering, ruling out and erasing a digit do to a cell's limits, beyond what's said above. The
  claims about hints, Check and finishing take those limits as they find them.
- A trial never peeks at the answer. trial.stet and trial_hint.stet are given only the questions and
  the marks, and the plain solver, given the same, agrees with their hints and with Rule it out.
- A damaged trial costs only itself, and a move is refused after another tab's unseen start or end.
- At 390×800 and 844×390, the board, the keys and a trial's endings need no scrolling. A circle
  shows one report at a time there, with a button for each, and its trail keeps to the walls.
- At those sizes, even by touch, the board and every hint's conclusion and "Mark it" need no
  scrolling. Reasoning that's too long scrolls inside the hint's card.
- Check changes no mark and points to no cell, and its message goes just when it should. At those
  two sizes, the message and its button need no scrolling, and no digit key moves or is covered.
- Only the latest refusal shows, beside any warnings. At those sizes and at 1280×800, it covers and
  moves no digit key, and none of a trial's endings.
- Marks don't pass between a replaced hive and its replacement, but being solved carries forward.
- A move starts from the newest saved marks, even in a tab that was frozen while another played.
  A new kind of move is a case of `Intent` in session.stet, which `play` works out from those marks.
  Undo ends when another tab changes the same hive, and not when it plays a different one.
- Two tabs agree with a plain model, in their boards, warnings and save, while storage fills and
  empties at random.
- A record that can't be read costs only its own hive, which opens afresh, as untried. Damage to
  which hive was played last costs no record. A save whose records can't be told apart, as when it
  isn't JSON, is set aside whole. If two records have one name, the first that can be read is taken.
- A name that no release has written is damage, and so is a repeated name, a null, or the lack of a
  part that every release writes. In a hive's name, its real marks or whether it's solved, that makes
  its record unreadable. In a trial or its name, it costs the trial. An unknown part that stands
  beside those costs nothing else, but is warned of, since it may have held marks.
- Whenever marks couldn't be read, the page says so until that's dismissed, and the latest damaged
  save is kept under `hive-counts-itself.unread`. Marks that are well formed but don't fit their
  hive are only noticed when it's opened. It stays solved, or shows as begun until it's next played.
- Start over asks first if the hive is unfinished and has a trial or any mark of the player's, and
  no key plays on the board meanwhile. Declining changes nothing, and Back declines too. Undo takes
  it back, until a reload or a change of hive.
- A hive that's back at its opening board, by any route, shows as untried, unless it's solved. One
  that an earlier release saved that way stays begun until it's next played.
- An address that names no hive, or one that doesn't exist, opens the hive that was played last in
  any tab, and becomes that hive's address. That adds no step to Back.
- A held key acts once, apart from the arrows, Undo and Redo. A cell that has the focus is the one
  that the digits go to.
- Everything else that the page draws and says, the keys, Undo, and saving, with storage that's
  full or damaged.

## The code

It's all in site/src. The rules have no vars or views, and their longer lemmas are in proofs/ there.

| Files | What they have |
|-|-|
| comb, hive | The board's shape, the questions, and when a report is true |
| digits, tally | Limits, and the contributors that follow from them |
| stall | What it means to have stalled, for the claims alone |
| deduction, circle, engine | The deduction engine: one report, a circle of them, and running until it stalls |
| sketch, puzzle, levels | Inventing a hive, giving it starting numbers, and choosing a good one |
| mark, game, progress, ledger, damage | What the player has written, what's saved and what isn't yet, and reading a damaged save |
| trial, position, trial_hint | A trial, the moves and Check in and out of one, and its hints |
| hint, lead, explain, words, introduction | Choosing a hint, and all that the hive says |
| session, keyboard | The page's state, and the keys that change it |
| The rest | The views, most with a style sheet of their own |

The page uses Stet's look, icons, dialog, toasts, tooltips, shortcuts and undo. It leaves these:

- **tabs,** since the levels are links to addresses, and not panels.
- **list_keys,** which walks a list, while the arrows here walk a comb.
- **toasts, for Check's message,** which stays until she moves on, and mustn't cover the keys.
- **zoomable,** which takes the arrows and 0 for itself. The largest comb fits a phone without it.
- **shortcuts, for the digits alone,** since it can't name Shift with a digit on every keyboard.
