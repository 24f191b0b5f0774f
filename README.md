# The Hive Counts Itself

This is a number puzzle in a honeycomb, which is played on a web page. A hive mind is trying to
introduce itself, but each member can only describe the others. She looks along a line and counts
the numbers there that are odd, larger than her own, or equal to a given digit. That count is her
number, which others are counting in turn. You find the numbers that make every report true.

The page is written in Stet, and needs Node 22.15 or later to run and test.

    stet run --watch    # serves it at http://127.0.0.1:8080
    stet test           # runs the tests, some of which need Chromium
    stet prove          # proves the claims
    stet release        # writes the site to site/dist, which works in any folder

## A first game

The page first opens at Hatchling 1. Ada has a starting number, and each other cell shows its
*limits*, which are the digits that it could still hold.

         Ada   Bea               1    0–2                1   1
      Cy    Dot   Eve        0–2   0–1   0–2           2   1   1
         Fay   Gia              0–2   0–2                0   0

        the members          as it opens             the answer

Click a cell to choose it, and type a digit to enter it.

1. Gia counts the twos among Dot and Ada, and neither can be 2. Enter **0** in Gia. Her cell fills
   with honey, since her report is true.
2. Ada is 1, and counts the odd numbers among Dot and Gia. Gia is even, so enter **1** in Dot.
3. Dot counts larger numbers, and sees only Cy. Enter **2** in Cy.
4. Cy counts the odd numbers among Dot and Eve, so she needs both. Enter **1** in Eve.
5. Bea counts the zeros among Dot and Fay, and Dot isn't one. Choose Bea, and press **Shift+2** to
   rule out 2. She now shows 0–1.
6. Fay counts the twos among Dot and Bea, so enter **0** in Fay.
7. That gives Bea her zero. Enter **1** in Bea, and the hive says "Hello. We are the hive."

If you're stuck, **Hint** shows one piece of reasoning, **Check** counts your mistakes, and
**Suppose** lets you try a number. **How to play** lists the keys.

There are four levels of 37 hives each. A hatchling's hive has 7 cells, a forager's has 37, and a
worker's and a queen's have 19. Each hive has an address, such as `?level=queen&hive=3`, and your
marks stay in your browser.

## The rules

Each rule is listed once, as proved or as only tested. The proofs leave two gaps. The page around
them is only tested: what it draws and says, and that each button or key makes the right move in the
right cell and hive. A proof also doesn't rule out a crash or a hang, unless its rule says so.

### Puzzles

A *filling* gives each cell a digit within its limits. A *step* listens to one member's report, and
is of one of two kinds.

1. It narrows the speaker. She can't be a digit if no filling of her line would make her report true
   with it. For one who counts larger numbers, the engine may take this step in several parts.
2. Once her number is known, it narrows her line. A cell there can't be a digit if no filling that
   has it would make her report true.

The engine has *stalled* when no step rules anything out. A *circle* supposes that an open cell is
at its lower or upper limit, and takes steps until a report can't be true, which rules that digit
out.

These are proved:

- The cells fill a hexagon. A member counts each cell ahead of her once, as far as the edge, and
  never herself. Odd means 1, 3 or 5, larger means at least one more than her own, and a digit means
  just that digit.
- A puzzle has just one answer, given its starting numbers, which the player can't change. A game is
  finished exactly when its entries are that answer.
- Every number in the answer is the exact count that its question asks for, and every cell is on
  someone's line, though she needn't add to anyone's count. Both are checked as each puzzle is set.
- The engine doesn't stall while a step is left, and without a circle it gets no further than steps
  do. The proof goes by a line's lowest and highest counts, in stall.stet.
- A starting number is only chosen when the engine has stalled, and it fills a cell that steps can't
  fill from the earlier ones. Which circles were tried first is only tested.
- Steps finish every hive but a queen's, which needs a circle. That's checked each time a hive is
  composed.
- A report is false, and its cell red, just when none of the speaker's digits fits. It's true as
  soon as her number is known and every filling gives that count.

These are only tested:

- All 148 hives can be composed, and each is as it was released.
- The engine stalls just where a plain solver does, with no circles and with circles of any length.
  That solver, in model.tests, tries fillings and shares no code with the engine.
- Entering, ruling out and erasing a digit change a cell's limits as they should. The proofs take
  those limits as they find them.

### Hints and Check

A cell is *wrong* if what it shows leaves out its number in the answer. Being red doesn't make it
so.

Outside a trial, these are proved:

- An unfinished hive always has a hint, whatever the player has written, and a finished one has
  none. Choosing it never crashes or hangs, and it finds a circle of any length that's needed.
- Each report in a hint lists just its definite and possible contributors, once each. The definite
  ones count however the cells are filled, and the possible ones could go either way. In a circle,
  or after "If she were 2", that goes by what has been supposed and ruled out so far.
- No hint rules out the right number, and a mark is only called a mistake if it is one.
- Mistakes come first. The order is a wrong cell that's red with no wrong mark on its line, then any
  that's wrong and red, and then any that's wrong. Ties go by reading order.
- A mistake's hint rules out just what that cell showed. The digits that it didn't show come back if
  the right number had been ruled out, and otherwise none does.
- Every other hint rules something out and lets nothing back in. It only goes around a circle when
  no step is left.
- "Mark it" writes just the hint's new limits, and changes no other cell.
- Check's count is exactly the number of wrong cells. It's 0 just when the board can still be filled
  so that every report is true.
- Clear mistakes works on any unfinished hive. It leaves each wrong cell with no entry and nothing
  ruled out, and each other cell with its whole mark, even the notes under an entry.

These are only tested:

- Hints alone finish every hive from its opening board, with circles of at most four reports, and
  every queen's hive from random marks. The plain solver checks each of their steps.
- No hint gives as its reason a count that rests on another cell's wrong mark. If a mistaken member
  has one on her line, her hint says so, without naming it, and gives no count.
- Check, or C, points to no cell, changes no mark, adds nothing to Undo, and closes an open hint.
  It's off on a finished hive.
- Its message stays until the marks or the hive change, or the player chooses a cell, asks for a
  hint or presses Escape. A move that's refused, or that changes nothing, leaves it there.
- Clear mistakes is one move, and is offered while the message counts any. A second C does it, but
  the Check button never does.

### Trials

A *trial* supposes a number without spoiling the player's real marks. At any level, she starts one
from the Suppose row, or by S and then a digit. She ends it by Drop, Keep or Rule it out, whose keys
are D, K and R.

These are proved:

- A hive has one trial at a time. It starts from any digit that an open cell shows, always shows
  what it supposes, and only narrows the real marks.
- A trial refuses a mark just when that would change the supposed cell or a really filled one, or
  bring back a digit that's really ruled out. An entry shows as entered, and one Erase gives back
  the real mark.
- Starting, marking, "Mark it" and Drop never change the real marks or finish the hive. Keep makes
  the trial's board real, even if someone is red.
- Rule it out drops the trial, and really rules out just the supposed digit. It's accepted just when
  someone is red, and steps from the real marks and the supposition alone reach a false report,
  which needn't be hers. So if the real marks were right, they still are.
- A trial always has a hint, which is the first false report in reading order, or else one step.
  With neither, it says truly that the trial has stalled, or that every report is true. It lists
  just its contributors, never calls a mark a mistake, and never goes around a circle.
- That step rules something out and leaves every cell a digit. It takes the trial's marks on trust,
  so after a wrong supposition it can rule out a right number there.
- Check gives no count in a trial, and Clear mistakes is refused.

These are only tested:

- A trial never peeks at the answer. trial.stet and trial_hint.stet are given only the questions and
  the marks, and the plain solver agrees with them when it's given the same.
- Honey, red, the meter and the card follow the trial's board, and Rule it out is offered while
  someone is red.
- Undo takes the start, each mark and the ending as one move each.

### Saving and tabs

These are proved of what goes into a save:

- Only a move saves, apart from the copy of a damaged save. That covers any button or key that's
  added later, too.
- Saving a hive records its marks and trial exactly, and changes no other hive's. An opening board
  is recorded as no marks, which loses nothing.
- A hive becomes solved just when it's saved as finished, and no later move takes that away. Until
  then it's begun if it's saved with marks or a trial, and otherwise it's untried.
- Each attempt to save is accepted by the browser, or raises a warning.
- Taking in another tab's save keeps the marks and trials that it changed, and every hive that this
  tab hasn't touched. A hive's unsaved marks and trial are kept too, unless the other tab changed
  that hive, when it's listed as lost. A hive that either tab finished stays solved.

These are only tested:

- Every move is saved, or the page says that it wasn't, and a save comes back the same after a
  reload.
- There's one such warning at a time. It returns for each failed save, even if it was dismissed, and
  goes when a save succeeds. The page also names each hive whose unsaved moves were lost.
- A tab that can't save plays on, and still follows the others. Once there's room, its next move
  saves every hive, even if that move is refused or changes nothing. Two tabs agree with a plain
  model of this while storage fills and empties at random.
- Tabs share their marks and trials. A move or Check starts from the newest that are saved, even in
  a tab that was frozen. If another tab has started or ended a trial in this hive unseen, or done
  both, it's refused and the page catches up.
- Saves from earlier releases open whole, with no warning.
- Marks only show in the hive that they were made in. Queen 12, 16, 18, 19, 20, 21, 25, 30, 32 and
  34 replace earlier hives, so each opens untouched, but counts as solved if the earlier one was.

### Damaged saves

These are proved:

- A save that's just as this release would write it is read whole. In any other, each record that
  can be read is kept, whatever has become of the others. If two such have one name, the first is
  kept.
- A save that's found to have lost marks is only replaced once it's been copied. So with no room for
  the copy, moves can't be saved.

Finding the damage, knowing the hives' names and reading each record are only tested:

- Damage includes a name that no release has written, a repeated name, a null, and the lack of a
  part that every release writes.
- Damage to a hive's name, its real marks or whether it's solved costs just that record, with its
  trial, and the hive opens as untried. A save whose records can't be told apart is set aside whole.
- A trial that can't be read, or doesn't fit its real marks, costs only itself, and the warning says
  that the real marks are kept.
- An unknown part costs nothing else, but is warned of, since it may have held marks. Damage to
  which hive was played last, or to a hive's count of trials, costs no marks and gets no warning.
- Whenever marks couldn't be read, the page says so until that's dismissed. The latest damaged save
  is copied to `hive-counts-itself.unread`.

### The rest of the page

These are only tested:

- When a move is refused, the page says why. A slip shows for three seconds, and comes before any
  other reason: that's a move in a finished hive, a change to a starting number, or a digit too
  large for its line. A refusal about a trial shows for five.
- Only the latest refusal shows, and it never takes a warning's place. Both are at the top left. At
  1280×800, 390×800 and 844×390, they cover and move no digit key, and none of a trial's endings.
- Start over clears a hive's marks and trial. It asks first if the hive is unfinished and has
  either, and no key plays meanwhile. Declining changes nothing, Back declines too, and Undo takes
  it back.
- Undo ends at a reload, at a change of hive, and when another tab changes this hive.
- An address that names no hive, or one that doesn't exist, opens the hive that was played last in
  any tab. It becomes that hive's address, which adds nothing to Back.
- A held key acts once, apart from the arrows, Undo and Redo. Digits go to the cell that has the
  focus.
- At 390×800 and 844×390, the board, the keys, a trial's endings, Check's message and its button
  need no scrolling. Nor do a hint's conclusion and "Mark it", even by touch, since long reasoning
  scrolls inside its card. A circle shows one report at a time there, with a button for each, and
  its trail keeps to the walls.
- Check's message lies over the chosen member's speech, so it never moves or covers a digit key.

## Limits

- Stet's pages are experimental. This one has only been tried in Chromium, with touch emulated.
- A browser that's killed can lose about the last minute of moves, with no warning.
- Two tabs that save within a few milliseconds can lose one move, even in different hives, since a
  browser has no lock on this storage.
- A tab from a release before trials drops every hive's trial when it saves, with no warning. It
  keeps the real marks.
- In a tab that hasn't heard of another's moves, Clear mistakes can clear more cells than Check
  counted. All of them are wrong.
- Damage can't be noticed if it leaves a save that the page could have written, as when one digit
  becomes another, or a whole entry, trial or record is gone.
- Marks that are well formed but don't fit their hive are only noticed when it's opened. It stays
  solved, or shows as begun until it's next played. So does a hive that an earlier release saved at
  its opening board.
- The keys are made for a US or UK layout. On a Russian one, letters such as H and C do nothing. On
  a French one, a digit takes Shift, so typing it rules it out, and the bare key enters it.
- Starting or ending a trial moves the digit keys by a row, since its endings need the room.
- On a screen that's shorter than the sizes above, "Mark it" can need scrolling in a trial.
- On a slow processor, a forager's or a queen's hive can take about a second to open.
- No step narrows a line while its speaker is open, though a count of larger numbers sometimes
  could. In Queen 34 after nine hints, Jo is 0–1 and sees Mae 0–1 and Nia 0–2. If Nia were 1, Jo
  could be neither 0 nor 1, but the next hint is a circle. Such reasoning would finish Queen 34
  without a circle, and no other queen's hive.
- When a queen's hive is set, the engine tries one route from each supposition, and takes it if it
  has at most four reports. So it can miss a short circle. Queen 9 and 33 each got a starting number
  while one of at most four steps was left, and the plain solver finds no other such hive.

## The code

**Changing sketch.stet, levels.stet or the engine's strength can change released hives,** since each
is composed from its level and number. Saved marks and shared addresses rely on all 148 staying as
released_hives.txt has them, with the quirks above. To replace one on purpose, raise its `edition`
in levels.stet, and add a line for it to that file.

The code is in site/src. The rules have no vars or views, and their longer lemmas are in proofs/
there. A new kind of move is a case of `Move` in position.stet, and is made by `play` in moves.stet.

| Files | What they have |
|-|-|
| comb, hive | The board's shape, the questions, and when a report is true |
| digits, tally | Limits, and the contributors that follow from them |
| stall | What it means to have stalled, for the claims alone |
| deduction, circle, engine | One step, a circle of them, and running until the engine stalls |
| sketch, puzzle, levels | Inventing a hive, giving it starting numbers, and choosing a good one |
| mark, game, trial | What the player has written, really and in a trial |
| position, refusal | The rules of each move and of Check, and why one is refused |
| hint, trial_hint, lead | Choosing a hint |
| explain, words, introduction | What a hint and the hive say |
| progress, ledger, damage | What a save holds, merging it with unsaved moves, and reading a damaged one |
| saving, warnings | The browser's storage and other tabs' saves, and telling of what's lost |
| session | Which hive is open, the chosen cell, and the open hint or check |
| moves, keyboard | Making a move, Undo and Redo, and the keys |
| layout | Where things go on the board |
| The rest | The views, most with a style sheet of their own |

A file's tests are in the .tests file of the same name. Tests of two tabs, of earlier releases'
saves and of fitting a screen are in tabs, old_saves, screen_fit and hint_fit. What tests share is
in helpers and page_helpers.

The page uses Stet's look, icons, dialog, toasts, tooltips, shortcuts and undo. It leaves these
parts:

- It has no **tabs,** since the levels are links to addresses, and not panels.
- It has no **list_keys,** which walks a list, while the arrows here walk a comb.
- It has no **zoomable,** which takes the arrows and 0 for itself. The largest comb fits a phone.
- Check's message isn't one of the **toasts,** since it stays until the player moves on, and mustn't
  cover the keys.
- The digits aren't **shortcuts,** which can't name Shift with a digit on every keyboard.
