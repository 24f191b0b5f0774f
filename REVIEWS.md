# Reviews

Each describes the page at the commit that it names. Both bugs below have since been fixed.

## 2027-01-09, at 2f19148

**One bug was found,** in saving. None was found in the puzzles, the hints, trials or Check.

### What was tried

All of it was on the built page, in Chromium.

- All 148 hives got 150 random moves each, and were then finished by hints: entries, notes, Erase,
  Check, Clear mistakes, trials and their endings, Undo and Redo. A model that shares no code with
  the page checked the board, the verdicts and Check's message after each move, and each hint's
  contributors, counts and conclusion. It also checked hints alone on every queen's hive. They
  always agreed. No hive took a second to open.
- Check by mouse, touch and keys, at 1280×800, 390×800 and 844×390, with double clicks, Caps Lock,
  How to play and Back.
- Two tabs, a frozen tab, a page restored by Back, and a tab from before trials.
- Storage that's full or blocked, and saves that are empty, cut short or don't fit their hive.

### Bug: after one failed save, another tab's move stops this tab from ever saving again

1. Open Queen 3 in tab A, and Worker 1 in tab B. In A, enter 0 in Eve.
2. Fill the site's local storage. In A, enter 2 in Bea. The page rightly says "Your changes couldn't
   be saved on this device."
3. Free the storage. In B, enter 1 in Bea, which is saved.
4. In A, dismiss the notice, finish Queen 3, and reload.

**Right:** Queen 3 is finished and solved. There was room for every move in step 4, and B played a
different hive. That's what happens if B makes no move, and session.tests has a test that such
moves "are saved once there's room".

**Seen:** Queen 3 has only Eve's 0, and isn't solved. None of A's later moves was saved, and once
the notice was dismissed, nothing said so. If it's left up, the marks are lost just the same, and
so are those that A goes on to make in another hive.

A also stops hearing B, though README.md says that a move and Check start from the newest saved
marks. With both tabs in Queen 3, have B enter 1 in Jo at step 3. A never shows it, and its Check
says "No mistakes so far."

The lost save shows in a page test too, with `set_storage_full(true)` at step 2 and `false` at 3.

### For the owner to decide

None of these counts as a bug. README.md or the last closing note gives each, and each was seen.

- **A tab from before trials drops every trial, with no warning.** A trial in Queen 3 vanished, with
  its marks, when the older page made a move in Worker 1. The real marks stayed.
- **Two tabs that save at the same instant lose one move,** even in different hives. That happened
  every time with no gap between the keys, and never with 5 ms, so a person is unlikely to meet it.
- **In a tab that hasn't heard of another's moves, Clear mistakes can clear more than was counted.**
  The message said "1 cell is wrong.", and C cleared three. All were wrong, and Undo restored them.
- **The keypad jumps up a row when a move closes Check's message.** In Queen 3, enter 1 in Bea,
  Check, and click 2 under "She is". A second click on that spot, 0.6 s later, rules 2 out. A quick
  double click does no harm.

## 2027-01-09, second review, at 0f997d0

**One more bug was found,** in reading a damaged save. It's rarer than the one above, which is still
open, since no code has changed.

### What was tried

All of it was on the site from `stet release`, in Chromium, and where the first review didn't look.

- All 148 hives on a touch screen, at 390×800 and 844×390, in a trial, with Check, and by hints to
  the end. The board, the keys, a trial's endings and Check's message always fit. Forager 1 in a
  trial has every button in reach at nine more sizes, from 320×568 to 1920×1080.
- What each finished hive says of itself, against an independent count. It was always true, and no
  two hives have the same questions and arrows.
- Second taps on eight buttons, 0.1 to 0.7 s after the first. Enter held on a button, keys behind
  each dialog, and keys after the focused button has gone. The number pad, other keyboard layouts,
  forced colors, and 15 odd addresses.
- A browser that's closed or killed, storage that's cleared during play, 1,100 moves in one hive,
  and a processor six times slower, on which opening a forager's or queen's hive took up to 1 s.
- Damage that leaves the save valid JSON, with one letter changed in each kind of name.

### Bug: damage to a field's name loses marks, or every hive, with no warning

1. Solve Hatchling 1. In Queen 3, enter 0 in Eve.
2. In the save, `hive-counts-itself` in local storage, change `"records"` to `"recorda"`.
3. Reload, and enter 2 in Bea.

**Right:** the page says that the marks couldn't be read, and keeps the save under
`hive-counts-itself.unread`. README.md promises both "whenever marks couldn't be read", and both
happen if step 2 makes it `"records" x`.

**Seen:** Eve is 0–2, Hatchling 1 is untried, and the page says nothing. Bea's move replaces the
save, and there's no `.unread`. The old text does survive under `hive-counts-itself.replaced`,
which neither the page nor README.md mentions.

These are just as silent, each changed by itself:

| Damage | What's lost |
|-|-|
| `"records":null` | Every hive |
| A record's `"marks"` becomes `"markz"`, or `"marks":null` | That hive's marks |
| `"entry"` becomes `"entrz"` | That cell's number |
| `"is_solved"` becomes `"is_solvez"` | The record that the hive was solved |
| `"trial"` becomes `"triaz"` | The trial |

The same damage to `"notes"` or `"bits"` is warned of. With `"markz"`, a hive's trial also stays,
though README.md says that it goes when the real marks can't be read.

### For the owner to decide

Each was seen, and none counts as a bug.

- **A killed browser loses up to a minute of saved moves.** I finished Queen 3 at a move a second,
  and killed Chromium 10 s later. It reopened with 5 of the 19 entries, and no warning. After 70 s
  it had them all, and closing it normally lost nothing. `stet doc storage.slot` names this limit,
  and README.md doesn't.
- **Once "Your changes couldn't be saved" is dismissed, the next failed save says nothing,** even in
  one tab whose storage is still full.
- **On a touch screen, a circle's "Mark it" can be below the screen's edge,** at both phone sizes
  and in most queen's hives. At 390×800, Queen 6's fifth hint shows its conclusion on the last line,
  and neither button. Scrolling reaches them, and README.md doesn't promise more.
- **At 390×800, two notices at once cover all of the digit keys** for a few seconds. In Queen 3,
  suppose that Bea is 3, tap Check, and tap 1. One notice alone left them in reach.
- **Some keyboard layouts play differently.** With Russian key events, H and C do nothing, though
  Ctrl+Z works. With French ones, typing 2 takes Shift, so it rules 2 out, and the bare key enters it.
