# Reviews

## 2027-01-09, at 2f19148

**One bug was found,** in saving. None was found in the puzzles, the hints, trials or Check.

### What was tried

All of it was on the built page, in Chromium.

- All 148 hives got 150 random moves each, and were then finished by hints: entries, notes, Erase,
  Check, Clear mistakes, trials and their endings, Undo and Redo. A model that shares no code with
  the page checked the board, the verdicts and Check's message after each move, and each hint's
  contributors, counts and conclusion. It also checked hints alone on every queen's hive. They
  always agreed. No hive took a second to open.
- Check by mouse, touch and keys, at 1280×800, 390×800 and 844×390, with double clicks, Caps Lock,
  How to play and Back.
- Two tabs, a frozen tab, a page restored by Back, and a tab from before trials.
- Storage that's full or blocked, and saves that are empty, cut short or don't fit their hive.

### Bug: after one failed save, another tab's move stops this tab from ever saving again

1. Open Queen 3 in tab A, and Worker 1 in tab B. In A, enter 0 in Eve.
2. Fill the site's local storage. In A, enter 2 in Bea. The page rightly says "Your changes couldn't
   be saved on this device."
3. Free the storage. In B, enter 1 in Bea, which is saved.
4. In A, dismiss the notice, finish Queen 3, and reload.

**Right:** Queen 3 is finished and solved. There was room for every move in step 4, and B played a
different hive. That's what happens if B makes no move, and session.tests has a test that such
moves "are saved once there's room".

**Seen:** Queen 3 has only Eve's 0, and isn't solved. None of A's later moves was saved, and once
the notice was dismissed, nothing said so. If it's left up, the marks are lost just the same, and
so are those that A goes on to make in another hive.

A also stops hearing B, though README.md says that a move and Check start from the newest saved
marks. With both tabs in Queen 3, have B enter 1 in Jo at step 3. A never shows it, and its Check
says "No mistakes so far."

The lost save shows in a page test too, with `set_storage_full(true)` at step 2 and `false` at 3.

### For the owner to decide

None of these counts as a bug. README.md or the last closing note gives each, and each was seen.

- **A tab from before trials drops every trial, with no warning.** A trial in Queen 3 vanished, with
  its marks, when the older page made a move in Worker 1. The real marks stayed.
- **Two tabs that save at the same instant lose one move,** even in different hives. That happened
  every time with no gap between the keys, and never with 5 ms, so a person is unlikely to meet it.
- **In a tab that hasn't heard of another's moves, Clear mistakes can clear more than was counted.**
  The message said "1 cell is wrong.", and C cleared three. All were wrong, and Undo restored them.
- **The keypad jumps up a row when a move closes Check's message.** In Queen 3, enter 1 in Bea,
  Check, and click 2 under "She is". A second click on that spot, 0.6 s later, rules 2 out. A quick
  double click does no harm.
