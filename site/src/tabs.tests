// Two tabs that share a save, even when one is frozen while the other plays.
import test_tabs { BrowserTab, css, open_tab }
import ./page_helpers {
  agree, cell_of, cells, check, check_message, choose, enter, pass_on, press_all, queen_3, save_of,
  store_save, suppose, supposition, worker_1,
}

with test_tabs

test "two tabs share their marks, and neither can undo the other's" {
  (first, second) = (open_tab("/"), open_tab("/"))
  enter(first, "Bea", 1)
  enter(second, "Cy", 2)
  expect cells(first) == "1 1 2 0–1 0–2 0–2 0–2" and cells(second) == cells(first)
  expect first.is_disabled("Undo")
}

test "a hint and Undo end at another tab's move, even if this one is hidden until that's undone" {
  (first, second) = (open_tab("/"), open_tab("/"))
  press_all(first, "0 h")
  expect first.count(css(".hint")) == 1 and first.is_enabled("Undo")
  first.hide()
  press_all(second, "left 1 ctrl+z")
  first.show()
  expect cells(first) == "1 0–2 0–2 0–1 0–2 0–2 0"
  expect first.count(css(".hint")) == 0 and first.is_disabled("Undo")
}

test "starting over can still be undone after another tab has played a different hive" {
  (first, second) = (open_tab("/"), open_tab(worker_1))
  enter(first, "Bea", 1)
  first.click("Start over")
  agree(first)
  enter(second, "Bea", 2)
  first.press("ctrl+z")
  expect cells(first) == "1 1 0–2 0–1 0–2 0–2 0–2"
}

test "a move in a tab that slept through another's keeps the other's marks" {
  (sleeper, other) = (open_tab("/"), open_tab("/", browser: "another"))
  enter(other, "Bea", 1)
  enter(other, "Dot", 1)
  pass_on(other, sleeper, is_heard: false)
  enter(sleeper, "Cy", 2)
  sleeper.reload()
  expect cells(sleeper) == "1 1 2 1 0–2 0–2 0–2"
}

test "a frozen tab's first move goes on top of the first that was ever saved" {
  (sleeper, other) = (open_tab("/"), open_tab("/", browser: "another"))
  enter(other, "Gia", 0)
  pass_on(other, sleeper, is_heard: false)
  enter(sleeper, "Dot", 1)
  sleeper.reload()
  expect cells(sleeper) == "1 0–2 0–2 1 0–2 0–2 0"
}

// Every way to change the marks.
type Move = digit | rule_out | erase | hint | mark_hint | start_over | undo | redo

fn make(tab: BrowserTab, move: Move) {
  match move {
    :digit => tab.press("2")
    :rule_out => tab.press("shift+0")
    :erase => tab.click("Erase")
    :hint => tab.press("h")
    :mark_hint => if tab.is_visible("Mark it") { tab.click("Mark it and hint again") }
    :start_over => {
      tab.click("Start over")
      agree(tab)
    }
    :undo => tab.press("ctrl+z")
    :redo => tab.press("ctrl+shift+z")
  }
}

// It has a move to undo and one to redo, and Gia is selected.
fn tab_in_play(browser: Str) -> BrowserTab {
  tab = open_tab("/", browser: browser)
  press_all(tab, "left 0 right 1 ctrl+z")
  tab
}

test "whatever a tab does, it saves the same as if it had heard of another's moves" {
  set_time_limit(2m)
  (asleep, awake, other) = (tab_in_play("asleep"), tab_in_play("awake"), tab_in_play("other"))
  press_all(other, "right right 1")
  expect cells(other) == "1 1 0–2 0–1 0–2 0 0–2"
  if each(false, true) {
    for tab in [asleep, awake] { tab.click("Hint") }
  }

  pass_on(other, asleep, is_heard: false)
  pass_on(other, awake, is_heard: true)
  for move in [Move.all[each(0..Move.all.size)], :undo] {
    for tab in [asleep, awake] { make(tab, move) }
    expect save_of(asleep) == save_of(awake)
  }
}

test "whatever a tab does, it goes as it would have if no other hive had been played" {
  set_time_limit(2m)
  (shared, alone) = (tab_in_play("shared"), tab_in_play("alone"))
  for tab in [shared, alone] { tab.click("Hint") }
  other = tab_in_play("other")
  other.visit("/?level=hatchling&hive=2")
  press_all(other, "h h")
  expect other.is_enabled("Undo")
  pass_on(other, shared, is_heard: each(true, false))
  for move in [Move.all[each(0..Move.all.size)], :undo] {
    for tab in [shared, alone] { make(tab, move) }
    expect shared.screen() == alone.screen()
  }

  shared.visit("/?level=hatchling&hive=2")
  expect cells(shared) == cells(other)
}

test "Check in a frozen tab counts the newest marks" {
  (sleeper, other) = (open_tab(queen_3), open_tab(queen_3, browser: "another"))
  enter(other, "Bea", 1)
  pass_on(other, sleeper, is_heard: false)
  expect check(sleeper) == "1 cell is wrong." and cell_of(sleeper, "Bea") == "1"
}

test "Check says nothing in a frozen tab whose hive another has finished" {
  (sleeper, other) = (open_tab("/"), open_tab("/", browser: "another"))
  press_all(other, "0 left 0 left 1 left 1 left 2 left 1")
  pass_on(other, sleeper, is_heard: false)
  expect check(sleeper) is none and sleeper.is_disabled("Check")
}

test "Clear mistakes in a frozen tab spares a cell that's been put right, and clears a new slip" {
  (sleeper, other) = (open_tab(queen_3), open_tab(queen_3, browser: "another"))
  enter(sleeper, "Bea", 1)
  expect check(sleeper) == "1 cell is wrong."
  enter(other, "Bea", 2)
  enter(other, "Eve", 1)
  pass_on(other, sleeper, is_heard: false)
  sleeper.click("Clear mistakes")
  expect cell_of(sleeper, "Bea") == "2" and cell_of(sleeper, "Eve") == "0–2"
}

test "Check's message goes when another tab changes this hive, and not when it plays another" {
  (first, second) = (open_tab(queen_3), open_tab(worker_1))
  expect check(first) == "No mistakes so far."
  enter(second, "Bea", 2)
  expect check_message(first) == "No mistakes so far."
  second.visit(queen_3)
  enter(second, "Bea", 1)
  expect check_message(first) is none
}

const missed_trial = "Another tab has started or ended a trial here, so that move wasn’t made."

test "two tabs share a trial" {
  (first, second) = (open_tab(queen_3), open_tab(queen_3))
  suppose(first, "Bea", 3)
  enter(second, "Fay", 0)
  expect supposition(second) == "Bea is 3" and cell_of(first, "Fay") == "0"
  second.click("Drop")
  expect supposition(first) is none and first.is_disabled("Undo")
  enter(first, "Fay", 1)
  expect cell_of(second, "Fay") == "1" and not first.is_visible(missed_trial)
}

test "a mark that was meant for a trial isn't made real when another tab has dropped that" {
  (first, second) = (open_tab(queen_3), open_tab(queen_3, browser: "another"))
  suppose(second, "Bea", 3)
  pass_on(second, first, is_heard: true)
  expect supposition(first) == "Bea is 3"
  second.click("Drop")
  pass_on(second, first, is_heard: false)
  enter(first, "Fay", 0)
  expect first.is_visible(missed_trial) and supposition(first) is none
  expect cell_of(first, "Fay") == "0–2"
  first.reload()
  expect cell_of(first, "Fay") == "0–2"
}

test "a frozen tab's mark goes on top of another's in the same trial" {
  (sleeper, other) = (open_tab("/"), open_tab("/", browser: "another"))
  suppose(other, "Cy", 2)
  pass_on(other, sleeper, is_heard: true)
  enter(other, "Bea", 1)
  pass_on(other, sleeper, is_heard: false)
  enter(sleeper, "Dot", 1)
  expect cells(sleeper) == "1 1 2 1 0–2 0–2 0–2" and not sleeper.is_visible(missed_trial)
}

test "a frozen tab neither checks nor clears once another has started a trial" {
  (sleeper, other) = (open_tab(queen_3), open_tab(queen_3, browser: "another"))
  for tab in [sleeper, other] { enter(tab, "Bea", 1) }
  expect check(sleeper) == "1 cell is wrong."
  suppose(other, "Eve", 1)
  pass_on(other, sleeper, is_heard: false)
  sleeper.click(each("Check", "Clear mistakes"))
  expect sleeper.is_visible(missed_trial) and check_message(sleeper) is none
  expect supposition(sleeper) == "Eve is 1" and cell_of(sleeper, "Bea") == "1"
}

// Whether the sleeper is in a trial, and what the other tab clicks meanwhile.
const unseen: List<(Bool, List<Text>)> = [
  (false, ["Suppose 1"]),
  (false, ["Suppose 1", "Keep"]),
  (true, ["Keep"]),
  (true, ["Undo"]),
  (true, ["Drop", "Suppose 0"]),
  (true, ["Drop", "Suppose 1"]),
]

test "whatever the move, it's refused once if a trial has started or ended unseen" {
  set_time_limit(2m)
  (is_trying, clicks) = unseen[each(0..unseen.size)]
  other = open_tab("/", browser: "other")
  if is_trying { other.click("Suppose 1") }
  before: Text? = if is_trying { save_of(other) } else { none }
  for button in clicks { other.click(button) }
  after = save_of(other)

  own_moves: List<Text> = if is_trying { ["Drop", "Keep", "Rule it out"] } else { ["Suppose 0"] }
  for button in own_moves + ["Enter 0", "Rule out 0", "Erase", "Mark it", "Start over", "Undo"] {
    sleeper = open_tab("/", browser: button)
    store_save(sleeper, before)
    if button == "Undo" {
      enter(sleeper, "Bea", 0)
    } else if button == "Mark it" {
      sleeper.click("Hint")

      // Gia is red, so this trial's hint has nothing to mark.
      if is_trying { continue }
    } else {
      choose(sleeper, "Bea")
    }

    store_save(sleeper, after, is_heard: false)
    sleeper.click(button)
    expect sleeper.is_visible(missed_trial) and sleeper.count(css("dialog")) == 0
    expect save_of(sleeper) == after
    expect cells(sleeper) == cells(other) and supposition(sleeper) == supposition(other)
    enter(sleeper, "Cy", 2)
    expect cell_of(sleeper, "Cy") == "2"
    sleeper.close()
  }
}
