import test_tabs { BrowserTab, css, open_tab }
import ./keyboard
import ./page_helpers {
  agree, cells, enter, pass_on, picked_out, press_all, save_of, solve_first_hive, untouched,
}

with test_tabs

fn is_asking(tab: BrowserTab) -> Bool { tab.count(css("dialog")) == 1 }

const with_gia = "1 0–2 0–2 0–1 0–2 0–2 0"

test "one stray press of Start over loses nothing" {
  tab = open_tab("/")
  enter(tab, "Gia", 0)
  tab.click("Start over")
  tab.reload()
  expect cells(tab) == with_gia
}

test "Start over asks, Escape declines, and agreeing can be undone" {
  tab = open_tab("/")
  enter(tab, "Gia", 0)
  tab.click("Start over")
  expect is_asking(tab) and tab.is_visible("Start Hatchling 1 over?")
  expect tab.is_visible("This erases all of your marks in it.")
  press_all(tab, "2 escape")
  expect not is_asking(tab) and cells(tab) == with_gia
  tab.reload()
  expect cells(tab) == with_gia

  tab.click("Start over")
  agree(tab)
  expect not is_asking(tab) and cells(tab) == untouched
  tab.click("Undo")
  expect cells(tab) == with_gia
}

test "a hive that's started over is untried, and so is one whose last mark is erased" {
  tab = open_tab("/")
  enter(tab, "Gia", 0)
  tab.click("Start over")
  agree(tab)
  expect cells(tab) == untouched and picked_out(tab, "untried").has("1")
  tab.click("Undo")
  expect cells(tab) == with_gia and picked_out(tab, "begun") == ["1"]
  tab.click("Erase")
  expect cells(tab) == untouched and picked_out(tab, "untried").has("1")
}

test "a finished hive starts over without asking, and an untouched one is left as it is" {
  tab = open_tab("/")
  solve_first_hive(tab)
  tab.click("Start over")
  expect not is_asking(tab) and cells(tab) == untouched and picked_out(tab, "solved") == ["1"]

  save = save_of(tab)
  tab.click("Start over")
  expect not is_asking(tab) and save_of(tab) == save
  tab.click("Undo")
  expect cells(tab) == "1 1 2 1 1 0 0"
}

// The ways that an unfinished hive can come to have a mark.
type Work = entry | note | hint | full_but_wrong | replay | unheard | unheard_replay

fn tab_with(work: Work) -> BrowserTab {
  tab = open_tab("/")
  if work is :replay | :unheard_replay {
    press_all(tab, "h ".repeat(14))
    expect tab.count(css(".finale")) == 1
  }

  match work {
    :entry => tab.press("0")
    :note => tab.press("shift+2")
    :hint => press_all(tab, "h h")
    :full_but_wrong => press_all(tab, "1 left ".repeat(6))
    :replay => tab.press("ctrl+z")
    :unheard | :unheard_replay => {
      other = open_tab("/", browser: "another")
      other.press("0")
      pass_on(other, tab, is_heard: false)
    }
  }

  tab
}

test "no unfinished work is erased until the player agrees" {
  tab = tab_with(Work.all[each(0..Work.all.size)])
  save = save_of(tab)
  tab.click("Start over")
  expect is_asking(tab) and save_of(tab) == save
  agree(tab)
  expect cells(tab) == untouched
  tab.click("Undo")
  expect save_of(tab) == save
}

test "no key plays while it's asking, and declining leaves the hint, Undo and Redo as they were" {
  tab = open_tab("/")
  press_all(tab, "shift+2 0 ctrl+z h")
  (screen, save) = (tab.screen(), save_of(tab))
  tab.click("Start over")

  // A click outside the question could take the focus from it.
  if each(false, true) {
    tab.point_at(css("dialog"), -40.0, -40.0)
    tab.pointer_down()
    tab.pointer_up()
  }

  keys = keyboard.commands.map(it => it.keys.replace("mod", "ctrl")) + ["1", "shift+1", "delete"]
  for key in keys.filter(it => it != "escape") {
    asking = tab.screen()
    tab.press(key)
    expect is_asking(tab) and tab.screen() == asking
    expect save_of(tab) == save
  }

  if each(false, true) { tab.click("Cancel") } else { tab.press("escape") }
  expect tab.screen() == screen and save_of(tab) == save
}

test "a second Enter on Start over declines" {
  tab = tab_with(:entry)
  tab.press_in("Start over", "enter")
  expect is_asking(tab)
  tab.press("enter")
  expect not is_asking(tab) and cells(tab) == with_gia
}

test "Undo brings back what another tab marked while it was asking" {
  (tab, other) = (tab_with(:entry), open_tab("/"))
  tab.click("Start over")
  enter(other, "Dot", 1)
  agree(tab)
  expect cells(other) == untouched
  tab.click("Undo")
  expect cells(other) == "1 0–2 0–2 1 0–2 0–2 0"
}

test "the question doesn't follow the player to another hive" {
  tab = tab_with(:entry)
  tab.click("Worker")
  press_all(tab, "h h")
  played = cells(tab)
  tab.click("Start over")
  tab.back()
  expect not is_asking(tab) and cells(tab) == with_gia
  tab.forward()
  expect cells(tab) == played
}

test "a move made twice is undone once, and starting over can be undone too" {
  tab = open_tab("/")
  enter(tab, "Bea", 1)
  tab.click("Enter 1")
  tab.click("Undo")
  expect cells(tab) == untouched and tab.is_disabled("Undo")
  tab.click("Redo")
  tab.click("Start over")
  agree(tab)
  expect cells(tab) == untouched
  tab.click("Undo")
  expect cells(tab) == "1 1 0–2 0–1 0–2 0–2 0–2"
}
