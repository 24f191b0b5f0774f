import random
import test_tabs { BrowserTab, css, open_tab }
import ./page_helpers {
  cell_of, cells, check, check_message, choose, enter, picked_out, press_all, queen_3, red,
  supposition, untouched,
}

with test_tabs

fn open_at_bea() -> BrowserTab {
  tab = open_tab("/")
  choose(tab, "Bea")
  tab
}

fn speaker_after(tab: BrowserTab, keys: Str) -> Text {
  press_all(tab, keys)
  tab.texts(css(".speaking .name")).join("")
}

test "the arrows walk the comb, and stop at its top and bottom" {
  tab = open_at_bea()
  expect speaker_after(tab, "") == "Bea"
  expect speaker_after(tab, "down") == "Eve" and tab.is_focused(css("#cell-4"))
  expect speaker_after(tab, "down down") == "Gia"
  expect speaker_after(tab, "up up up") == "Bea"
  expect speaker_after(tab, "right right") == "Dot"
  expect speaker_after(tab, "left left left left") == "Gia"
}

test "a digit is entered, ruled out with Shift, erased and undone" {
  tab = open_at_bea()
  tab.press("shift+2")
  expect cells(tab).starts_with("1 0–1 ")
  tab.press("1")
  expect cells(tab).starts_with("1 1 ")
  tab.press("backspace")
  tab.press("delete")
  expect cells(tab) == untouched
  tab.press("ctrl+z")
  expect cells(tab).starts_with("1 0–1 ")
  tab.press("ctrl+shift+z")
  expect cells(tab) == untouched
}

test "a digit that's too large is refused with the reason" {
  tab = open_at_bea()
  tab.press("3")
  expect tab.is_visible("Bea sees only 2 cells, so she can’t be 3.") and cells(tab) == untouched
}

test "a key that's held down rules its digit out just once" {
  tab = open_at_bea()
  tab.key_down("shift")
  tab.key_down("2")
  tab.key_repeat("2")
  expect cells(tab).starts_with("1 0–1 ")
}

test "holding H shows one hint, and doesn't play the whole hive" {
  tab = open_tab("/")
  tab.key_down("h")
  for _ in 0..20 { tab.key_repeat("h") }
  expect cells(tab) == untouched and tab.count(css(".hint")) == 1
}

test "holding Backspace erases the entry, and leaves the notes under it" {
  tab = open_at_bea()
  press_all(tab, "shift+2 1")
  tab.key_down("backspace")
  tab.key_repeat("backspace")
  expect cells(tab).starts_with("1 0–1 ")
}

// Bea has an entry with a note under it.
fn open_in_play(browser: Str) -> BrowserTab {
  tab = open_tab("/", browser: browser)
  choose(tab, "Bea")
  press_all(tab, "shift+2 1")
  tab
}

// A command that's added later is tried too, unless it's listed here.
const repeating: List<Action> = [:left, :right, :up, :down, :undo, :redo]

test "holding a key does what one press does, unless it walks the comb or the history" {
  keys = commands.filter(it => not repeating.has(it.id)).map(it => Text(it.keys)) + ["delete", "2"]
  key = keys[each(0..keys.size)]
  (held, pressed) = (open_in_play("held"), open_in_play("pressed"))
  pressed.press(key)
  held.key_down(key)
  for _ in 0..3 {
    held.key_repeat(key)
    expect held.screen() == pressed.screen()
  }
}

test "the arrows, Undo and Redo go on for as long as they're held" {
  tab = open_in_play("held")
  hold(tab, ["ctrl", "z"])
  expect cells(tab) == untouched
  hold(tab, ["ctrl", "shift", "z"])
  expect cells(tab).starts_with("1 1 ")
  for (arrow, name) in [("down", "Gia"), ("up", "Bea"), ("right", "Dot"), ("left", "Bea")] {
    hold(tab, [arrow])
    expect speaker_after(tab, "") == name
  }
}

// Holds the keys until the last has repeated once.
fn hold(tab: BrowserTab, keys: [Str]) {
  for key in keys { tab.key_down(key) }
  tab.key_repeat(keys[keys.size - 1])
  for key in keys { tab.key_up(key) }
}

test "the browser keeps its own shortcuts" {
  tab = open_at_bea()
  tab.press("ctrl+1")
  expect cells(tab) == untouched
}

test "H shows a hint and then marks it, or the player can type it in" {
  tab = open_at_bea()
  tab.press("h")
  tab.press("escape")
  expect tab.count(css(".hint")) == 0
  press_all(tab, "h h h 1")
  expect cells(tab) == "1 0–2 0–2 1 0–2 0–2 0" and tab.count(css(".hint")) == 0
}

test "the first key that a beginner presses can be the right one" {
  tab = open_tab("/")
  expect tab.texts(css(".so-far")) == ["As things stand, her count is 0."]
  tab.press("0")
  expect tab.texts(css(".cell[data-verdict=holds] .name")) == ["Gia"]
}

test "after H, a digit goes in the cell that has the focus" {
  tab = open_at_bea()
  press_all(tab, "h escape 0")
  expect tab.texts(css(".cell:focus .number")) == ["0"]
}

test "a cell that has the focus is always the selected one" {
  set_time_limit(2m)
  keys = commands.map(it => it.keys.replace("mod", "ctrl")) + ["0", "enter", "tab", "shift+tab"]
  var rng = random.new(each(0..4))
  tab = open_at_bea()
  for _ in 0..150 {
    match rng.below(8) {
      0 => tab.click(css("#cell-{rng.below(7)}"))

      // A right click, or a screen reader, gives a cell the focus without clicking it.
      1 => tab.focus(css("#cell-{rng.below(7)}"))
      2 => tab.click(if tab.is_enabled("Hint") { "Hint" } else { "Start over" })
      else => tab.press(keys[rng.below(keys.size)])
    }

    expect tab.count(css(".cell:focus:not([aria-pressed=true])")) == 0

    // Enter may have opened one.
    if tab.count(css("dialog")) > 0 { tab.press("escape") }
  }
}

test "by keys alone, a trial that has the answer only finishes the hive once it's kept" {
  tab = open_tab("/")
  press_all(tab, "right s 1")
  expect tab.is_visible("Ada has a starting number, which can’t be changed.")
  expect supposition(tab) is none

  press_all(tab, "right right s 2 left 1 right right 1 right 1 right 0 right 0")
  for _ in 0..2 {
    expect supposition(tab) == "Cy is 2" and tab.is_visible("7 of 7 reports are true")
    expect tab.count(css(".finale, .bee")) == 0 and picked_out(tab, "begun") == ["1"]
    tab.reload()
  }

  tab.press("k")
  expect tab.count(css(".finale")) == 1 and picked_out(tab, "solved") == ["1"]
  tab.press("ctrl+z")
  expect supposition(tab) == "Cy is 2" and tab.count(css(".finale")) == 0
  expect picked_out(tab, "solved") == ["1"]
}

test "a digit that can't be supposed is refused with the reason, and isn't entered instead" {
  tab = open_tab(queen_3)
  press_all(tab, "right right right right 0 right shift+2")
  real = cells(tab)
  press_all(tab, "s 2")
  expect tab.is_visible("2 is really ruled out for Fay, so a trial can’t bring it back.")
  press_all(tab, "s 3")
  expect tab.is_visible("Fay sees only 2 cells, so she can’t be 3.")
  press_all(tab, "left s 1")
  expect tab.is_visible("Eve is really filled, so a trial can’t change her.")
  expect cells(tab) == real and supposition(tab) is none

  press_all(tab, "left left left s 3")
  trying = cells(tab)
  press_all(tab, "right s 1")
  expect tab.is_visible("A hive has one trial at a time. End this one first.")
  expect cells(tab) == trying and supposition(tab) == "Bea is 3"
}

test "S waits for a digit, until the player does anything else" {
  tab = open_at_bea()
  tab.press("s")
  expect tab.is_visible("Press the digit to suppose for Bea, or Escape.")
  match each(0, 1, 2, 3, 4) {
    0 => tab.press("escape")
    1 => choose(tab, "Cy")
    2 => tab.click("Erase")
    3 => tab.click("Check")
    else => tab.click("Hint")
  }

  tab.press("1")
  expect supposition(tab) is none and cells(tab) != untouched
}

test "R waits for someone to be red, H marks a trial's steps, and D drops it" {
  tab = open_tab(queen_3)
  opening = cells(tab)
  press_all(tab, "right s 3 r")
  expect tab.is_visible("Nobody is red, so there’s nothing to rule out yet.")
  while not tab.is_visible("Rule it out") { press_all(tab, "h h") }

  // There's nothing to mark in a false report, so the second H just closes it.
  trying = cells(tab)
  press_all(tab, "h h")
  expect cells(tab) == trying and tab.count(css(".hint")) == 0
  tab.press("r")
  expect supposition(tab) is none and cell_of(tab, "Bea") == "0–2"
  press_all(tab, "ctrl+z d")
  expect supposition(tab) is none and cells(tab) == opening
}

test "C counts the wrong cells and not the red ones, and a second C clears them" {
  tab = open_tab("/")
  press_all(tab, "right right 1 right 2 right 1 right 1 right 0 right 1")
  expect red(tab) == ["Ada", "Gia"]
  tab.press("c")
  expect check_message(tab) == "1 cell is wrong."
  tab.press("c")
  expect cells(tab) == "1 1 2 1 1 0 0–2"
  press_all(tab, "c c")
  expect check_message(tab) == "No mistakes so far."
  tab.press("0")
  expect tab.count(css(".finale")) == 1 and tab.is_disabled("Check")
  tab.press("c")
  expect check_message(tab) is none
}

test "Check closes a hint, and Escape or an entry closes Check" {
  tab = open_tab(queen_3)
  enter(tab, "Bea", 1)
  tab.click("Hint")
  expect tab.count(css(".hint")) == 1
  expect check(tab) == "1 cell is wrong." and tab.count(css(".hint")) == 0
  tab.press("escape")
  expect check_message(tab) is none and cell_of(tab, "Bea") == "1"
  expect check(tab) == "1 cell is wrong."
  tab.click("Enter 2")
  expect check_message(tab) is none and cell_of(tab, "Bea") == "2"
  expect check(tab) == "No mistakes so far."
}

test "C only clears while the message offers that, and never in a trial" {
  tab = open_tab(queen_3)
  press_all(tab, "right 1 c {each("escape", "right left", "h", "right s 1 c c d")} c")
  expect check_message(tab) == "1 cell is wrong." and cell_of(tab, "Bea") == "1"
}

test "holding C counts the mistakes, and doesn't clear them" {
  tab = open_tab(queen_3)
  press_all(tab, "right 1")
  hold(tab, ["c"])
  expect check_message(tab) == "1 cell is wrong." and cell_of(tab, "Bea") == "1"
}
