import random
import test_tabs { BrowserTab, css, open_tab }
import ./page_helpers { cells, choose, untouched }

with test_tabs

fn open_at_bea() -> BrowserTab {
  tab = open_tab("/")
  choose(tab, "Bea")
  tab
}

fn speaker_after(tab: BrowserTab, keys: Str) -> Text {
  for key in keys.words() { tab.press(key) }
  tab.texts(css(".speaking .name")).join("")
}

test "the arrows walk the comb, and stop at its top and bottom" {
  tab = open_at_bea()
  expect speaker_after(tab, "") == "Bea"
  expect speaker_after(tab, "down") == "Eve" and tab.is_focused(css("#cell-4"))
  expect speaker_after(tab, "down down") == "Gia"
  expect speaker_after(tab, "up up up") == "Bea"
  expect speaker_after(tab, "right right") == "Dot"
  expect speaker_after(tab, "left left left left") == "Gia"
}

test "a digit is entered, ruled out with Shift, erased and undone" {
  tab = open_at_bea()
  tab.press("shift+2")
  expect cells(tab).starts_with("1 0–1 ")
  tab.press("1")
  expect cells(tab).starts_with("1 1 ")
  tab.press("backspace")
  tab.press("delete")
  expect cells(tab) == untouched
  tab.press("ctrl+z")
  expect cells(tab).starts_with("1 0–1 ")
  tab.press("ctrl+shift+z")
  expect cells(tab) == untouched
}

test "a digit that's too large is refused with the reason" {
  tab = open_at_bea()
  tab.press("3")
  expect tab.is_visible("Bea sees only 2 cells, so she can’t be 3.") and cells(tab) == untouched
}

test "a key that's held down rules its digit out just once" {
  tab = open_at_bea()
  tab.key_down("shift")
  tab.key_down("2")
  tab.key_repeat("2")
  expect cells(tab).starts_with("1 0–1 ")
}

test "holding H shows one hint, and doesn't play the whole hive" {
  tab = open_tab("/")
  tab.key_down("h")
  for _ in 0..20 { tab.key_repeat("h") }
  expect cells(tab) == untouched and tab.count(css(".hint")) == 1
}

test "holding Backspace erases the entry, and leaves the notes under it" {
  tab = open_at_bea()
  for key in ["shift+2", "1"] { tab.press(key) }
  tab.key_down("backspace")
  tab.key_repeat("backspace")
  expect cells(tab).starts_with("1 0–1 ")
}

// Bea has an entry with a note under it.
fn open_in_play(browser: Str) -> BrowserTab {
  tab = open_tab("/", browser: browser)
  choose(tab, "Bea")
  for key in ["shift+2", "1"] { tab.press(key) }
  tab
}

// A command that's added later is tried too, unless it's listed here.
const repeating: List<Action> = [:left, :right, :up, :down, :undo, :redo]

test "holding a key does what one press does, unless it walks the comb or the history" {
  keys = commands.filter(it => not repeating.has(it.id)).map(it => Text(it.keys)) + ["delete", "2"]
  key = keys[each(0..keys.size)]
  (held, pressed) = (open_in_play("held"), open_in_play("pressed"))
  pressed.press(key)
  held.key_down(key)
  for _ in 0..3 {
    held.key_repeat(key)
    expect held.screen() == pressed.screen()
  }
}

test "the arrows, Undo and Redo go on for as long as they're held" {
  tab = open_in_play("held")
  hold(tab, ["ctrl", "z"])
  expect cells(tab) == untouched
  hold(tab, ["ctrl", "shift", "z"])
  expect cells(tab).starts_with("1 1 ")
  for (arrow, name) in [("down", "Gia"), ("up", "Bea"), ("right", "Dot"), ("left", "Bea")] {
    hold(tab, [arrow])
    expect speaker_after(tab, "") == name
  }
}

// Holds the keys until the last has repeated once.
fn hold(tab: BrowserTab, keys: [Str]) {
  for key in keys { tab.key_down(key) }
  tab.key_repeat(keys[keys.size - 1])
  for key in keys { tab.key_up(key) }
}

test "the browser keeps its own shortcuts" {
  tab = open_at_bea()
  tab.press("ctrl+1")
  expect cells(tab) == untouched
}

test "H shows a hint and then marks it, or the player can type it in" {
  tab = open_at_bea()
  tab.press("h")
  tab.press("escape")
  expect tab.count(css(".hint")) == 0
  for key in ["h", "h", "h", "1"] { tab.press(key) }
  expect cells(tab) == "1 0–2 0–2 1 0–2 0–2 0" and tab.count(css(".hint")) == 0
}

test "the first key that a beginner presses can be the right one" {
  tab = open_tab("/")
  expect tab.texts(css(".so-far")) == ["As things stand, her count is 0."]
  tab.press("0")
  expect tab.texts(css(".cell[data-verdict=holds] .name")) == ["Gia"]
}

test "after H, a digit goes in the cell that has the focus" {
  tab = open_at_bea()
  for key in ["h", "escape", "0"] { tab.press(key) }
  expect tab.texts(css(".cell:focus .number")) == ["0"]
}

test "a cell that has the focus is always the selected one" {
  set_time_limit(2m)
  keys = commands.map(it => it.keys.replace("mod", "ctrl")) + ["0", "enter", "tab", "shift+tab"]
  var rng = random.new(each(0..4))
  tab = open_at_bea()
  for _ in 0..150 {
    match rng.below(8) {
      0 => tab.click(css("#cell-{rng.below(7)}"))

      // A right click, or a screen reader, gives a cell the focus without clicking it.
      1 => tab.focus(css("#cell-{rng.below(7)}"))
      2 => tab.click(if tab.is_enabled("Hint") { "Hint" } else { "Start over" })
      else => tab.press(keys[rng.below(keys.size)])
    }

    expect tab.count(css(".cell:focus:not([aria-pressed=true])")) == 0

    // Enter may have opened one.
    if tab.count(css("dialog")) > 0 { tab.press("escape") }
  }
}
