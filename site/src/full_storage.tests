// Playing on while moves can't be saved, in one tab and in two.
import test_tabs { BrowserTab, css, open_tab }
import ./page_helpers { cell_of, check, enter, picked_out, queen_3 }

with test_tabs

const not_saved = "Your changes couldn't be saved on this device."

const worker_1 = "/?level=worker&hive=1"

fn lost_in(hive: Str) -> Text {
  "Another tab has changed {hive}, so your unsaved moves in {hive} were lost."
}

fn times_said(tab: BrowserTab, sentence: Str) -> Int {
  tab.screen().split_text(sentence).list().size - 1
}

fn cells_of(tab: BrowserTab, names: Str) -> Text {
  names.words().list().map(name => cell_of(tab, name)).join(" ")
}

fn finish(tab: BrowserTab) {
  while tab.is_enabled("Hint") {
    for key in ["h", "h"] { tab.press(key) }
  }
}

// In Queen 3, Eve's 0 is saved and Bea's 2 isn't. The storage is still full.
fn open_with_unsaved_move() -> BrowserTab {
  tab = open_tab(queen_3)
  enter(tab, "Eve", 0)
  tab.set_storage_full(true)
  enter(tab, "Bea", 2)
  expect times_said(tab, not_saved) == 1
  tab
}

test "after a failed save, a tab saves again, and keeps another's work in a different hive" {
  set_time_limit(2m)
  other = open_tab(worker_1)
  tab = open_with_unsaved_move()
  tab.set_storage_full(false)
  enter(other, "Bea", 1)
  tab.click("Dismiss")
  finish(tab)
  for each_tab in [tab, other] { each_tab.reload() }
  expect tab.count(css(".finale")) == 1 and picked_out(tab, "solved") == ["3"]
  expect cell_of(other, "Bea") == "1"
}

test "another tab's saved marks win over unsaved ones in the same hive, and the page says so" {
  other = open_tab(queen_3)
  tab = open_with_unsaved_move()
  tab.set_storage_full(false)
  enter(other, "Jo", 1)
  expect check(tab) == "1 cell is wrong." and cells_of(tab, "Eve Jo Bea") == "0 1 0–3"
  expect times_said(tab, lost_in("Queen 3")) == 1
  enter(tab, "Fay", 0)
  tab.reload()
  expect cells_of(tab, "Eve Fay Jo Bea") == "0 0 1 0–3"
}

test "a dismissed warning comes back, once, for the next move that can't be saved" {
  tab = open_with_unsaved_move()
  tab.click("Dismiss")
  expect times_said(tab, not_saved) == 0
  enter(tab, "Fay", 0)
  expect times_said(tab, not_saved) == 1
  tab.set_storage_full(false)
  enter(tab, "Jo", 0)
  expect times_said(tab, not_saved) == 0
  tab.reload()
  expect cells_of(tab, "Eve Bea Fay Jo") == "0 2 0 0"
}
