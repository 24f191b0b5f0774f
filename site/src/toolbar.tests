import test_tabs { BrowserTab, css, open_tab }
import ./page_helpers { cells, enter, picked_out, solve_first_hive, untouched }

with test_tabs

fn is_asking(tab: BrowserTab) -> Bool { tab.count(css("dialog")) == 1 }

const with_gia = "1 0–2 0–2 0–1 0–2 0–2 0"

test "one stray press of Start over loses nothing" {
  tab = open_tab("/")
  enter(tab, "Gia", 0)
  tab.click("Start over")
  tab.reload()
  expect cells(tab) == with_gia
}

test "Start over asks, Escape declines, and agreeing can be undone" {
  tab = open_tab("/")
  enter(tab, "Gia", 0)
  tab.click("Start over")
  expect is_asking(tab) and tab.is_visible("Start Hatchling 1 over?")
  for key in ["2", "escape"] { tab.press(key) }
  expect not is_asking(tab) and cells(tab) == with_gia
  tab.reload()
  expect cells(tab) == with_gia

  tab.click("Start over")
  tab.click(css("dialog button", text: "Start over"))
  expect not is_asking(tab) and cells(tab) == untouched
  tab.click("Undo")
  expect cells(tab) == with_gia
}

test "a finished hive starts over without asking, and an untouched one is left as it is" {
  tab = open_tab("/")
  solve_first_hive(tab)
  tab.click("Start over")
  expect not is_asking(tab) and cells(tab) == untouched and picked_out(tab, "solved") == ["1"]

  save = tab.stored(:local, "hive-counts-itself")
  tab.click("Start over")
  expect not is_asking(tab) and tab.stored(:local, "hive-counts-itself") == save
  tab.click("Undo")
  expect cells(tab) == "1 1 2 1 1 0 0"
}
