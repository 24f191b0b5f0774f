import test_tabs { BrowserTab, css, open_tab }
import ./page_helpers { cells, enter, picked_out, solve_first_hive, untouched }

with test_tabs

const some_lost =
  "Some of your saved marks couldn’t be read, so the hives that had them start afresh."

const all_lost = "Your saved marks couldn’t be read, so every hive starts afresh."

fn save_of(tab: BrowserTab) -> Text {
  tab.stored(:local, "hive-counts-itself") else panic("nothing is saved")
}

fn kept_copy(tab: BrowserTab) -> Text? { tab.stored(:local, "hive-counts-itself.unread") }

fn warnings(tab: BrowserTab) -> Int { tab.screen().split_text("couldn’t be read").list().size - 1 }

test "a damaged record costs only its own hive, and the page says so" {
  tab = open_tab("/")
  solve_first_hive(tab)
  tab.visit("/?level=forager&hive=1")
  enter(tab, "Ada", 2)
  tab.visit("/?level=worker&hive=2")
  opening = cells(tab)
  enter(tab, "Ada", 0)

  save = save_of(tab)
  start = `"worker-2":{"marks":[{"entry":0,"notes":`
  (before, some(notes)) = save.cut_text(start) else panic("Worker 2 isn't saved")
  damaged = before + start + `"x"` + (notes.cut('}').1 else panic("the notes don't end"))
  tab.store(:local, "hive-counts-itself", damaged, is_heard: false)
  tab.reload()
  expect cells(tab) == opening
  is_told = tab.is_visible(some_lost)

  enter(tab, "Ada", 0)
  tab.reload()
  expect cells(tab).starts_with("0 ") and warnings(tab) == 0 and kept_copy(tab) == damaged
  tab.visit("/?level=hatchling&hive=1")
  expect tab.count(css(".finale")) == 1 and picked_out(tab, "solved") == ["1"]
  tab.visit("/?level=forager&hive=1")
  expect cells(tab).starts_with("2 ")
  expect is_told
}

test "a save that can't be read at all is set aside whole, and the page says so" {
  tab = open_tab("/")
  solve_first_hive(tab)
  damaged = each(`{`, "", "[]", `{"records":7}`)
  tab.store(:local, "hive-counts-itself", damaged, is_heard: false)
  tab.reload()
  expect cells(tab) == untouched and picked_out(tab, "untried").size == 37
  expect tab.is_visible(all_lost)

  enter(tab, "Gia", 0)
  tab.reload()
  expect cells(tab).ends_with(" 0") and warnings(tab) == 0 and kept_copy(tab) == damaged
}
