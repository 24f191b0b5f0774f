// Saves that earlier releases wrote.
import test_tabs { css }
import ./page_helpers {
  cell_of, cells, enter, kept_copy, open_with, opening_board, queen_3, supposition, times_said,
  unread,
}

with test_tabs

// The page wrote these before Queen 12 and 16 were replaced. Ada is 2 in Queen 3 in the first, and
// in Queen 16 in the second.
const queen_12_solved: [u8] = embed "old_saves/queen_12_solved.json"
const queen_16_begun: [u8] = embed "old_saves/queen_16_begun.json"

test "a solved hive's replacement opens untouched and stays solved, and other marks are kept" {
  tab = open_with(queen_12_solved.utf8_lossy(), "/?level=queen&hive=12")
  expect cells(tab) == opening_board("/?level=queen&hive=12")
  enter(tab, "Ada", 1)
  tab.click("Hive 12")
  expect tab.texts(css("[data-status=solved]")) == ["12"]
  expect tab.is_visible("1 of 37 solved")
  tab.click("Hive 3, begun")
  expect cells(tab).starts_with("2 0–3 ")
}

test "a begun hive's replacement is untried, until marks are made in it" {
  tab = open_with(queen_16_begun.utf8_lossy(), "/?level=queen&hive=16")
  expect cells(tab) == opening_board("/?level=queen&hive=16")
  tab.click("Hive 16")
  tab.click("Hive 16, untried")
  enter(tab, "Bea", 1)
  played = cells(tab)
  expect played.starts_with("0–2 1 ")
  tab.reload()
  expect cells(tab) == played
  tab.click("Hive 16")
  expect tab.texts(css("[data-status=begun]")) == ["16"]
}

// The last release without trials wrote this, with Eve at 0 in Queen 3.
const before_trials: [u8] = embed "old_saves/queen_3_before_trials.json"

test "a save from before trials opens with no trial and no warning" {
  tab = open_with(before_trials.utf8_lossy(), queen_3)
  expect cell_of(tab, "Eve") == "0" and supposition(tab) is none
  expect times_said(tab, unread) == 0 and kept_copy(tab) is none
}
