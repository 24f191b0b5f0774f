import test_tabs { css, open_tab }
import ./page_helpers { cells, untouched }

with test_tabs

test "each example's number is the count of what it marks" {
  tab = open_tab("/")
  tab.click("How to play")
  expect tab.texts(css("figure .number")) == ["3", "1", "2"]
  expect tab.texts(css(".asks-odd .counted")) == ["3", "1", "3"]
  expect tab.texts(css(".asks-equal .counted")) == ["2"]
  expect tab.texts(css(".asks-larger .counted")) == ["3", "3"]
}

test "keys don't reach the comb behind the help" {
  tab = open_tab("/")
  tab.click("How to play")
  tab.press("1")
  tab.press("escape")
  expect tab.count(css("dialog")) == 0 and cells(tab) == untouched
}

test "it explains a trial, its endings and its keys" {
  tab = open_tab("/")
  tab.click("How to play")
  expect tab.texts(css(".help li b")) == ["Drop", "Keep", "Rule it out"]
  tab.click(css("summary"))
  expect tab.is_visible("Suppose the next digit") and tab.is_visible("Keep the trial")
}

test "it explains Check, and its key" {
  tab = open_tab("/")
  tab.click("How to play")
  expect tab.has_text(css(".help"), "Check, or C, says how many cells are wrong")
  tab.click(css("summary"))
  expect tab.is_visible("Check, or clear mistakes")
}
