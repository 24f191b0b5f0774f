import test_tabs { css, open_tab }
import ./page_helpers { cells, untouched }

with test_tabs

test "each example's number is the count of what it marks" {
  tab = open_tab("/")
  tab.click("How to play")
  expect tab.texts(css("figure .number")) == ["3", "1", "2"]
  expect tab.texts(css(".asks-odd .counted")) == ["3", "1", "3"]
  expect tab.texts(css(".asks-equal .counted")) == ["2"]
  expect tab.texts(css(".asks-larger .counted")) == ["3", "3"]
}

test "keys don't reach the comb behind the help" {
  tab = open_tab("/")
  tab.click("How to play")
  tab.press("1")
  tab.press("escape")
  expect tab.count(css("dialog")) == 0 and cells(tab) == untouched
}
