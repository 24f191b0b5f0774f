import test_tabs { css, open_tab }
import ./page_helpers { cells, enter, picked_out, solve_first_hive, untouched }

with test_tabs

test "the picker shows which hives are solved and begun, and opens one" {
  tab = open_tab("/")
  solve_first_hive(tab)
  tab.visit("/?level=hatchling&hive=2")
  enter(tab, "Ada", 0)
  tab.click("Hive 2")
  expect tab.texts(css("[data-status=solved]")) == ["1"]
  expect tab.texts(css("[data-status=begun]")) == ["2"]
  expect tab.is_visible("1 of 37 solved")
  tab.click("Hive 30, untried")
  expect tab.is_visible("Hive 30") and tab.count(css("dialog")) == 0
}

test "by any route, a hive is untried just while it's at its opening board" {
  set_time_limit(2m)
  tab = open_tab("/")
  route = each(
    "0 ctrl+z ctrl+shift+z backspace ctrl+z ctrl+shift+z",
    "shift+1 shift+1",
    "shift+1 shift+2 delete",
    "shift+1 1 backspace",
    "shift+1 0 backspace backspace",
    "2 shift+2 shift+2",
    "h h backspace",
  )
  for key in route.words() {
    tab.press(key)
    expect picked_out(tab, if cells(tab) == untouched { "untried" } else { "begun" }).has("1")
  }

  tab.reload()
  expect cells(tab) == untouched and picked_out(tab, "untried").has("1")
}
