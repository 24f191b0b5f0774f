// Which hive is open, and its address.
import test_tabs { css, open_tab }
import ./page_helpers { cells, enter, press_all, untouched }

with test_tabs

test "an address opens its hive, and one that names none opens the first" {
  expect open_tab("/?level=worker&hive=12").is_visible("Hive 12")
  query = each("level=worker&hive=0", "level=worker&hive=38", "level=drone&hive=1", "hive=x")
  expect cells(open_tab("/?{query}")) == untouched
}

test "an address that names no hive becomes the last one's, so a reload doesn't change it" {
  tab = open_tab("/?level=worker&hive=2")
  enter(tab, "Ada", 0)
  tab.visit("/?level=hatchling&hive=5")
  tab.visit("/")
  open_tab("/?level=hatchling&hive=1").press("0")
  tab.reload()
  expect tab.title().starts_with("Worker 2 ") and tab.address() == "/?level=worker&hive=2"
  tab.back()
  expect tab.address() == "/?level=hatchling&hive=5"
}

test "whatever the address, it comes to name the hive that shows, in one step of the history" {
  tab = open_tab("/?level=hatchling&hive=5")
  last = each(1, 5)
  if last == 5 { press_all(tab, "h h") }

  tab.visit("/?level=hatchling&hive=9")
  tab.visit(
    each("/", "/?level=queen&hive=99", "/?level=drone&hive=1", "/?level=queen", "/?hive=2", "/#top")
  )
  named = "/?level=hatchling&hive={last}"
  expect tab.address() == named and tab.title().starts_with("Hatchling {last} ")
  tab.back()
  expect tab.address() == "/?level=hatchling&hive=9" and tab.is_visible("Hive 9")
  press_all(tab, "h h")
  tab.forward()
  expect tab.address() == named and tab.title().starts_with("Hatchling {last} ")
}

test "nothing of one hive is carried to another" {
  tab = open_tab("/")
  tab.click("Forager")
  enter(tab, "Zoe", 1)
  tab.click("Hint")
  tab.back()
  expect cells(tab) == untouched and tab.is_disabled("Undo") and tab.count(css(".hint")) == 0
  tab.forward()
  expect cells(tab).ends_with(" 1")
}
