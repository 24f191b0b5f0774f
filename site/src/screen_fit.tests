// How the page fits a screen. Hints, Check's message and refusals each have a file of their own.
import test_tabs { css, open_tab }
import ./page_helpers { are_in_sight, open_on_screen, press_all, times_said, worker_1 }

with test_tabs

test "the largest comb and its keypad fit a phone" {
  tab = open_tab("/?level=forager&hive=1")
  tab.resize(360, 740)
  expect not tab.overflows_horizontally(css("html"))
  keypad = tab.bounding_box(css(".keypad"))
  expect keypad.y + keypad.height <= 740.0
}

test "on a phone, either way up, the board, the keys and a trial's endings need no scrolling" {
  set_time_limit(2m)
  (width, height) = each((390, 800), (844, 390))
  tab = open_tab("/?level={each("hatchling", "worker", "forager", "queen")}&hive=1")
  tab.resize(width, height)
  expect are_in_sight(tab, ".board, .key, .strike, .suppose", width, height)

  press_all(tab, "s 1")
  while not tab.is_visible("Rule it out") { press_all(tab, "right 0") }

  expect tab.count(css(".strike")) > 0 and tab.count(css(".trial-bar button")) == 3
  expect are_in_sight(tab, ".board, .key, .strike, .trial-bar button", width, height)
}

test "the toolbar fits a touch screen, whose buttons are larger, at any width" {
  tab = open_on_screen("/", 1280, 800, true)
  for width in [320, 385, 833, 1152] {
    tab.resize(width, 800)
    expect not tab.overflows_horizontally(css(".panel"))
      and are_in_sight(tab, ".toolbar", width, 800)
  }
}

test "the opening words show on a wide screen, and on a phone just at the first level" {
  (width, height) = each((1280, 800), (390, 800), (844, 390))
  tab = open_on_screen("/", width, height, false)
  expect times_said(tab, "A hive mind is trying to introduce itself") == 1
  expect are_in_sight(tab, ".lede", width, height)
  tab.visit(worker_1)
  expect tab.is_visible(css(".lede")) == (width == 1280)
}
