import test_tabs { css, open_blank_tab, open_tab }
import ./page_helpers { are_in_sight, press_all }

with test_tabs

test "the first hive shows each member's question, and her number or its limits" {
  tab = open_tab("/")
  expect tab.texts(css(".cell .name")) == ["Ada", "Bea", "Cy", "Dot", "Eve", "Fay", "Gia"]
  expect tab.texts(css(".cell .question"))
    == ["odd", "zeros", "odd", "larger", "larger", "twos", "twos"]
  expect tab.texts(css(".cell :is(.number, .limits)"))
    == ["1", "0–2", "0–2", "0–1", "0–2", "0–2", "0–2"]
  expect tab.texts(css(".starter .name")) == ["Ada"]
}

test "choosing a member marks her line, and who on it might count" {
  tab = open_tab("/")
  tab.click(css("#cell-5"))
  expect tab.texts(css("[data-standing] .name")) == ["Bea", "Dot"]
  expect tab.texts(css("[data-standing=possible] .name")) == ["Bea"]
  expect tab.attribute(css(".beam"), "transform") == "translate(-50.0 86.6) rotate(300)"
  expect tab.attribute(css(".beam rect"), "width") == "250"
  expect tab.attribute(css("#cell-5 .pointer"), "transform") == "rotate(300)"
}

test "a screen reader is told each member's number, question and verdict" {
  tab = open_tab("/")
  tab.press("0")
  expect tab.attribute(css("#cell-3"), "aria-label")
    == "Dot is 0 or 1, and counts the numbers larger than hers to the west"
  expect tab.attribute(css("#cell-6"), "aria-label")
    == "Gia is 0, and counts the twos to the north-west. Her report is true"
}

test "the largest comb and its keypad fit a phone" {
  tab = open_tab("/?level=forager&hive=1")
  tab.resize(360, 740)
  expect not tab.overflows_horizontally(css("html"))
  keypad = tab.bounding_box(css(".keypad"))
  expect keypad.y + keypad.height <= 740.0
}

test "on a phone, either way up, the board, the keys and a trial's endings need no scrolling" {
  set_time_limit(2m)
  (width, height) = each((390, 800), (844, 390))
  tab = open_tab("/?level={each("hatchling", "worker", "forager", "queen")}&hive=1")
  tab.resize(width, height)
  expect are_in_sight(tab, ".board, .key, .strike, .suppose", width, height)

  press_all(tab, "s 1")
  while not tab.is_visible("Rule it out") { press_all(tab, "right 0") }

  expect tab.count(css(".strike")) > 0 and tab.count(css(".trial-bar button")) == 3
  expect are_in_sight(tab, ".board, .key, .strike, .trial-bar button", width, height)
}

test "on a phone, either way up, Check's message and its button need no scrolling" {
  set_time_limit(2m)
  (width, height) = each((390, 800), (844, 390))
  tab = open_blank_tab()
  if each(false, true) { tab.add_touch_screen() }
  tab.resize(width, height)
  for level in ["hatchling", "worker", "forager", "queen"] {
    tab.visit("/?level={level}&hive=1")
    press_all(tab, "1 right 0 right 0")
    tab.click("Check")
    expect tab.is_visible("Clear mistakes")
    expect are_in_sight(tab, ".board, .toolbar button, .check-bar, .key, .strike", width, height)
  }
}

test "the toolbar fits a touch screen, whose buttons are larger, at any width" {
  tab = open_blank_tab()
  tab.add_touch_screen()
  tab.visit("/")
  for width in [320, 385, 833, 1152] {
    tab.resize(width, 800)
    expect not tab.overflows_horizontally(css(".panel"))
      and are_in_sight(tab, ".toolbar", width, 800)
  }
}

test "on a phone, each of a circle's reports has a button, and the conclusion covers none" {
  (width, height) = each((390, 800), (844, 390))
  tab = open_tab("/?level=queen&hive=3")
  tab.resize(width, height)
  press_all(tab, "h ".repeat(17))
  expect tab.texts(css(".pager button")) == ["1. Lee", "2. Mae"]
  for (button, name) in [("2. Mae", "Mae"), ("1. Lee", "Lee")] {
    tab.click(button)
    expect tab.texts(css(".speaking .name")) == [name]
      and tab.has_text(css(".report.shown"), button)
    expect are_in_sight(tab, ".board, .pager, .report.shown, .hint footer", width, height)
    expect not tab.bounding_box(css(".report.shown"))
      .overlaps(tab.bounding_box(css(".hint footer")))
  }
}

test "nothing that a player does at random breaks the page" {
  set_time_limit(4m)
  open_tab(each("/", "/?level=worker&hive=2")).run_random_steps(80)
}
