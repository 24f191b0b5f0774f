// How a hint fits a phone.
import test_tabs { BoundingBox, BrowserTab, css, open_tab, wait }
import ./page_helpers { are_in_sight, open_on_screen, press_all }

with test_tabs

const phones: List<(Int, Int)> = [(390, 800), (844, 390)]

fn bottom(box: BoundingBox) -> F64 { box.y + box.height }

// The board, the conclusion and its buttons show as the page stands, and still do once the hint has
// been scrolled to the end of its reason.
fn expect_fit(tab: BrowserTab, width: Int, height: Int) {
  always_shown = ".board, .conclusion, .hint footer button, .trial-bar button"
  expect are_in_sight(tab, always_shown, width, height)
  expect tab.bounding_box(css(".hint h2")).y >= tab.bounding_box(css(".hint")).y
  if tab.count(css(".report.shown")) == 0 { return }

  footer = tab.bounding_box(css(".hint footer"))
  if bottom(tab.bounding_box(css(".report.shown"))) <= footer.y { return }
  tab.scroll_by(css(".hint h2"), 0.0, 1000.0)
  wait(1s)
  expect bottom(tab.bounding_box(css(".report.shown"))) <= footer.y
  expect are_in_sight(tab, always_shown, width, height)
}

test "on a phone, each of a circle's reports has a button, and the conclusion covers none" {
  (width, height) = phones[each(0, 1)]
  tab = open_tab("/?level=queen&hive=3")
  tab.resize(width, height)
  press_all(tab, "h ".repeat(17))
  expect tab.texts(css(".pager button")) == ["1. Lee", "2. Mae"]
  for (button, name) in [("2. Mae", "Mae"), ("1. Lee", "Lee")] {
    tab.click(button)
    expect tab.texts(css(".speaking .name")) == [name]
      and tab.has_text(css(".report.shown"), button)
    expect are_in_sight(tab, ".board, .pager, .report.shown, .hint footer", width, height)
    expect not tab.bounding_box(css(".report.shown"))
      .overlaps(tab.bounding_box(css(".hint footer")))
  }
}

test "on a touch phone, a circle shows its conclusion and “Mark it”, whichever report is chosen" {
  set_time_limit(2m)
  (width, height) = phones[each(0, 1)]
  tab = open_on_screen("/?level=queen&hive=6", width, height, true)
  tab.tap("Hint")
  press_all(tab, "h ".repeat(8))
  tab.tap(each("1. Ada", "2. Ola"))
  expect tab.texts(css(".conclusion")) == ["So Ada can’t be 4. She’s between 0 and 3."]
  expect_fit(tab, width, height)
}

// An address, and the keys that come before the first hint. They make mistakes, or start a trial.
const openings: List<(Text, Text)> = [
  ("/?level=hatchling&hive=1", "2 right right 0 right 0"),
  ("/?level=hatchling&hive=1", "s 1"),
  ("/?level=forager&hive=1", "s 1"),
  ("/?level=queen&hive=3", "right s 1"),
  ("/?level=queen&hive=6", "0 right 0"),
]

test "on a touch phone, every hint fits, and all of each report can be read" {
  set_time_limit(8m)
  (width, height) = phones[each(0, 1)]
  (address, keys) = openings[each(0..openings.size)]
  tab = open_on_screen(address, width, height, true)
  press_all(tab, keys)
  tab.tap("Hint")
  while tab.count(css(".hint")) == 1 {
    expect_fit(tab, width, height)
    for report in tab.texts(css(".pager [aria-pressed=false]")) {
      tab.scroll_by(css(".report.shown .reason"), 0.0, -1000.0)
      wait(1s)
      tab.tap(report)
      expect_fit(tab, width, height)
    }

    if not tab.is_visible("Mark it") { break }
    tab.tap("Mark it and hint again")
  }
}
