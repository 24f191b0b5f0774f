import test_tabs { BrowserTab, css, open_blank_tab }

pub fn choose(tab: BrowserTab, name: Str) { tab.click(css(".cell .name", text: name)) }

pub fn enter(tab: BrowserTab, name: Str, digit: Int) {
  choose(tab, name)
  tab.click("Enter {digit}")
}

pub fn rule_out(tab: BrowserTab, name: Str, digit: Int) {
  choose(tab, name)
  tab.click("Rule out {digit}")
}

// What each cell shows, in reading order.
pub fn cells(tab: BrowserTab) -> Text { tab.texts(css(".cell :is(.number, .limits)")).join(" ") }

pub const untouched = "1 0–2 0–2 0–1 0–2 0–2 0–2"

pub fn solve_first_hive(tab: BrowserTab) {
  for (name, digit) in [("Bea", 1), ("Cy", 2), ("Dot", 1), ("Eve", 1), ("Fay", 0), ("Gia", 0)] {
    enter(tab, name, digit)
  }
}

// The numbers of the open level's hives that the picker gives this status.
pub fn picked_out(tab: BrowserTab, status: Str) -> List<Text> {
  tab.click(css(".extras > :first-child"))
  numbers = tab.texts(css("[data-status={status}]"))
  tab.press("escape")
  numbers
}

// Answers the question that Start over asks.
pub fn agree(tab: BrowserTab) { tab.click(css("dialog button", text: "Start over")) }

pub const queen_3 = "/?level=queen&hive=3"

pub fn suppose(tab: BrowserTab, name: Str, digit: Int) {
  choose(tab, name)
  tab.click("Suppose {digit}")
}

// What the page says is supposed, as in "Bea is 3".
pub fn supposition(tab: BrowserTab) -> Text? { tab.texts(css(".trial-bar b")).first() }

// What one member's cell shows.
pub fn cell_of(tab: BrowserTab, name: Str) -> Text {
  at = tab.texts(css(".cell .name")).find(name) else panic("there's no {name}")
  tab.texts(css(".cell :is(.number, .limits)"))[at]
}

// What Check's message says, if it shows.
pub fn check_message(tab: BrowserTab) -> Text? { tab.texts(css(".check-bar p")).first() }

pub fn check(tab: BrowserTab) -> Text? {
  tab.click("Check")
  check_message(tab)
}

// Whether each of these is wholly in the window, which has been scrolled nowhere.
pub fn are_in_sight(tab: BrowserTab, selector: Str, width: Int, height: Int) -> Bool {
  boxes = tab.bounding_boxes(css(selector))
  not boxes.is_empty() and tab.bounding_box(css(".masthead")).y == 0.0 and boxes.all(box => {
    box.x >= 0.0 and box.x + box.width <= F64(width) and box.y + box.height <= F64(height)
  })
}

pub fn open_on_screen(address: Str, width: Int, height: Int, has_touch: Bool) -> BrowserTab {
  tab = open_blank_tab()
  if has_touch { tab.add_touch_screen() }
  tab.resize(width, height)
  tab.visit(address)
  tab
}

pub const digit_keys = ".key, .strike, .suppose"

pub const not_saved = "Your changes couldn't be saved on this device."
