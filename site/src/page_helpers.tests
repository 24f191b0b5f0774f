import test_tabs { BrowserTab, css, open_blank_tab, open_tab }

// Presses each key in turn, as in "right s 1".
pub fn press_all(tab: BrowserTab, keys: Str) {
  for key in keys.words() { tab.press(key) }
}

pub fn choose(tab: BrowserTab, name: Str) { tab.click(css(".cell .name", text: name)) }

pub fn enter(tab: BrowserTab, name: Str, digit: Int) {
  choose(tab, name)
  tab.click("Enter {digit}")
}

pub fn rule_out(tab: BrowserTab, name: Str, digit: Int) {
  choose(tab, name)
  tab.click("Rule out {digit}")
}

// What each cell shows, in reading order.
pub fn cells(tab: BrowserTab) -> Text { tab.texts(css(".cell :is(.number, .limits)")).join(" ") }

// What a hive shows in a browser that has nothing saved.
pub fn opening_board(address: Str) -> Text { cells(open_tab(address, browser: "another")) }

pub const untouched = "1 0–2 0–2 0–1 0–2 0–2 0–2"

pub fn solve_first_hive(tab: BrowserTab) {
  for (name, digit) in [("Bea", 1), ("Cy", 2), ("Dot", 1), ("Eve", 1), ("Fay", 0), ("Gia", 0)] {
    enter(tab, name, digit)
  }
}

// The numbers of the open level's hives that the picker gives this status.
pub fn picked_out(tab: BrowserTab, status: Str) -> List<Text> {
  tab.click(css(".extras > :first-child"))
  numbers = tab.texts(css("[data-status={status}]"))
  tab.press("escape")
  numbers
}

// Answers the question that Start over asks.
pub fn agree(tab: BrowserTab) { tab.click(css("dialog button", text: "Start over")) }

pub const queen_3 = "/?level=queen&hive=3"
pub const worker_1 = "/?level=worker&hive=1"

pub fn suppose(tab: BrowserTab, name: Str, digit: Int) {
  choose(tab, name)
  tab.click("Suppose {digit}")
}

// What the page says is supposed, as in "Bea is 3".
pub fn supposition(tab: BrowserTab) -> Text? { tab.texts(css(".trial-bar b")).first() }

// What one member's cell shows.
pub fn cell_of(tab: BrowserTab, name: Str) -> Text {
  at = tab.texts(css(".cell .name")).find(name) else panic("there's no {name}")
  tab.texts(css(".cell :is(.number, .limits)"))[at]
}

// What some members' cells show, as in `cells_of(tab, "Bea Cy")`.
pub fn cells_of(tab: BrowserTab, names: Str) -> Text {
  names.words().list().map(name => cell_of(tab, name)).join(" ")
}

// The members whose reports are false.
pub fn red(tab: BrowserTab) -> List<Text> { tab.texts(css(".cell[data-verdict=broken] .name")) }

pub fn times_said(tab: BrowserTab, sentence: Str) -> Int {
  tab.screen().split_text(sentence).list().size - 1
}

// What Check's message says, if it shows.
pub fn check_message(tab: BrowserTab) -> Text? { tab.texts(css(".check-bar p")).first() }

pub fn check(tab: BrowserTab) -> Text? {
  tab.click("Check")
  check_message(tab)
}

// Whether each of these is wholly in the window, which has been scrolled nowhere.
pub fn are_in_sight(tab: BrowserTab, selector: Str, width: Int, height: Int) -> Bool {
  boxes = tab.bounding_boxes(css(selector))
  not boxes.is_empty() and tab.bounding_box(css(".masthead")).y == 0.0 and boxes.all(box => {
    box.x >= 0.0 and box.x + box.width <= F64(width) and box.y + box.height <= F64(height)
  })
}

pub fn open_on_screen(address: Str, width: Int, height: Int, has_touch: Bool) -> BrowserTab {
  tab = open_blank_tab()
  if has_touch { tab.add_touch_screen() }
  tab.resize(width, height)
  tab.visit(address)
  tab
}

pub const digit_keys = ".key, .strike, .suppose"

pub const not_saved = "Your changes couldn't be saved on this device."

// Every warning of damage has these words.
pub const unread = "couldn’t be read"

pub const all_lost = "Your saved marks couldn’t be read, so every hive starts afresh."

// This isn't taken from the page's code, since a change of key would lose everyone's marks.
const save_key = "hive-counts-itself"

pub fn save_of(tab: BrowserTab) -> Text {
  tab.stored(:local, save_key) else panic("nothing is saved")
}

// The copy that the page has kept of a damaged save.
pub fn kept_copy(tab: BrowserTab) -> Text? { tab.stored(:local, "{save_key}.unread") }

// Writes the save as another tab would. A tab that's frozen, or left for another site and come back
// to, doesn't hear of that.
pub fn store_save(tab: BrowserTab, save: Str?, is_heard: Bool = true) {
  tab.store(:local, save_key, save, is_heard: is_heard)
}

// Gives one tab's save to a tab in another browser, as if they shared their storage.
pub fn pass_on(from: BrowserTab, to: BrowserTab, is_heard: Bool) {
  store_save(to, save_of(from), is_heard: is_heard)
}

pub fn open_with(save: Str, address: Str) -> BrowserTab {
  tab = open_tab("/")
  store_save(tab, save, is_heard: false)
  tab.visit(address)
  tab
}
