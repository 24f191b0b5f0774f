import test_tabs { BoundingBox, BrowserTab, css, open_tab, wait }
import ./page_helpers {
  agree, are_in_sight, cell_of, cells_of, check, check_message, choose, digit_keys, enter,
  open_on_screen, picked_out, press_all, queen_3, red, rule_out, save_of, suppose, supposition,
}

with test_tabs

test "with no mistake there's nothing to clear, and Check is no move" {
  tab = open_tab(queen_3)
  expect check(tab) == "No mistakes so far." and not tab.is_visible("Clear mistakes")
  expect tab.is_disabled("Undo") and picked_out(tab, "untried").has("3")
  enter(tab, "Bea", 2)
  enter(tab, "Eve", 0)
  expect check(tab) == "No mistakes so far."
}

// All that's drawn of each cell's state.
fn looks(tab: BrowserTab) -> List<Text> {
  names = ["class", "aria-label", "aria-pressed", "data-verdict", "data-standing"]
  List.filled_by(19, cell => cell).flat_map(cell => {
    names.map(name => tab.attribute(css("#cell-{cell}"), name) else "")
  })
}

test "a slip is counted before anyone is red, and nothing points to it" {
  tab = open_tab(queen_3)
  enter(tab, "Bea", 1)
  choose(tab, "Ola")
  before = looks(tab)
  expect red(tab).is_empty()
  expect check(tab) == "1 cell is wrong."
  expect tab.texts(css(".cell[aria-pressed=true] .name")) == ["Ola"] and looks(tab) == before
  expect not tab.has_text(css(".panel"), "Bea")
  tab.click("Clear mistakes")
  expect cell_of(tab, "Bea") == "0–3" and picked_out(tab, "untried").has("3")
}

test "Clear mistakes opens each wrong cell again, as one move that's saved" {
  tab = open_tab(queen_3)
  enter(tab, "Eve", 0)
  for (name, digit) in [("Fay", 2), ("Ada", 2), ("Ada", 4), ("Bea", 0)] {
    rule_out(tab, name, digit)
  }

  enter(tab, "Bea", 1)
  marked = save_of(tab)
  expect check(tab) == "2 cells are wrong."
  tab.click("Clear mistakes")
  expect cells_of(tab, "Ada Bea Eve Fay") == "0–4 0–3 0 0–1" and check_message(tab) is none

  tab.click("Undo")
  expect cells_of(tab, "Ada Bea Eve Fay") == "0–1, 3 1 0 0–1"
  expect save_of(tab) == marked
  tab.click("Redo")
  expect cells_of(tab, "Ada Bea Eve Fay") == "0–4 0–3 0 0–1"
  tab.reload()
  expect cells_of(tab, "Ada Bea Eve Fay") == "0–4 0–3 0 0–1"
}

test "a cell with honey can be wrong" {
  tab = open_tab(queen_3)
  enter(tab, "Bea", 3)
  for name in ["Fay", "Jo", "Meg"] { enter(tab, name, 0) }
  expect tab.texts(css(".cell[data-verdict=holds] .name")).has("Bea") and red(tab) == ["Meg"]
  expect check(tab) == "2 cells are wrong."
  tab.click("Clear mistakes")
  expect cells_of(tab, "Bea Meg Fay Jo") == "0–3 0–3 0 0"
}

// Bea is chosen and wrong, and the message says so.
fn open_checked() -> BrowserTab {
  tab = open_tab(queen_3)
  enter(tab, "Bea", 1)
  expect check(tab) == "1 cell is wrong."
  tab
}

test "the message goes with a change of board or hive, a choice of cell or a hint, for good" {
  tab = open_checked()
  match each(0..7) {
    0 => tab.click("Undo")
    1 => tab.click("Rule out 1")
    2 => tab.click("Worker")
    3 => choose(tab, "Bea")
    4 => tab.press("right")
    5 => tab.click("Hint")
    else => {
      tab.click("Start over")
      agree(tab)
    }
  }

  expect check_message(tab) is none
  tab.click("Hint")
  tab.click("Hint")
  expect check_message(tab) is none
}

test "the message outlasts whatever changes nothing, and a second click doesn't clear" {
  tab = open_checked()
  for button in ["Check", "Enter 1", "Start over", "Cancel"] { tab.click(button) }
  press_all(tab, "4 ctrl+shift+z d s")
  expect check_message(tab) == "1 cell is wrong." and cell_of(tab, "Bea") == "1"
}

test "in a trial, Check says the same whatever is right, and works again afterward" {
  tab = open_tab(queen_3)
  (real, supposed) = (each(0, 1), each(2, 3))
  enter(tab, "Eve", real)
  expect check(tab) is not none
  suppose(tab, "Bea", supposed)
  tab.click("Hint")
  save = save_of(tab)
  expect check(tab) is none
    and not tab.is_visible("Clear mistakes")
    and tab.count(css(".hint")) == 0
  expect tab.is_visible(
    "A trial never peeks at the answer, so Check has to wait until this one ends."
  )
  expect save_of(tab) == save and supposition(tab) == "Bea is {supposed}"

  tab.click("Drop")
  expect check_message(tab) is none
  expect check(tab) == if real == 0 { "No mistakes so far." } else { "1 cell is wrong." }
}

// Presses whatever is now in the middle of each box, as a finger that knows its way would.
fn press_spots(tab: BrowserTab, boxes: [BoundingBox], has_touch: Bool) {
  for box in boxes {
    (x, y) = (box.x + box.width / 2.0, box.y + box.height / 2.0)
    if has_touch {
      tab.finger_down(css("body"), x, y)
      tab.finger_up()
    } else {
      tab.point_at(css("body"), x, y)
      tab.pointer_down()
      tab.pointer_up()
    }

    wait(600ms)
  }
}

test "a second press lands on the key that was there, after the first has closed the message" {
  set_time_limit(2m)
  (width, height) = each((1280, 800), (390, 800), (844, 390))
  has_touch = each(false, true)
  tab = open_on_screen(queen_3, width, height, has_touch)
  choose(tab, "Bea")
  expect check(tab) == "No mistakes so far."
  press_spots(tab, [0, 1].map(digit => tab.bounding_box("Rule out {digit}")), has_touch)
  expect supposition(tab) is none and cell_of(tab, "Bea") == "2–3"

  for _ in 0..2 { tab.click("Undo") }
  enter(tab, "Bea", 1)
  expect check(tab) == "1 cell is wrong."
  press_spots(tab, [2, 2].map(digit => tab.bounding_box("Enter {digit}")), has_touch)
  expect cell_of(tab, "Bea") == "2"
}

test "however the message comes or goes, it's in sight, and moves and covers no digit key" {
  set_time_limit(4m)
  (width, height) = each((1280, 800), (390, 800), (844, 390), (360, 640))
  tab = open_on_screen("/", width, height, each(false, true))
  for level in ["hatchling", "worker", "forager", "queen"] {
    tab.visit("/?level={level}&hive=1")
    keys = tab.bounding_boxes(css(digit_keys))
    var messages = Set<Text>()

    // One of 0 and 1 is wrong, and a second C clears it.
    for key in "c escape c 0 c c escape c 1 c c escape c shift+2 c ctrl+z c backspace".words() {
      tab.press(key)
      expect tab.bounding_boxes(css(digit_keys)) == keys
      messages.add(check_message(tab) else continue)
      message = tab.bounding_box(css(".check-bar"))
      expect not keys.any(box => box.overlaps(message))
      expect are_in_sight(tab, ".check-bar, .check-bar button", width, height)
    }

    expect messages.size == 2
  }
}

test "on a phone, either way up, Check's message and its button need no scrolling" {
  set_time_limit(2m)
  (width, height) = each((390, 800), (844, 390))
  tab = open_on_screen("/", width, height, each(false, true))
  for level in ["hatchling", "worker", "forager", "queen"] {
    tab.visit("/?level={level}&hive=1")
    press_all(tab, "1 right 0 right 0")
    tab.click("Check")
    expect tab.is_visible("Clear mistakes")
    expect are_in_sight(tab, ".board, .toolbar button, .check-bar, .key, .strike", width, height)
  }
}
