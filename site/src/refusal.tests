// Where and when the page says that it has refused a move.
import test_tabs { BrowserTab, css, open_tab, wait }
import ./page_helpers {
  all_lost, are_in_sight, cell_of, choose, digit_keys, not_saved, open_on_screen, press_all,
  queen_3, solve_first_hive, store_save, suppose,
}

with test_tabs

const would_peek = "A trial never peeks at the answer, so Check has to wait until this one ends."
const is_supposed = "This trial supposes Bea’s number, so it can’t change that."

// The page shows just these toasts, and they're clear of the keys and a trial's endings.
fn expect_toasts(tab: BrowserTab, sentences: [Str]) {
  expect tab.count(css(".toast")) == sentences.size
  for sentence in sentences { expect tab.is_visible(sentence) }
  keys = tab.bounding_boxes(css("{digit_keys}, .trial-bar button"))
  expect not tab.bounding_boxes(css(".toast")).any(toast => keys.any(key => key.overlaps(toast)))
}

test "on a touch phone, only the latest refusal shows, clear of the keys" {
  tab = open_on_screen(queen_3, 390, 800, true)
  suppose(tab, "Bea", 3)
  for _ in 0..3 { tab.tap("Check") }
  expect_toasts(tab, [would_peek])
  tab.tap("Enter 1")
  expect_toasts(tab, [is_supposed])
  wait(6s)
  expect tab.count(css(".toast")) == 0
}

fn toasts(tab: BrowserTab) -> List<Text> {
  tab.texts(css(".toast")).map(text => text.cut_text("Dismiss").0.trim())
}

test "a finished hive refuses every move, but has nothing to say to H or C" {
  tab = open_tab("/")
  solve_first_hive(tab)
  choose(tab, "Gia")
  for keys in ["2", "backspace", "s 1", "d", "k", "r"] {
    press_all(tab, keys)
    expect toasts(tab) == ["This hive is finished. Start over to play it again."]
    wait(3s)
    expect toasts(tab).is_empty() and cell_of(tab, "Gia") == "0"
  }

  press_all(tab, "h c")
  expect toasts(tab).is_empty() and tab.count(css(".hint, .check-bar")) == 0
  expect cell_of(tab, "Gia") == "0"
}

const dot_sees_one = "Dot sees only 1 cell, so she can’t be 2."
const ada_is_given = "Ada has a starting number, which can’t be changed."

test "a slip is told of for three seconds, and a rule of trials for five" {
  tab = open_tab("/")
  for (name, key, sentence, time) in [
    ("Dot", "2", dot_sees_one, 3s),
    ("Dot", "d", "There’s no trial to end.", 5s),
    ("Ada", "0", ada_is_given, 3s),
  ] {
    choose(tab, name)
    tab.press(key)
    wait(time - 100ms)
    expect toasts(tab) == [sentence]
    wait(100ms)
    expect toasts(tab).is_empty()
  }
}

test "a move that's both a slip and against a trial's rules is refused as a slip" {
  tab = open_tab("/")
  suppose(tab, "Cy", 2)
  for (name, keys, sentence) in [
    ("Ada", "0", ada_is_given),
    ("Cy", "3", "Cy sees only 2 cells, so she can’t be 3."),
    ("Dot", "s 2", dot_sees_one),
  ] {
    choose(tab, name)
    press_all(tab, keys)
    expect toasts(tab) == [sentence]
  }
}

// From Ada in Queen 3: the keys that lead to each refusal in turn, and what it says.
const refusals: List<(Text, Text)> = [
  ("d", "There’s no trial to end."),
  ("right 5", "Bea sees only 3 cells, so she can’t be 5."),
  ("s 3 1", is_supposed),
  ("r", "Nobody is red, so there’s nothing to rule out yet."),
  ("c", would_peek),
  ("right s 1", "A hive has one trial at a time. End this one first."),
  ("left left 2", "Ada is really filled, so a trial can’t change her."),
]

test "whatever is refused, just that shows beside the warnings, and no key is moved or covered" {
  set_time_limit(4m)
  (width, height) = each((1280, 800), (390, 800), (844, 390), (360, 640))
  tab = open_on_screen(queen_3, width, height, each(false, true))
  var warnings = List<Str>()
  if each(false, true) {
    store_save(tab, "damaged")
    tab.set_storage_full(true)
    warnings = [all_lost, not_saved]
  }

  tab.press("0")
  for (keys, sentence) in refusals {
    presses = keys.words().list()
    press_all(tab, presses[..presses.size - 1].join(" "))
    boxes = tab.bounding_boxes(css(digit_keys))
    tab.press(presses[presses.size - 1])
    expect_toasts(tab, warnings + [sentence])
    expect are_in_sight(tab, ".toast", width, height)
    expect tab.bounding_boxes(css(digit_keys)) == boxes
  }
}
