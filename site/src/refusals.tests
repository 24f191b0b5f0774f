// Where and when the page says that it has refused a move.
import test_tabs { BrowserTab, css, wait }
import ./page_helpers { digit_keys, open_on_screen, queen_3, suppose }

with test_tabs

const would_peek = "A trial never peeks at the answer, so Check has to wait until this one ends."
const is_supposed = "This trial supposes Bea’s number, so it can’t change that."

// The page shows just these toasts, and they're clear of the keys and a trial's endings.
fn expect_toasts(tab: BrowserTab, sentences: [Str]) {
  expect tab.count(css(".toast")) == sentences.size
  for sentence in sentences { expect tab.is_visible(sentence) }
  keys = tab.bounding_boxes(css("{digit_keys}, .trial-bar button"))
  expect not tab.bounding_boxes(css(".toast")).any(toast => keys.any(key => key.overlaps(toast)))
}

test "on a touch phone, only the latest refusal shows, clear of the keys" {
  tab = open_on_screen(queen_3, 390, 800, true)
  suppose(tab, "Bea", 3)
  for _ in 0..3 { tab.tap("Check") }
  expect_toasts(tab, [would_peek])
  tab.tap("Enter 1")
  expect_toasts(tab, [is_supposed])
  wait(6s)
  expect tab.count(css(".toast")) == 0
}
