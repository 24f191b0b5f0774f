import test_tabs { css, open_tab }
import ./page_helpers { cells, choose, enter, red, untouched }

with test_tabs

test "a member says what she counts, who adds to it and who looks at her" {
  tab = open_tab("/")
  enter(tab, "Dot", 1)
  choose(tab, "Cy")
  expect tab.texts(css(".speech")) == ["“I’m Cy. I count the odd numbers to my east.”"]
  expect tab.texts(css(".contributors dd")) == ["Dot 1", "Eve 0–2"]
  expect tab.texts(css(".so-far")) == ["As things stand, her count is 1 or 2."]
  expect tab.texts(css(".watchers button")) == ["Dot", "Eve"]
  tab.click(css(".watchers button", text: "Eve"))
  expect tab.has_text(css(".speech"), "I’m Eve. I count the numbers larger than mine to my west.")
}

test "a true report fills with honey, and a false one is marked" {
  tab = open_tab("/")
  enter(tab, "Gia", 0)
  expect tab.texts(css(".cell[data-verdict=holds] .name")) == ["Gia"]
  expect tab.texts(css(".so-far")) == ["Her count is 0, so her report is true."]
  expect tab.texts(css(".meter p")) == ["1 of 7 reports are true"]
  expect (tab.attribute(css(".jar div"), "style") else "").contains("14%")

  // Ada is 1, but now has no odd number to count.
  enter(tab, "Dot", 0)
  expect red(tab) == ["Ada"]
  expect tab.texts(css(".cell:has(.cross) .name")) == ["Ada"]
  choose(tab, "Ada")
  expect tab.texts(css(".so-far")) == ["Her count is 0, so her report is false."]
}

test "one who counts larger numbers is red as soon as none of her digits fits" {
  tab = open_tab("/")
  enter(tab, "Cy", 1)
  choose(tab, "Dot")
  expect cells(tab) == "1 0–2 1 0–1 0–2 0–2 0–2"

  // Eve sees Dot and Cy, and none of hers fits either.
  expect red(tab) == ["Dot", "Eve"]
  expect tab.texts(css(".so-far"))
    == ["None of her digits fits. Whichever she is, her count is something else."]
  tab.click("Hint")
  expect tab.texts(css(".hint h2")) == ["Look again at Cy"]

  enter(tab, "Cy", 2)
  expect tab.count(css(".cell[data-verdict=broken]")) == 0
}

test "an open member's card gives her count, if that shows why she's red" {
  tab = open_tab("/")
  choose(tab, "Gia")
  tab.click("Rule out 0")
  expect tab.texts(css(".so-far")) == ["Her count is 0, so her report is false."]
}

test "ruling out digits tightens a cell's limits, until one is left" {
  tab = open_tab("/")
  choose(tab, "Cy")
  tab.click("Rule out 1")
  expect cells(tab) == "1 0–2 0, 2 0–1 0–2 0–2 0–2"
  expect tab.texts(css(".strike[aria-pressed=true]")) == ["1"]
  tab.click("Rule out 0")
  expect tab.texts(css(".key[aria-pressed=true]")) == ["2"]
  expect cells(tab) == "1 0–2 2 0–1 0–2 0–2 0–2" and tab.is_disabled("Rule out 2")
  tab.click("Erase")
  expect cells(tab) == untouched
}

test "a starting number has no keys, and can't be erased" {
  tab = open_tab("/")
  choose(tab, "Ada")
  expect tab.texts(css(".given")) == ["Her starting number is 1"] and tab.count(css(".key")) == 0
  tab.click("Erase")
  expect tab.is_visible("Ada has a starting number, which can’t be changed.")
  expect cells(tab) == untouched
}
