import test_tabs { css, open_tab, wait }
import ./page_helpers {
  agree, cell_of, cells, choose, enter, picked_out, queen_3, red, suppose, supposition,
}

with test_tabs

const opening = "0–4 0–3 0–2 0–3 0–2 0–2 0–3 0–2 0–3 0–2 0–2 0–4 0–3 0–3 0–2 0–3 0–4 0–3 0–2"
const bea_ruled_out = "0–4 0–2 0–2 0–3 0–2 0–2 0–3 0–2 0–3 0–2 0–2 0–4 0–3 0–3 0–2 0–3 0–4 0–3 0–2"

const not_shown =
  "The supposition hasn’t been shown to fail. Steps from it alone reach no false report."

test "a trial is followed to a false report and ruled out, which is one move" {
  tab = open_tab(queen_3)
  expect cells(tab) == opening
  suppose(tab, "Bea", 3)
  expect tab.is_visible("Supposing that Bea is 3") and not tab.is_visible("Rule it out")
  for name in ["Fay", "Jo", "Meg"] { enter(tab, name, 0) }
  expect tab.texts(css(".cell[data-verdict=holds] .name")) == ["Bea", "Fay", "Jo"]
  expect tab.is_visible("3 of 19 reports are true") and red(tab) == ["Meg"]
  expect tab.texts(css(".so-far")) == ["Her count is 2, so her report is false."]

  choose(tab, "Ada")
  tab.click("Hint")
  expect tab.texts(css(".hint :is(h2, .definite .member, .possible)"))
    == ["Meg’s report is false", "Jo 0", "Fay 0", "nobody"]
  expect tab.texts(css(".speaking .name")) == ["Meg"] and not tab.is_visible("Mark it")

  tab.click("Rule it out")
  expect cells(tab) == bea_ruled_out and supposition(tab) is none
  tab.click("Undo")
  expect supposition(tab) == "Bea is 3" and red(tab) == ["Meg"]
  tab.click("Redo")
  expect cells(tab) == bea_ruled_out and supposition(tab) is none
  for _ in 0..4 { tab.click("Undo") }
  expect supposition(tab) == "Bea is 3" and cell_of(tab, "Fay") == "0–2"
  tab.click("Undo")
  expect cells(tab) == opening and supposition(tab) is none and tab.is_disabled("Undo")
}

test "a guess doesn't rule out a supposition, whether that's right or wrong" {
  tab = open_tab(queen_3)
  digit = each(2, 1, 3)
  suppose(tab, "Bea", digit)
  enter(tab, "Ivy", 2)
  expect red(tab).has("Ivy")
  tab.click("Rule it out")
  if digit == 3 {
    expect cells(tab) == bea_ruled_out and supposition(tab) is none
    return
  }

  expect tab.is_visible(not_shown)
  expect supposition(tab) == "Bea is {digit}" and cell_of(tab, "Ivy") == "2"
  tab.click("Drop")
  expect cells(tab) == opening and picked_out(tab, "untried").has("3")
}

test "a trial only narrows the real marks, and is drawn apart from them" {
  tab = open_tab(queen_3)
  enter(tab, "Eve", 0)
  expect [0, 1, 2].all(digit => tab.is_disabled("Suppose {digit}"))
  choose(tab, "Fay")
  tab.click("Rule out 2")
  expect tab.is_disabled("Suppose 2") and tab.is_enabled("Suppose 1")

  suppose(tab, "Bea", 3)
  trying = cells(tab)
  expect tab.count(css(".suppose")) == 0
  for (name, button, reason) in [
    ("Fay", "Enter 2", "2 is really ruled out for Fay, so a trial can’t bring it back."),
    ("Fay", "Rule out 2", "2 is really ruled out for Fay, so a trial can’t bring it back."),
    ("Eve", "Enter 1", "Eve is really filled, so a trial can’t change her."),
    ("Bea", "Erase", "This trial supposes Bea’s number, so it can’t change that."),
  ] {
    choose(tab, name)
    tab.click(button)
    expect cells(tab) == trying and tab.is_visible(reason)
    wait(6s)
  }

  enter(tab, "Fay", 0)
  expect tab.texts(css(".cell:has(.slip) .name")) == ["Bea", "Fay"]
  expect tab.texts(css(".cell:has(.if) .name")) == ["Bea"]
  expect tab.name_of(css("#cell-1")).starts_with("Bea is 3 by supposition, and ")
  expect tab.name_of(css("#cell-5")).starts_with("Fay is 0 in the trial, and ")
  tab.click("Erase")
  expect cell_of(tab, "Fay") == "0–1" and tab.count(css(".slip")) == 1

  tab.click("Drop")
  choose(tab, "Eve")
  tab.click("Erase")
  expect cell_of(tab, "Eve") == "0–2" and cell_of(tab, "Fay") == "0–1"
}

test "hints in a trial end at a false report, a stall or the answer, and mark nothing real" {
  set_time_limit(2m)
  tab = open_tab(queen_3)
  digit = each(3, 1, 2)
  suppose(tab, "Bea", digit)
  tab.click("Hint")
  while tab.is_visible("Mark it") {
    expect tab.texts(css(".hint h2"))[0].starts_with("Listen to ") and tab.count(css(".trail")) == 0
    tab.click("Mark it and hint again")
  }

  title = tab.texts(css(".hint h2"))[0]
  match digit {
    3 => {
      expect title == "{red(tab)[0]}’s report is false"
      tab.click("Rule it out")
      expect cells(tab) == bea_ruled_out
      tab.click("Undo")
    }
    1 => expect title == "The trial has stalled" and red(tab).is_empty()
    else => expect title == "Every report is true" and tab.is_visible("19 of 19 reports are true")
  }

  tab.click("Drop")
  expect cells(tab) == opening and picked_out(tab, "untried").has("3")
}

test "a trial stays with its hive, until that's started over" {
  tab = open_tab(queen_3)
  suppose(tab, "Bea", 3)
  enter(tab, "Fay", 0)
  trying = cells(tab)
  tab.click("Worker")
  expect tab.title().starts_with("Worker 1 ") and supposition(tab) is none
  tab.back()
  tab.reload()
  expect cells(tab) == trying and supposition(tab) == "Bea is 3"
  expect picked_out(tab, "begun") == ["3"]

  tab.click("Start over")
  expect tab.is_visible("This erases all of your marks in it, and the trial.")
  tab.click("Cancel")
  expect cells(tab) == trying and supposition(tab) == "Bea is 3"
  tab.click("Start over")
  agree(tab)
  expect cells(tab) == opening and supposition(tab) is none and picked_out(tab, "untried").has("3")
  tab.click("Undo")
  expect cells(tab) == trying and supposition(tab) == "Bea is 3"
}
