import test_tabs { css, open_tab }
import ./page_helpers { cells, choose, enter, red, solve_first_hive, untouched }

with test_tabs

test "README.md's first game plays as it's shown" {
  tab = open_tab("/")
  expect cells(tab) == untouched
  for (name, key, board) in [
    ("Gia", "0", "1 0–2 0–2 0–1 0–2 0–2 0"),
    ("Dot", "1", "1 0–2 0–2 1 0–2 0–2 0"),
    ("Cy", "2", "1 0–2 2 1 0–2 0–2 0"),
    ("Eve", "1", "1 0–2 2 1 1 0–2 0"),
    ("Bea", "shift+2", "1 0–1 2 1 1 0–2 0"),
    ("Fay", "0", "1 0–1 2 1 1 0 0"),
    ("Bea", "1", "1 1 2 1 1 0 0"),
  ] {
    choose(tab, name)
    tab.press(key)
    expect cells(tab) == board and red(tab).is_empty()
    expect tab.texts(css(".cell[data-verdict=holds] .name")).has("Gia")
  }

  expect tab.is_visible("“Hello. We are the hive.”")
}

test "a finished hive introduces itself, sends a bee for each count, and leads on" {
  tab = open_tab("/")
  solve_first_hive(tab)
  expect tab.texts(css(".meter p")) == ["7 of 7 reports are true"]
  expect tab.texts(css(".finale .line"))[0] == "We are 7, and 4 of us are odd."
  expect tab.count(css(".bee")) == 6 and tab.is_disabled("Hint")

  // The first bee flies from Dot, in the middle, to Ada, who counts her.
  expect tab.attribute(css(".swarm > :first-child"), "transform") == "translate(0.0 0.0)"
  expect tab.attribute(css(".swarm > :first-child .bee"), "transform") == "rotate(240)"

  expect tab.texts(css(".finale a")) == ["Hatchling 2", "Worker 1"]
  tab.click("Worker 1")
  expect tab.count(css(".cell")) == 19 and tab.count(css(".finale, .bee")) == 0
}

test "a finished hive shows no beam or badges, until it's undone" {
  tab = open_tab("/")
  solve_first_hive(tab)
  choose(tab, "Cy")
  expect tab.count(css(".beam, .count-badge, [data-standing]")) == 0
  tab.click("Undo")
  expect tab.count(css(".beam")) == 1 and tab.count(css(".count-badge")) == 2
}

test "a comb that's full but wrong isn't finished" {
  tab = open_tab("/")
  for name in ["Bea", "Cy", "Dot", "Eve", "Fay", "Gia"] { enter(tab, name, 1) }
  expect tab.count(css(".finale")) == 0
  expect tab.texts(css(".cell[data-verdict=holds] .name")).is_empty()
}

test "a stray key can't spoil a finished hive, but it can be played again" {
  tab = open_tab("/")
  solve_first_hive(tab)
  tab.press("2")
  expect cells(tab) == "1 1 2 1 1 0 0"
  tab.click("Start over")
  expect cells(tab) == untouched and tab.count(css(".finale")) == 0
}

test "the last hint finishes the hive, and leaves no hint waiting behind Undo" {
  tab = open_tab("/")
  tab.click("Hint")
  for _ in 0..7 { tab.click("Mark it and hint again") }
  expect tab.count(css(".finale")) == 1
  tab.click("Undo")
  expect tab.count(css(".finale, .hint")) == 0
}
