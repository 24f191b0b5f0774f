import test_tabs { css, open_tab }
import ./page_helpers { solve_first_hive }

with test_tabs

test "each level opens a comb of its own size" {
  tab = open_tab("/")
  for (level, size) in [("Forager", 37), ("Worker", 19), ("Hatchling", 7), ("Queen", 19)] {
    tab.click(level)
    expect tab.count(css(".cell")) == size
    expect tab.texts(css("nav [aria-current]")) == [level]
  }
}

test "a level's link leads to its first unsolved hive" {
  tab = open_tab("/")
  solve_first_hive(tab)
  tab.click("Worker")
  tab.click("Hatchling")
  expect tab.is_visible("Hive 2")
}
