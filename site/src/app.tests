import test_tabs { css, open_tab }

with test_tabs

test "the first hive shows each member's question, and her number or its limits" {
  tab = open_tab("/")
  expect tab.texts(css(".cell .name")) == ["Ada", "Bea", "Cy", "Dot", "Eve", "Fay", "Gia"]
  expect tab.texts(css(".cell .question"))
    == ["odd", "zeros", "odd", "larger", "larger", "twos", "twos"]
  expect tab.texts(css(".cell :is(.number, .limits)"))
    == ["1", "0–2", "0–2", "0–1", "0–2", "0–2", "0–2"]
  expect tab.texts(css(".starter .name")) == ["Ada"]
}

test "choosing a member marks her line, and who on it might count" {
  tab = open_tab("/")
  tab.click(css("#cell-5"))
  expect tab.texts(css("[data-standing] .name")) == ["Bea", "Dot"]
  expect tab.texts(css("[data-standing=possible] .name")) == ["Bea"]
  expect tab.attribute(css(".beam"), "transform") == "translate(-50.0 86.6) rotate(300)"
  expect tab.attribute(css(".beam rect"), "width") == "250"
  expect tab.attribute(css("#cell-5 .pointer"), "transform") == "rotate(300)"
}

test "a screen reader is told each member's number, question and verdict" {
  tab = open_tab("/")
  tab.press("0")
  expect tab.attribute(css("#cell-3"), "aria-label")
    == "Dot is 0 or 1, and counts the numbers larger than hers to the west"
  expect tab.attribute(css("#cell-6"), "aria-label")
    == "Gia is 0, and counts the twos to the north-west. Her report is true"
}

test "nothing that a player does at random breaks the page" {
  set_time_limit(4m)
  open_tab(each("/", "/?level=worker&hive=2")).run_random_steps(80)
}
