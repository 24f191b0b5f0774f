import random
import test_tabs { BrowserTab, css, open_tab }
import ./levels { HiveId, Level, compose }
import ./model { Board }
import ./page_helpers { cells, choose, enter, red }

with test_tabs

test "a hint lists its contributors, shows them on the board, and marks nothing until asked" {
  tab = open_tab("/")
  enter(tab, "Dot", 1)
  enter(tab, "Cy", 2)
  tab.click("Hint")
  expect tab.texts(css(".hint :is(h2, .asks, dd, .conclusion)")) == [
    "Listen to Cy",
    "Cy counts the odd numbers to the east.",
    "Dot 1",
    "Eve 0–2",
    "So Eve is 1.",
  ]
  expect tab.texts(css(".speaking .name")) == ["Cy"]
  expect tab.texts(css("[data-standing=definite] .name")) == ["Dot"]
  expect tab.texts(css("[data-standing=possible] .name")) == ["Eve"]
  expect tab.texts(css(".new-limits[data-name=Eve]")) == ["→ 1"]
  expect tab.attribute(css(".new-limits"), "transform") == "translate(100.0 49.0)"
  expect cells(tab) == "1 0–2 2 1 0–2 0–2 0–2"

  tab.click("Mark it")
  expect cells(tab) == "1 0–2 2 1 1 0–2 0–2" and tab.count(css(".hint")) == 0
  tab.click("Undo")
  expect cells(tab) == "1 0–2 2 1 0–2 0–2 0–2"
}

test "one hint can lead to the next, and some only tighten a limit" {
  tab = open_tab("/")
  tab.click("Hint")
  for _ in 0..5 { tab.click("Mark it and hint again") }
  expect cells(tab) == "1 0–1 2 1 1 0–2 0"
  expect tab.texts(css(".conclusion")) == ["So Fay is 0."]
}

test "a hint points out a mistake, and rules it out" {
  tab = open_tab("/")
  enter(tab, "Gia", 2)
  tab.click("Hint")
  expect tab.texts(css(".hint :is(h2, dd, .conclusion)"))
    == ["Look again at Gia", "nobody", "nobody", "Gia isn’t 2. She’s 0 or 1."]
  expect tab.texts(css(".new-limits")) == ["→ 0–1"]
  tab.click("Mark it")
  expect cells(tab) == "1 0–2 0–2 0–1 0–2 0–2 0–1"
}

test "a mistake's hint doesn't argue from another mistake" {
  tab = open_tab("/")
  for name in ["Bea", "Dot", "Fay"] { enter(tab, name, 0) }
  tab.click("Hint")
  expect tab.texts(css(".hint :is(h2, .definite .member, .possible, .reason, .conclusion)")) == [
    "Look again at Bea",
    "Dot 0",
    "Fay 0",
    "nobody",
    "A mark on her line is wrong too, so her count can’t be trusted yet.",
    "Bea isn’t 0. She’s 1 or 2.",
  ]
}

test "of two red mistakes, the one with no wrong mark on her line comes first" {
  tab = open_tab("/")
  for (name, digit) in [("Bea", 2), ("Fay", 1), ("Gia", 1)] { enter(tab, name, digit) }
  expect red(tab).has("Bea") and red(tab).has("Gia")
  tab.click("Hint")
  expect tab.texts(css(".hint :is(h2, .reason, .conclusion)"))
    == ["Look again at Gia", "As things stand, her count is 0.", "Gia isn’t 1. She’s 0 or 2."]
}

test "a hint closes when the player does anything else" {
  tab = open_tab("/")
  enter(tab, "Gia", 0)
  tab.click("Hint")
  expect tab.count(css(".hint")) == 1
  match each(0, 1, 2) {
    0 => choose(tab, "Bea")
    1 => tab.click("Undo")
    else => tab.click("Hint")
  }

  expect tab.count(css(".hint, .hint-marks")) == 0
}

test "a circle lists the contributors of every link, and puts any one on the board" {
  tab = open_tab("/?level=queen&hive=3")
  tab.click("Hint")
  for _ in 0..8 { tab.click("Mark it and hint again") }
  expect tab.texts(css(".premise")) == ["Suppose that Lee is 0, and follow 2 reports."]
  expect tab.texts(css(".report.shown .possible .member")) == ["Lu 0–1", "Mae 0–2", "Meg 0–3"]
  expect tab.texts(css(".report:not(.shown) .definite .member")) == ["Lu 0", "Lee 0"]
  expect tab.texts(css(".supposed .name")) == ["Lee"] and tab.count(css(".trail")) == 2
  expect tab.texts(css(".new-limits")) == ["→ 0", "→ 0", "→ 0"]

  tab.click("2. Mae counts the zeros to the west.")
  expect tab.texts(css(".speaking .name")) == ["Mae"]
  expect tab.texts(css(".supposed .name")) == ["Lee", "Lu", "Mae", "Meg"]
  expect tab.texts(css(".new-limits[data-name=Mae]")) == ["✕"]

  // Asking again begins at the first link.
  tab.click("Hint")
  tab.click("Hint")
  expect tab.texts(css(".speaking .name")) == ["Lee"]

  // Only the conclusion is marked, and nothing that was supposed.
  tab.click("Mark it")
  expect tab.texts(css(":is(#cell-12, #cell-13, #cell-14, #cell-15) :is(.number, .limits)"))
    == ["1", "0–1", "0–2", "0–3"]
}

test "the hints that finish Queen 12 go around a circle" {
  tab = open_tab("/?level=queen&hive=12")
  var titles = List<Text>()
  tab.click("Hint")
  while tab.texts(css(".hint h2")) is [title] {
    titles.push(title)
    tab.click("Mark it and hint again")
  }

  expect titles.has("Go around the circle")
  expect tab.is_visible("19 of 19 reports are true")
}

// Reads digits as the page writes them, such as "0, 2–4", "1 or 2" or "between 0 and 3".
fn read_digits(text: Str) -> List<Int> {
  text
    .replace("between ", "")
    .replace(" and ", "–")
    .replace(" or ", ", ")
    .split_text(", ")
    .list()
    .flat_map(run => {
      (low, high) = (Int(run[0] - '0'), Int(run[run.size - 1] - '0'))
      List.filled_by(high - low + 1, at => low + at)
    })
}

fn read_board(tab: BrowserTab) -> Board {
  tab.texts(css(".cell :is(.number, .limits)")).map(text => read_digits(text))
}

// Holds the report that's on the board to the model, going only by what the page shows.
fn check_contributors(tab: BrowserTab, reports: [model.Report]) {
  (names, shown) = (tab.texts(css(".cell .name")), tab.texts(css(".cell :is(.number, .limits)")))
  speaker = names.find(tab.texts(css(".speaking .name"))[0]) else panic("nobody is speaking")
  expect tab.has_text(css(".report.shown .asks"), "{names[speaker]} counts")

  board = read_board(tab)
  supposed = tab.texts(css(".report.shown .reason"))[0].strip_prefix("If she were ")
  own = if supposed is some(text) {
    read_digits(text.cut_text(", her count").0)
  } else {
    board[speaker]
  }

  (definite, possible) = reports[speaker].contributors(own, board)
  expect tab.texts(css(".report.shown .definite .member"))
    == definite.map(cell => "{names[cell]} {shown[cell]}")
  expect tab.texts(css(".report.shown .possible .member"))
    == possible.map(cell => "{names[cell]} {shown[cell]}")
  expect tab.texts(css("[data-standing=definite] .name"))
    == definite.map(cell => names[cell]).sorted()
  expect tab.texts(css("[data-standing=possible] .name"))
    == possible.map(cell => names[cell]).sorted()
}

test "every report of every hint shows the model's contributors, from the first hint to the last" {
  set_time_limit(4m)
  (level, number): (Level, Int) = each((:worker, 1), (:queen, 8), (:queen, 34))
  reports = model.reports_of(compose(HiveId { level, number }).hive)
  tab = open_tab("/?level={level.name}&hive={number}")
  tab.click("Hint")
  while tab.count(css(".hint")) == 1 {
    check_contributors(tab, reports)
    for link in tab.texts(css(".report:not(.shown) button")) {
      tab.click(link)
      check_contributors(tab, reports)
    }

    tab.click("Mark it and hint again")
  }

  expect tab.is_visible("19 of 19 reports are true")
}

// Takes a hint's last sentence at its word, as in "So Lu is 0 and Mae is 1 or 2."
fn as_promised(take board: Board, conclusion: Str, names: [Text]) -> Board {
  var said = conclusion.replace("So ", "").replace(".", "")
  for name in names {
    said = said.replace(", {name} ", "|{name} ").replace(" and {name} ", "|{name} ")
  }

  for part in said.split('|') {
    cell = names.find(part.cut(' ').0) else panic("{part} names nobody")
    if part.cut_text(" She’s ") is (denial, some(left)) {
      if denial.cut_text(" isn’t ").1 is some(mistaken) {
        expect read_digits(mistaken) == board[cell]
        expect read_digits(left).all(digit => not board[cell].has(digit))
        board[cell] = read_digits(left)
      } else {
        board[cell].retain(digit => not denial.ends_with("can’t be {digit}"))
        expect board[cell] == read_digits(left)
      }
    } else {
      board[cell] = read_digits(part.cut_text(" is ").1 else panic("{part} has no digits"))
    }
  }

  board
}

// Marks every hint that's left, and returns their titles.
fn hold_to_promises(tab: BrowserTab) -> ignorable List<Text> {
  names = tab.texts(css(".cell .name"))
  var titles = List<Text>()
  while not tab.is_disabled("Hint") {
    before = read_board(tab)
    tab.click("Hint")
    titles.extend(tab.texts(css(".hint h2")))
    promised = as_promised(before, tab.texts(css(".conclusion"))[0], names)
    tab.click("Mark it")
    expect read_board(tab) == promised and promised != before
  }

  titles
}

test "“Mark it” writes what the hint's last sentence says, and nothing else" {
  set_time_limit(4m)
  hold_to_promises(open_tab(each("/?level=worker&hive=2", "/?level=queen&hive=18")))
}

test "it does so for mistakes too, in entries and in notes" {
  set_time_limit(4m)
  var rng = random.new(each(0..3))
  tab = open_tab("/?level=worker&hive=2")
  for _ in 0..19 {
    for _ in 0..rng.below(4) {
      tab.press(if rng.below(3) == 0 { "{rng.below(4)}" } else { "shift+{rng.below(4)}" })
    }

    tab.press("right")
  }

  expect hold_to_promises(tab).any(title => title.starts_with("Look again"))
}
