import json
import test_tabs { BrowserTab, css, open_tab }
import ./page_helpers { cells, enter, picked_out, solve_first_hive, untouched }

with test_tabs

const some_lost = "Some of your saved marks couldn’t be read, so their hives start afresh."
const all_lost = "Your saved marks couldn’t be read, so every hive starts afresh."

fn save_of(tab: BrowserTab) -> Text {
  tab.stored(:local, "hive-counts-itself") else panic("nothing is saved")
}

fn kept_copy(tab: BrowserTab) -> Text? { tab.stored(:local, "hive-counts-itself.unread") }

fn warnings(tab: BrowserTab) -> Int { tab.screen().split_text("couldn’t be read").list().size - 1 }

test "a damaged record costs only its own hive, and the page says so" {
  tab = open_tab("/")
  solve_first_hive(tab)
  tab.visit("/?level=forager&hive=1")
  enter(tab, "Ada", 2)
  tab.visit("/?level=worker&hive=2")
  opening = cells(tab)
  enter(tab, "Ada", 0)

  save = save_of(tab)
  start = `"worker-2":{"marks":[{"entry":0,"notes":`
  (before, some(notes)) = save.cut_text(start) else panic("Worker 2 isn't saved")
  damaged = before + start + `"x"` + (notes.cut('}').1 else panic("the notes don't end"))
  tab.store(:local, "hive-counts-itself", damaged, is_heard: false)
  tab.reload()
  expect cells(tab) == opening
  is_told = tab.is_visible(some_lost)

  enter(tab, "Ada", 0)
  tab.reload()
  expect cells(tab).starts_with("0 ") and warnings(tab) == 0 and kept_copy(tab) == damaged
  tab.visit("/?level=hatchling&hive=1")
  expect tab.count(css(".finale")) == 1 and picked_out(tab, "solved") == ["1"]
  tab.visit("/?level=forager&hive=1")
  expect cells(tab).starts_with("2 ")
  expect is_told
}

test "a save that can't be read at all is set aside whole, and the page says so" {
  tab = open_tab("/")
  solve_first_hive(tab)
  damaged = each(`{`, "", "[]", `{"records":7}`)
  tab.store(:local, "hive-counts-itself", damaged, is_heard: false)
  tab.reload()
  expect cells(tab) == untouched and picked_out(tab, "untried").size == 37
  expect tab.is_visible(all_lost)

  enter(tab, "Gia", 0)
  tab.reload()
  expect cells(tab).ends_with(" 0") and warnings(tab) == 0 and kept_copy(tab) == damaged
}

// Hatchling 1 is solved, and 2 and 3 are begun. Returns the save, and what each of them shows.
fn play_three_hives() -> (Text, List<Text>) {
  tab = open_tab("/", browser: "before")
  var boards = List<Text>()
  for (number, hints) in [(1, 7), (2, 2), (3, 1)] {
    tab.visit("/?level=hatchling&hive={number}")
    for _ in 0..2 * hints { tab.press("h") }
    boards.push(cells(tab))
  }

  (save_of(tab), boards)
}

fn overwritten(save: Str, path: Str, value: Str) -> Text {
  var tree = json.parse(save).tree()
  expect tree.put_at(path.words().list(), json.parse(value).tree())
  tree.json()
}

fn open_with(save: Str, address: Str) -> BrowserTab {
  tab = open_tab("/")
  tab.store(:local, "hive-counts-itself", save, is_heard: false)
  tab.visit(address)
  tab
}

// A part of a record, and what it becomes. The last three are well formed, but don't fit the hive.
const injuries: List<(Text, Text)> = [
  ("", "null"),
  ("", "[]"),
  ("is_solved", `"yes"`),
  ("marks", "7"),
  ("marks 1", `{}`),
  ("marks 2 entry", "9"),
  ("marks 3 notes", `"x"`),
  ("marks 4 notes bits", "0"),
  ("marks 5 notes bits", "1e99"),
  ("marks 6", `{"entry":2,"notes":{"bits":1}}`),
  ("marks 6 notes bits", "127"),
  ("marks 3", `{"entry":5,"notes":{"bits":32}}`),
  ("marks", `[{"notes":{"bits":1}}]`),
]

test "whatever the damage to a record, it's told of and copied, and costs no other hive" {
  set_time_limit(2m)
  (save, boards) = play_three_hives()
  victim = each(1, 2, 3)
  for (path, value) in injuries {
    damaged = overwritten(save, "records hatchling-{victim} {path}", value)
    tab = open_with(damaged, "/?level=hatchling&hive={victim}")
    expect tab.is_visible(some_lost)
    for key in ["h", "h"] { tab.press(key) }
    expect warnings(tab) == 1

    played = cells(tab)
    for number in 1..=3 {
      tab.visit("/?level=hatchling&hive={number}")
      expect cells(tab) == if number == victim { played } else { boards[number - 1] }
      expect warnings(tab) == 0
    }

    expect kept_copy(tab) == damaged
    expect victim == 1 or save_of(tab).contains(`"is_solved":true`)
    tab.close()
  }
}

test "damage to which hive was played last costs no record" {
  (save, boards) = play_three_hives()
  (path, value) = each(("last", "null"), ("last level", `"drone"`), ("last number", "38"))
  damaged = overwritten(save, path, value)
  tab = open_with(damaged, "/")
  expect cells(tab) == boards[0] and warnings(tab) == 0
  tab.visit("/?level=hatchling&hive=4")
  for key in ["h", "h"] { tab.press(key) }
  expect kept_copy(tab) == damaged
  for number in 1..=3 {
    tab.visit("/?level=hatchling&hive={number}")
    expect cells(tab) == boards[number - 1]
  }
}

test "a name that damage has repeated doesn't cost the other hives, or which was played last" {
  (save, boards) = play_three_hives()
  repeated = each(`"hatchling-1":{`, `"hatchling-2":{"marks":7,`)
  tab = open_with(save.replace(`"hatchling-2":{`, repeated), "/")
  expect cells(tab) == boards[2] and tab.is_visible(some_lost)
  tab.visit("/?level=hatchling&hive=1")
  expect cells(tab) == boards[0]
}

test "a tab that's open tells of damage to another hive, once, even if it slept through it" {
  (save, boards) = play_three_hives()
  tab = open_with(save, "/?level=hatchling&hive=3")
  damaged = overwritten(save, "records hatchling-2 marks", "7")
  is_heard = each(true, false)
  tab.store(:local, "hive-counts-itself", damaged, is_heard: is_heard)
  expect tab.is_visible(some_lost) == is_heard and cells(tab) == boards[2]
  for key in ["h", "h", "ctrl+z"] { tab.press(key) }
  expect warnings(tab) == 1 and cells(tab) == boards[2] and kept_copy(tab) == damaged
}

test "a damaged save that there was no room to copy is copied before it's replaced" {
  damaged = overwritten(play_three_hives().0, "records hatchling-2 marks", "7")
  tab = open_tab("/?level=hatchling&hive=3")
  tab.store(:local, "hive-counts-itself", damaged, is_heard: false)
  tab.set_storage_full(true)
  tab.reload()
  for key in ["h", "h"] { tab.press(key) }
  tab.set_storage_full(false)
  tab.press("ctrl+z")
  expect warnings(tab) == 1 and kept_copy(tab) == damaged and save_of(tab) != damaged
}
