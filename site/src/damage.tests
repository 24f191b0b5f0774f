import json
import test_tabs { css, open_tab }
import ./game { Game }
import ./levels { compose }
import ./page_helpers {
  all_lost, cell_of, cells, enter, kept_copy, not_saved, open_with, opening_board, picked_out,
  press_all, queen_3, save_of, solve_first_hive, store_save, suppose, supposition, times_said,
  unread, untouched,
}

with test_tabs

const some_lost = "Some of your saved marks couldn’t be read, so their hives start afresh."

const trial_lost =
  "Some of your saved marks couldn’t be read, so a trial is lost. Your real marks are kept."

test "a damaged record costs only its own hive, and the page says so" {
  tab = open_tab("/")
  solve_first_hive(tab)
  tab.visit("/?level=forager&hive=1")
  enter(tab, "Ada", 2)
  tab.visit("/?level=worker&hive=2")
  opening = cells(tab)
  enter(tab, "Ada", 0)

  save = save_of(tab)
  start = `"worker-2":{"marks":[{"entry":0,"notes":`
  (before, some(notes)) = save.cut_text(start) else panic("Worker 2 isn't saved")
  damaged = before + start + `"x"` + (notes.cut('}').1 else panic("the notes don't end"))
  store_save(tab, damaged, is_heard: false)
  tab.reload()
  expect cells(tab) == opening
  is_told = tab.is_visible(some_lost)

  enter(tab, "Ada", 0)
  tab.reload()
  expect cells(tab).starts_with("0 ") and times_said(tab, unread) == 0 and kept_copy(tab) == damaged
  tab.visit("/?level=hatchling&hive=1")
  expect tab.count(css(".finale")) == 1 and picked_out(tab, "solved") == ["1"]
  tab.visit("/?level=forager&hive=1")
  expect cells(tab).starts_with("2 ")
  expect is_told
}

test "a save that can't be read at all is set aside whole, and the page says so" {
  tab = open_tab("/")
  solve_first_hive(tab)
  damaged = each(`{`, "", "[]", `{"records":7}`)
  store_save(tab, damaged, is_heard: false)
  tab.reload()
  expect cells(tab) == untouched and picked_out(tab, "untried").size == 37
  expect tab.is_visible(all_lost)

  enter(tab, "Gia", 0)
  tab.reload()
  expect cells(tab).ends_with(" 0") and times_said(tab, unread) == 0 and kept_copy(tab) == damaged
}

// Hatchling 1 is solved, and 2 and 3 are begun. Returns the save, and what each of them shows.
fn play_three_hives() -> (Text, List<Text>) {
  tab = open_tab("/", browser: "before")
  var boards = List<Text>()
  for (number, hints) in [(1, 7), (2, 2), (3, 1)] {
    tab.visit("/?level=hatchling&hive={number}")
    press_all(tab, "h ".repeat(2 * hints))
    boards.push(cells(tab))
  }

  (save_of(tab), boards)
}

fn overwritten(save: Str, path: Str, value: Str) -> Text {
  var tree = json.parse(save).tree()
  expect tree.put_at(path.words().list(), json.parse(value).tree())
  tree.json()
}

// A part of a record, and what it becomes. The last three are well formed, but don't fit the hive.
const injuries: List<(Text, Text)> = [
  ("", "null"),
  ("", "[]"),
  ("", `{"marks":[{"notes":{"bits":0}}]}`),
  ("is_solved", `"yes"`),
  ("marks", "7"),
  ("marks 1", `{}`),
  ("marks 2 entry", "9"),
  ("marks 3 notes", `"x"`),
  ("marks 4 notes bits", "0"),
  ("marks 5 notes bits", "1e99"),
  ("marks 6", `{"entry":2,"notes":{"bits":1}}`),
  ("marks 6 notes bits", "127"),
  ("marks 3", `{"entry":5,"notes":{"bits":32}}`),
  ("marks", `[{"notes":{"bits":1}}]`),
]

test "whatever the damage to a record, it's told of and copied, and costs no other hive" {
  set_time_limit(8m)
  (save, boards) = play_three_hives()
  victim = each(1, 2, 3)
  opening = opening_board("/?level=hatchling&hive={victim}")
  for (path, value) in injuries {
    damaged = overwritten(save, "records hatchling-{victim} {path}", value)
    tab = open_with(damaged, "/?level=hatchling&hive={victim}")
    expect tab.is_visible(some_lost) and cells(tab) == opening
    press_all(tab, "h h")
    expect times_said(tab, unread) == 1

    played = cells(tab)
    for number in 1..=3 {
      tab.visit("/?level=hatchling&hive={number}")
      expect cells(tab) == if number == victim { played } else { boards[number - 1] }
      expect times_said(tab, unread) == 0
    }

    expect kept_copy(tab) == damaged
    expect victim == 1 or save_of(tab).contains(`"is_solved":true`)
    tab.close()
  }
}

test "damage to which hive was played last costs no record" {
  (save, boards) = play_three_hives()
  (path, value) = each(("last", "null"), ("last level", `"drone"`), ("last number", "38"))
  damaged = overwritten(save, path, value)
  tab = open_with(damaged, "/")
  expect cells(tab) == boards[0] and times_said(tab, unread) == 0
  tab.visit("/?level=hatchling&hive=4")
  press_all(tab, "h h")
  expect kept_copy(tab) == damaged
  for number in 1..=3 {
    tab.visit("/?level=hatchling&hive={number}")
    expect cells(tab) == boards[number - 1]
  }
}

test "a name that damage has repeated doesn't cost the other hives, or which was played last" {
  (save, boards) = play_three_hives()
  repeated = each(`"hatchling-1":{`, `"hatchling-2":{"marks":7,`)
  tab = open_with(save.replace(`"hatchling-2":{`, repeated), "/")
  expect cells(tab) == boards[2] and tab.is_visible(some_lost)
  tab.visit("/?level=hatchling&hive=1")
  expect cells(tab) == boards[0]
}

test "a tab that's open tells of damage to another hive, once, even if it slept through it" {
  (save, boards) = play_three_hives()
  tab = open_with(save, "/?level=hatchling&hive=3")
  damaged = overwritten(save, "records hatchling-2 marks", "7")
  is_heard = each(true, false)
  store_save(tab, damaged, is_heard: is_heard)
  expect tab.is_visible(some_lost) == is_heard and cells(tab) == boards[2]
  press_all(tab, "h h ctrl+z")
  expect times_said(tab, unread) == 1 and cells(tab) == boards[2] and kept_copy(tab) == damaged
}

test "a damaged save that there was no room to copy is copied before it's replaced" {
  damaged = overwritten(play_three_hives().0, "records hatchling-2 marks", "7")
  tab = open_tab("/?level=hatchling&hive=3")
  store_save(tab, damaged, is_heard: false)
  tab.set_storage_full(true)
  tab.reload()
  press_all(tab, "h h")
  tab.set_storage_full(false)
  tab.press("ctrl+z")
  expect times_said(tab, unread) == 1 and kept_copy(tab) == damaged and save_of(tab) != damaged
}

// How many characters Chromium lets a site store.
const quota = 5 * 1024 * 1024

test "a damaged save isn't replaced while there's room for a move, but not for its copy" {
  damaged = play_three_hives().0.replace("hatchling-2", "hatchlinz-2")
  tab = open_tab("/?level=hatchling&hive=3")
  store_save(tab, damaged, is_heard: false)
  tab.store(:local, "filler", "x".repeat(quota - damaged.size - 100))
  tab.reload()
  press_all(tab, "h h")
  expect kept_copy(tab) is none and save_of(tab) == damaged
  expect tab.is_visible(some_lost) and tab.is_visible(not_saved)

  tab.store(:local, "filler", none)
  press_all(tab, "h h")
  played = cells(tab)
  tab.reload()
  expect cells(tab) == played and times_said(tab, unread) == 0 and kept_copy(tab) == damaged
}

// In Queen 3, Eve is really 0, and Bea is supposed to be 3.
fn save_with_trial() -> Text {
  tab = open_tab(queen_3, browser: "before")
  enter(tab, "Eve", 0)
  suppose(tab, "Bea", 3)
  save_of(tab)
}

// A part of a trial, and what it becomes. From the first `cell` on they're well formed, but don't
// fit the real marks.
const trial_injuries: List<(Text, Text)> = [
  ("", "7"),
  ("", `{}`),
  ("digit", "9"),
  ("marks 2 notes", `"x"`),
  ("cell", "19"),
  ("cell", "4"),
  ("digit", "2"),
  ("marks", "[]"),
  ("marks 4", `{"entry":1,"notes":{"bits":7}}`),
  ("marks 4", `{"notes":{"bits":7}}`),
  ("marks 5 notes bits", "15"),
]

test "whatever the damage to a trial, it's told of and copied, and costs only itself" {
  set_time_limit(8m)
  save = save_with_trial()
  var saves =
    trial_injuries.map(((path, value)) => overwritten(save, "records queen-3 trial {path}", value))

  // A name is repeated, or a value is nested too deeply.
  saves.push(save.replace(`"digit":3`, `"digit":3,"digit":3`))
  saves.push(save.replace(`"digit":3`, `"digit":` + "[".repeat(2000) + "]".repeat(2000)))
  for damaged in saves {
    tab = open_with(damaged, queen_3)
    expect supposition(tab) is none and cell_of(tab, "Eve") == "0" and cell_of(tab, "Bea") == "0–3"
    expect tab.is_visible(trial_lost) and kept_copy(tab) == damaged

    tab.press("0")
    tab.reload()
    expect cell_of(tab, "Eve") == "0" and times_said(tab, unread) == 0 and kept_copy(tab) == damaged
    tab.close()
  }
}

test "a trial outlasts damage to another record, but not to its own real marks" {
  save = save_with_trial()
  tab = open_with(overwritten(save, "records worker-1", "7"), queen_3)
  expect supposition(tab) == "Bea is 3" and tab.is_visible(some_lost)

  // This trial would fit the opening board.
  afresh = open_with(
    overwritten(save, "records queen-3 marks", each("7", `[{"notes":{"bits":1}}]`)),
    queen_3,
  )
  expect supposition(afresh) is none and cell_of(afresh, "Eve") == "0–2"
  expect afresh.is_visible(some_lost)
}

test "damage to the count of trials costs nothing" {
  damaged = overwritten(save_with_trial(), "records queen-3 trial_turns", "-1")
  tab = open_with(damaged, queen_3)
  expect supposition(tab) == "Bea is 3" and cell_of(tab, "Eve") == "0"
  expect times_said(tab, unread) == 0 and kept_copy(tab) == damaged
}

test "a hive stays solved when its trial is damaged" {
  tab = open_with(`{"records":{"hatchling-1":{"marks":[],"is_solved":true,"trial":7}}}`, "/")
  expect tab.is_visible(trial_lost) and picked_out(tab, "solved") == ["1"]
}

// Hatchling 1 is solved. In Queen 3, Eve is really 0, and Bea is supposed to be 3.
fn save_with_every_part() -> Text {
  tab = open_tab("/", browser: "before")
  solve_first_hive(tab)
  tab.visit(queen_3)
  enter(tab, "Eve", 0)
  suppose(tab, "Bea", 3)
  save_of(tab)
}

// Changes the first `from` that follows `start`.
fn respelled(save: Str, start: Str, from: Str, to: Str) -> Text {
  (head, some(rest)) = save.cut_text(start) else panic("there's no {start}")
  (between, some(tail)) = rest.cut_text(from) else panic("there's no {from}")
  concat([head, start, between, to, tail]).utf8_lossy()
}

test "a misspelled name or a null part is told of and copied, and costs no more than its place" {
  set_time_limit(4m)
  save = save_with_every_part()

  // The damaged save, its warning, Eve's cell, and whether the trial and Hatchling 1 are left.
  (damaged, warning, eve, has_trial, is_solved): (Text, Text, Text, Bool, Bool) = match each(0..8) {
    0 => (save.replace("records", "recorda"), all_lost, "0–2", false, false)
    1 => (overwritten(save, "records", "null"), all_lost, "0–2", false, false)
    2 => (respelled(save, "queen-3", "marks", "markz"), some_lost, "0–2", false, true)
    3 => (overwritten(save, "records queen-3 marks", "null"), some_lost, "0–2", false, true)
    4 => (respelled(save, "queen-3", "entry", "entrz"), some_lost, "0–2", false, true)
    5 => (save.replace("queen-3", "queez-3"), some_lost, "0–2", false, true)
    6 => (respelled(save, "hatchling-1", "is_solved", "is_solvez"), some_lost, "0", true, false)
    else => (save.replace(`"trial"`, `"triaz"`), trial_lost, "0", false, true)
  }

  tab = open_with(damaged, queen_3)
  expect tab.is_visible(warning) and kept_copy(tab) == damaged
  expect cell_of(tab, "Eve") == eve and (supposition(tab) == "Bea is 3") == has_trial
  tab.press("0")
  tab.reload()
  expect times_said(tab, unread) == 0 and kept_copy(tab) == damaged
  tab.visit("/?level=hatchling&hive=1")
  expect picked_out(tab, "solved").has("1") == is_solved
}

test "a misspelled name for the hive that was played last costs nothing" {
  damaged = save_with_every_part().replace(`"last"`, `"lasz"`)
  tab = open_with(damaged, each(queen_3, "/"))
  expect tab.address() == queen_3 and kept_copy(tab) == damaged
  expect cell_of(tab, "Eve") == "0"
    and supposition(tab) == "Bea is 3"
    and times_said(tab, unread) == 0
  tab.visit("/?level=hatchling&hive=1")
  expect picked_out(tab, "solved") == ["1"]
}

test "an unknown part is told of and copied, costs nothing, and is gone from the next save" {
  damaged = overwritten(save_with_every_part(), each("records queen-3 extra", "extra"), "1")
  tab = open_with(damaged, queen_3)
  expect tab.is_visible("Some of your saved marks couldn’t be read, but the rest are kept.")
  expect cell_of(tab, "Eve") == "0" and supposition(tab) == "Bea is 3" and kept_copy(tab) == damaged
  tab.visit("/?level=hatchling&hive=1")
  expect picked_out(tab, "solved") == ["1"]

  tab.visit(queen_3)
  enter(tab, "Fay", 0)
  tab.reload()
  expect times_said(tab, unread) == 0 and not save_of(tab).contains("extra")
}

const hatchling_2 = HiveId { level: :hatchling, number: 2 }

// The path to each named part of a value, such as "records queen-3 marks 0 notes".
fn named_parts(value: json.Node, path: Str) -> List<Text> {
  var paths = List<Text>()
  for at, item in (value.as_list() else json.no_items).list() {
    paths.append(named_parts(item, "{path} {at}"))
  }

  for member in value.as_object() else json.no_members {
    paths.push("{path} {member.name}")
    paths.append(named_parts(member.value, "{path} {member.name}"))
  }

  paths
}

type Injury = misspelled | nulled | removed | repeated | given_a_stranger

fn injured(save: Str, path: Str, injury: Injury) -> Text {
  route = path.words().list()
  name = route[route.size - 1]
  var tree = json.parse(save).tree()
  value = tree.remove_at(route) else panic("there's no {path}")
  written = value.json()

  // The part's place is held by a marker, since a tree can't repeat a name.
  expect tree.put_at(route[..route.size - 1] + ["?"], :null)
  members: Text = match injury {
    :misspelled => "{json.quote("{name}z")}:{written}"
    :nulled => "{json.quote(name)}:null"
    :removed => return without(save, route)
    :repeated => "{json.quote(name)}:{written},{json.quote(name)}:{written}"
    :given_a_stranger => "{json.quote(name)}:{written},{json.quote("stranger")}:{written}"
  }

  tree.json().replace(`"?":null`, members)
}

fn without(save: Str, route: [Str]) -> Text {
  var tree = json.parse(save).tree()
  _ = tree.remove_at(route)
  tree.json()
}

test "whatever befalls any named part of a save, it's noticed, and costs only what the page says" {
  set_time_limit(4m)
  puzzle = compose(hatchling_2)
  var game = Game(puzzle, []), sound = Progress {}
  game.write(game.first_open(), :enter(0))
  sound.keep(HiveId { level: :queen, number: 12 }, game.marks, none, true)
  sound.keep(hatchling_2, game.marks, Trial.start(game.marks, game.first_open(), 1), false)
  save = json.encode(sound)
  expect loss_in(save, hatchling_2, puzzle) is none

  injury = Injury.all[each(0..Injury.all.size)]
  for path in named_parts(json.parse(save).root(), "") {
    route = path.words().list()

    // The page could have written a save without one of these.
    is_optional = route is ["records", _] or route.last() is some("entry" | "trial" | "trial_turns")
    if injury == :removed and is_optional { continue }

    damaged = injured(save, path, injury)
    loss = loss_in(damaged, hatchling_2, puzzle) else panic("{path} was {injury.name} unnoticed")
    left = salvage(damaged) else Progress {}
    is_in_trial = route is ["records", _, "trial", ..]
    for name, record in sound.records {
      kept = left.records.get(name) else Record {}
      if (kept.marks, kept.is_solved) != (record.marks, record.is_solved) {
        expect loss == if route == ["records"] { :all_marks } else { :some_marks }
        expect route == ["records"] or (route[1] == name and not is_in_trial)
      } else if kept.trial != record.trial {
        expect loss == :a_trial and route[1] == name
      }
    }

    // Only which hive was played last, and the count of trials, can be spoiled with no warning.
    expect loss != :only_bookkeeping or route[0] == "last" or route.last() == "trial_turns"

    // The next save is sound again.
    expect loss_in(json.encode(left), hatchling_2, puzzle) is none
  }
}
