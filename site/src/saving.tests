// Keeping marks past a reload, and playing on while they can't be saved, in one tab and in two.
import random
import test_tabs { BrowserTab, css, open_tab, wait }
import ./page_helpers {
  cell_of, cells, cells_of, check, choose, enter, not_saved, pass_on, picked_out, press_all,
  queen_3, save_of, solve_first_hive, store_save, suppose, supposition, times_said, worker_1,
}

with test_tabs

test "marks outlast a reload, and the page comes back to the hive that was played last" {
  tab = open_tab(worker_1)
  enter(tab, "Bea", 2)
  choose(tab, "Cy")
  tab.click("Rule out 1")
  played = cells(tab)
  expect played.starts_with("1 2 0, 2–4")
  tab.reload()
  expect cells(tab) == played
  expect cells(open_tab("/")) == played
}

test "moves that couldn't be saved aren't lost to an older save, and are saved once there's room" {
  tab = open_tab("/")
  tab.press("0")
  tab.set_storage_full(true)
  press_all(tab, "left 0 left 1 left 1 ctrl+z")
  expect cells(tab) == "1 0–2 0–2 0–1 1 0 0"
  tab.set_storage_full(false)
  tab.press("ctrl+shift+z")
  tab.reload()
  expect cells(tab) == "1 0–2 0–2 1 1 0 0"
}

fn lost_in(hive: Str) -> Text {
  "Another tab has changed {hive}, so your unsaved moves in {hive} were lost."
}

fn finish(tab: BrowserTab) {
  while tab.is_enabled("Hint") { press_all(tab, "h h") }
}

// In Queen 3, Eve's 0 is saved and Bea's 2 isn't. The storage is still full.
fn open_with_unsaved_move() -> BrowserTab {
  tab = open_tab(queen_3)
  enter(tab, "Eve", 0)
  tab.set_storage_full(true)
  enter(tab, "Bea", 2)
  expect times_said(tab, not_saved) == 1
  tab
}

test "after a failed save, a tab saves again, and keeps another's work in a different hive" {
  set_time_limit(2m)
  other = open_tab(worker_1)
  tab = open_with_unsaved_move()
  tab.set_storage_full(false)
  enter(other, "Bea", 1)
  tab.click("Dismiss")
  finish(tab)
  for each_tab in [tab, other] { each_tab.reload() }
  expect tab.count(css(".finale")) == 1 and picked_out(tab, "solved") == ["3"]
  expect cell_of(other, "Bea") == "1"
}

test "another tab's saved marks win over unsaved ones in the same hive, and the page says so" {
  other = open_tab(queen_3)
  tab = open_with_unsaved_move()
  tab.set_storage_full(false)
  enter(other, "Jo", 1)
  expect check(tab) == "1 cell is wrong." and cells_of(tab, "Eve Jo Bea") == "0 1 0–3"
  expect times_said(tab, lost_in("Queen 3")) == 1
  enter(tab, "Fay", 0)
  tab.reload()
  expect cells_of(tab, "Eve Fay Jo Bea") == "0 0 1 0–3"
}

test "each hive whose unsaved moves were lost has its own warning, which outlasts a save" {
  set_time_limit(2m)
  (tab, other) = (open_tab(queen_3), open_tab(queen_3))
  tab.set_storage_full(true)
  enter(tab, "Bea", 2)
  tab.click("Worker")
  enter(tab, "Bea", 1)
  tab.set_storage_full(false)
  wait(2s)
  enter(other, "Jo", 1)
  other.visit(worker_1)
  enter(other, "Cy", 2)

  warnings = [lost_in("Queen 3"), lost_in("Worker 1"), not_saved]
  expect cells_of(tab, "Bea Cy") == "0–3 2" and tab.count(css(".toast")) == 3
  expect warnings.map(warning => times_said(tab, warning)) == [1, 1, 1]
  enter(tab, "Bea", 0)
  expect warnings.map(warning => times_said(tab, warning)) == [1, 1, 0]
}

test "a dismissed warning comes back, once, for the next move that can't be saved" {
  tab = open_with_unsaved_move()
  tab.click("Dismiss")
  expect times_said(tab, not_saved) == 0
  enter(tab, "Fay", 0)
  expect times_said(tab, not_saved) == 1
  tab.set_storage_full(false)
  enter(tab, "Jo", 0)
  expect times_said(tab, not_saved) == 0
  tab.reload()
  expect cells_of(tab, "Eve Bea Fay Jo") == "0 2 0 0"
}

test "a hive that was finished unsaved stays solved, though another tab's marks win there" {
  (tab, other) = (open_tab("/"), open_tab("/"))
  tab.set_storage_full(true)
  solve_first_hive(tab)
  tab.set_storage_full(false)
  enter(other, "Cy", 0)
  expect times_said(tab, lost_in("Hatchling 1")) == 1 and cells(tab) == cells(other)

  // Nothing more is lost by a second move there.
  enter(other, "Dot", 0)
  expect times_said(tab, lost_in("Hatchling 1")) == 1
  enter(tab, "Gia", 0)
  tab.reload()
  expect cells(tab) == "1 0–2 0 0 0–2 0–2 0" and picked_out(tab, "solved") == ["1"]
}

test "once there's room, even a refused move saves a hive that was finished without any" {
  tab = open_tab("/")
  tab.set_storage_full(true)
  solve_first_hive(tab)
  expect cells(tab) == "1 1 2 1 1 0 0"
  tab.set_storage_full(false)
  tab.press("1")
  tab.reload()
  expect tab.count(css(".finale")) == 1
}

test "making room by clearing the save costs no hive that has unsaved moves" {
  tab = open_with_unsaved_move()
  tab.set_storage_full(false)
  store_save(tab, none, is_heard: each(true, false))
  enter(tab, "Jo", 0)
  expect times_said(tab, lost_in("Queen 3")) == 0
  tab.reload()
  expect cells_of(tab, "Eve Bea Jo") == "0 2 0"
}

test "a mark that was meant for an unsaved trial lands on nothing that another tab has saved" {
  (sleeper, other) = (open_tab("/"), open_tab("/", browser: "another"))
  sleeper.set_storage_full(true)
  suppose(sleeper, "Cy", 2)
  sleeper.set_storage_full(false)
  if each(false, true) { suppose(other, "Cy", each(1, 2)) }
  enter(other, "Bea", 0)
  save = save_of(other)
  pass_on(other, sleeper, is_heard: false)
  enter(sleeper, "Dot", 1)
  expect cells(sleeper) == cells(other) and supposition(sleeper) == supposition(other)
  expect times_said(sleeper, lost_in("Hatchling 1")) == 1
  expect save_of(sleeper) == save
}

const level_titles: List<Text> = ["Hatchling", "Worker"]

// One of two tabs, and what it ought to hold. A board is what Bea and Cy show, in the first hive of
// a level. Each tab has its own browser, so that it can miss what the other saves.
type Player {
  tab: BrowserTab,
  level: Int = 0,
  is_full: Bool = false,
  is_warned: Bool = false,
  // For each level: its board, the saved one that this grew from, and how often moves were lost.
  boards: List<Text>,
  bases: List<Text>,
  losses: List<Int> = [0, 0],
}

fn Player.hear(edit self, saved: [Text]) {
  for level, board in saved {
    if board == @bases[level] { continue }
    if @boards[level] != @bases[level] and @boards[level] != board { @losses[level] += 1 }
    @boards[level] = board
    @bases[level] = board
  }
}

fn Player.compare(self) {
  expect cells_of(@tab, "Bea Cy") == @boards[@level]
  expect times_said(@tab, not_saved) == if @is_warned { 1 } else { 0 }
  for level, title in level_titles {
    expect times_said(@tab, lost_in("{title} 1")) == @losses[level]
  }
}

test "whatever two tabs do as storage fills and empties, each move is saved or said not to be" {
  set_time_limit(4m)
  var rng = random.new(each(0..6))
  var saved: List<Text> = ["0–2 0–2", "0–3 0–4"]
  var players: List<Player> = ["first", "second"].map(browser => {
    Player { tab: open_tab("/", browser: browser), boards: saved, bases: saved }
  })

  for _ in 0..40 {
    at = rng.below(2)
    edit player = players[at]
    match rng.below(8) {
      0 | 1 => {
        player.is_full = not player.is_full
        player.tab.set_storage_full(player.is_full)
      }
      2 => {
        player.level = 1 - player.level
        player.tab.click(level_titles[player.level])
      }
      3 => {
        if not player.is_warned or player.losses != [0, 0] { continue }
        player.tab.click("Dismiss")
        player.is_warned = false
      }
      else => {
        player.hear(saved)
        var shown: List<Text> = player.boards[player.level].words().list().map(it => it)
        cell = rng.below(2)
        digit = ((shown[cell].to_int() else rng.below(3)) + 1 + rng.below(2)) % 3
        enter(player.tab, ["Bea", "Cy"][cell], digit)
        shown[cell] = "{digit}"
        player.boards[player.level] = shown.join(" ")
        player.is_warned = player.is_full
        player.compare()
        if player.is_full { continue }

        saved = copy player.boards
        player.bases = copy saved
        is_heard = rng.below(2) == 0
        pass_on(players[at].tab, players[1 - at].tab, is_heard: is_heard)
        if is_heard { players[1 - at].hear(saved) }
      }
    }

    for either in players { either.compare() }
  }

  for level, address in ["/?level=hatchling&hive=1", worker_1] {
    for player in players {
      player.tab.visit(address)
      expect cells_of(player.tab, "Bea Cy") == saved[level]
    }
  }
}
