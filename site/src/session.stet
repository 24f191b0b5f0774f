// The state of the page: which hive is open, and what the player is doing in it.
import router
import storage
import extra/undo
import widgets/dialog
import widgets/toasts
import ./comb { Cell }
import ./damage { Loss, loss_in, salvage }
import ./explain { Explanation, Scene, explain }
import ./game { Game }
import ./hint { Hint, hint_for }
import ./lead { find_lead }
import ./levels { HiveId, Level, compose }
import ./mark { Edit, Mark }
import ./progress { Progress }
import ./words

const save_key = "hive-counts-itself"

live saved =
  storage.slot(save_key, Progress {}, from_text: salvage, on.outside_change: heed_other_tab())

pub live progress = @saved.value

// The damaged save that the player was last warned of.
var warned_of: Text? = none

live addressed = HiveId.parse(router.query("level") else "", router.query("hive") else "")

// This follows the address by `open`, so that it changes together with the vars that go with it.
pub var id: HiveId = @addressed else @progress.last
pub live puzzle = compose(@id)
pub live game = Game(@puzzle, @progress.marks(@id))
pub live limits = @game.limits()
pub live verdicts = @game.verdicts()
pub live is_finished = @game.is_finished()

pub var history = undo.History<List<Mark>>.new()

// The marks that the history leads to, and that an open hint is about.
var known_marks: List<Mark> = @game.marks

pub var selected: Cell = opening_cell(@game, @id.level)
var wants_hint = false

// Which of the hint's scenes is on the board.
pub var link = 0

live current_hint: Hint? = if @wants_hint { hint_for(@game) } else { none }
pub live explanation: Explanation? = @current_hint.map(found => explain(@game, found))
pub live scene: Scene = @explanation?.scenes.get(@link) else Scene.of(@puzzle.hive, @limits, @selected)

// An address that names no hive opens the one that was played last, and becomes that hive's.
task follow_address {
  restart on @addressed

  open(@addressed else @progress.last)
  if @addressed is none { router.replace(@id.address()) }
  heed_damage()
}

fn open(next: HiveId) {
  if next == @id { return }
  @id = next
  @selected = opening_cell(@game, @id.level)
  forget_moves()
}

// A beginner is started at a member who has something to tell.
fn opening_cell(opened: Game, level: Level) -> Cell {
  if level != :hatchling { return opened.first_open() }
  find_lead(opened.puzzle.hive, opened.limits())?.speaker else opened.first_open()
}

// Undo would erase another tab's work, so its history ends when that tab changes this hive.
fn heed_other_tab() {
  if @game.marks != @known_marks { forget_moves() }
  heed_damage()
}

// If the save is damaged, this copies it to where the slot puts one that it can't read at all, and
// says what's been lost.
fn heed_damage() {
  text = Storage.get(:local, save_key) else return
  loss = loss_in(text, @id, @puzzle) else return

  // If there's no room for the copy, it's tried again before each save.
  _ = Storage.set(:local, "{save_key}.unread", text)
  if warning(loss) is some(sentence) and @warned_of != text {
    toasts.show(sentence, kind: :warning, duration: 0s)
    @warned_of = text
  }
}

table warning(loss: Loss) -> Str? {
  :no_marks   => none
  :some_marks => "Some of your saved marks couldn’t be read, so their hives start afresh."
  :all_marks  => "Your saved marks couldn’t be read, so every hive starts afresh."
}

fn forget_moves() {
  @history.clear()
  @known_marks = @game.marks
  close_hint()
}

pub fn select(cell: Cell) {
  @selected = cell
  close_hint()
}

// The cell that the hint is about gets selected, so that the player can fill it in by hand.
pub fn show_hint() {
  if @is_finished { return }
  @wants_hint = true
  @link = 0
  if @current_hint is some(found) { @selected = found.changes[0].cell }
}

pub fn show_link(at: Int) { @link = at }

pub fn close_hint() { @wants_hint = false }

pub fn write(change: Edit) { play(:write(change)) }

pub fn accept_hint() { play(:accept_hint) }

pub fn step_back() { play(:undo) }

pub fn step_forward() { play(:redo) }

// Undo ends at a reload, so this asks before it erases unfinished work, even another tab's.
pub action start_over() {
  skip if running

  catch_up()
  if not @is_finished and not @game.is_untouched() {
    is_agreed = await dialog.confirm(
      "Start {@id.title()} over?",
      detail: "This erases all of your marks in it.",
      accept: "Start over",
      is_destructive: true,
    )

    if not is_agreed { return }
  }

  play(:start_over)
}

// A tab that was frozen hasn't heard what the others saved.
fn catch_up() { @saved.read_again() }

// What a move is to do. It holds no marks, since those could be stale by the time it's played.
type Intent = write(Edit) | accept_hint | start_over | undo | redo

// This is the only way to save, so every move starts from the newest saved marks.
fn play(intent: Intent) {
  catch_up()
  next = Game(@puzzle, marks_after(intent) else return)
  close_hint()
  if next.marks == @game.marks { return }
  if intent is not :undo | :redo { @history.record(@game.marks) }

  (hive, marks, finishes) = (@id, next.marks_to_save(), next.is_finished())
  @known_marks = next.marks
  heed_damage()
  @saved.change(it => it.keep(hive, marks, finishes))
}

// Returns none if the move can't be made. Undo and Redo take their step in the history here.
fn marks_after(intent: Intent) -> List<Mark>? {
  match intent {
    :write(change) => {
      if refusal(change) is some(why) {
        toasts.show(why, duration: 3s)
        return none
      }

      var next = copy @game
      next.write(@selected, change)
      next.marks
    }
    :accept_hint => @current_hint?.marks(@game)
    :start_over => Game(@puzzle, []).marks
    :undo | :redo => {
      var marks = copy @game.marks
      has_moved = if intent == :undo {
        @history.undo(edit marks)
      } else {
        @history.redo(edit marks)
      }

      if has_moved { marks } else { none }
    }
  }
}

// Why the selected cell can't take this change, if it can't.
fn refusal(change: Edit) -> Text? {
  if @is_finished { return "This hive is finished. Start over to play it again." }

  name = words.name(@selected)
  if @game.is_starter(@selected) {
    return "{name} has a starting number, which can’t be changed."
  }

  seen = @puzzle.hive.members[@selected].line.size
  if change is :enter(digit) | :rule_out_or_in(digit) and digit > seen {
    return "{name} sees only {seen.with_noun("cell", "cells")}, so she can’t be {digit}."
  }

  none
}
