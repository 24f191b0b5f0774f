// The state of the page: which hive is open, and what the player is doing in it.
import router
import extra/undo
import widgets/dialog
import widgets/toasts
import ./comb { Cell }
import ./explain { Explanation, Scene, explain }
import ./game { Game }
import ./hint { Hint }
import ./hive { Digit }
import ./lead { find_lead }
import ./levels { HiveId, Level, compose }
import ./mark { Edit }
import ./position { Ending, Move, Position }
import ./refusal { Refusal }
import ./saving

live addressed = HiveId.parse(router.query("level") else "", router.query("hive") else "")

// This follows the address by `open`, so that it changes together with the vars that go with it.
pub var id: HiveId = @addressed else saving.progress.last
pub live puzzle = compose(@id)
pub live position = Position(@puzzle, saving.progress.marks(@id), saving.progress.trial(@id))

// These go by the real marks.
pub live game = @position.game
pub live is_finished = @game.is_finished()

// These go by the trial's, while there is one.
pub live limits = @position.limits()
pub live verdicts = @position.verdicts()

pub var history = undo.History<Position>.new()

// The position that the history leads to, and that an open hint or check is about.
var known: Position = @position

pub var selected: Cell = opening_cell(@game, @id.level)
var wants_hint = false
var wants_check = false

// Whether the next digit that's pressed is to be supposed.
pub var is_supposing = false

// Which of the hint's scenes is on the board.
pub var link = 0

live hint: Hint? = if @wants_hint { @position.hint() } else { none }
pub live explanation: Explanation? = @hint.map(found => explain(@position, found))
pub live can_mark_hint = @hint?.changes.is_empty() == false

// What Check found, while its message shows.
pub live wrong_cells: Int? = if @wants_check { @position.check() } else { none }

pub live scene: Scene =
  @explanation?.scenes.get(@link) else Scene.of(@puzzle.hive, @limits, @selected)

// An address that names no hive opens the one that was played last, and becomes that hive's.
task follow_address {
  restart on @addressed

  open(@addressed else saving.progress.last)
  if @addressed is none { router.replace(@id.address()) }
  saving.note_open_hive(@id, @puzzle)
}

fn open(next: HiveId) {
  if next == @id { return }
  @id = next
  @selected = opening_cell(@game, @id.level)
  @is_supposing = false
}

// A beginner is started at a member who has something to tell.
fn opening_cell(opened: Game, level: Level) -> Cell {
  if level != :hatchling { return opened.first_open() }
  find_lead(opened.puzzle.hive, opened.limits())?.speaker else opened.first_open()
}

task watch_position {
  restart on @position

  forget_stale_moves()
}

// The position changes without a move when another hive is opened, or another tab plays this one.
// Undo would then put back marks that don't belong, so its history ends.
fn forget_stale_moves() {
  if @position == @known { return }
  @history.clear()
  @known = @position
  close_hint()
  close_check()
}

pub fn select(cell: Cell) {
  @selected = cell
  @is_supposing = false
  close_hint()
  close_check()
}

pub fn set_supposing(is_on: Bool) { @is_supposing = is_on }

// The cell that the hint is about gets selected, so that the player can fill it in by hand.
pub fn show_hint() {
  if @is_finished { return }
  close_check()
  @wants_hint = true
  @is_supposing = false
  @link = 0
  if @hint?.cell() is some(cell) { @selected = cell }
}

pub fn show_link(at: Int) { @link = at }

pub fn close_hint() { @wants_hint = false }

// This catches up first, so that it never counts marks that another tab has since changed.
pub fn show_check() {
  @is_supposing = false
  if not start_from_newest() or @is_finished { return }
  close_hint()
  if @position.trial is none { @wants_check = true } else { refuse(:would_peek) }
}

pub fn close_check() { @wants_check = false }

pub fn clear_mistakes() { play(:make(:clear_mistakes)) }

pub fn write(change: Edit) { play(:make(:write(@selected, change))) }

pub fn start_trial(digit: Digit) { play(:make(:suppose(@selected, digit))) }

pub fn end_trial(ending: Ending) { play(:make(:end(ending))) }

pub fn mark_hint() { play(:mark_hint) }

pub fn undo() { play(:undo) }

pub fn redo() { play(:redo) }

// Undo ends at a reload, so this asks before it erases unfinished work, even another tab's.
pub action start_over() {
  skip if running

  if not start_from_newest() { return }
  if not @is_finished and not @position.is_untouched() {
    is_agreed = await dialog.confirm(
      "Start {@id.title()} over?",
      detail: "This erases all of your marks in it{if @position.trial is none { "" } else { ", and the trial" }}.",
      accept: "Start over",
      is_destructive: true,
    )

    if not is_agreed { return }
  }

  play(:start_over)
}

// A tab that was frozen hasn't heard what the others saved. If one has started or ended a trial,
// a move could land on marks that it wasn't meant for, so this says so and returns false.
fn start_from_newest() -> Bool {
  seen = trial_stamp()
  saving.read_newest()
  forget_stale_moves()
  if trial_stamp() == seen { return true }

  refuse(:missed_trial)
  false
}

// Each start or end of a trial is a turn. One can also go without a turn: by damage, by a tab from
// an earlier release, or with unsaved moves.
fn trial_stamp() -> (u32, Cell?, Digit?) {
  (saving.saved_trial_turns(@id), @position.trial?.cell, @position.trial?.digit)
}

// What the player has asked for. Another tab's save can close the hint and end the history, so
// those are only looked at once this tab has caught up.
type Intent = make(Move) | mark_hint | start_over | undo | redo

// This is the only way to save, so every move starts from the newest saved marks.
fn play(intent: Intent) {
  @is_supposing = false
  has_moved = start_from_newest() and make_move(intent)
  if has_moved or saving.has_unsaved() { saving.save() }
}

// Returns whether that changed anything.
fn make_move(intent: Intent) -> Bool {
  next = position_after(intent) else return false
  close_hint()
  if next == @position { return false }
  close_check()
  if intent is not :undo | :redo { @history.record(@position) }

  @known = next
  saving.keep(@id, next)
  true
}

// Returns none if the move can't be made. Undo and Redo move through the history here.
fn position_after(intent: Intent) -> Position? {
  match intent {
    :make(move) => attempt(move)
    :mark_hint => attempt(:mark(try @hint))
    :start_over => Position(@puzzle, [], none)
    :undo | :redo => {
      var next = copy @position
      has_moved = if intent == :undo { @history.undo(edit next) } else { @history.redo(edit next) }
      if has_moved { next } else { none }
    }
  }
}

// If the move is refused, this says why.
fn attempt(move: Move) -> Position? {
  @position.after(move) catch why {
    refuse(why)
    none
  }
}

// Each refusal takes the last one's place, since that toast goes when its action is stopped.
action refuse(why: Refusal) {
  restart if running

  _ = await toasts.show_with_button(why.sentence(), "Dismiss", duration: why.time_shown())
}
