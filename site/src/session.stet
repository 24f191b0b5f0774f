// The state of the page: which hive is open, and what the player is looking at in it. Her marks
// are changed by moves.stet.
import router
import ./comb { Cell }
import ./explain { Explanation, Scene, explain }
import ./game { Game }
import ./hint { Hint }
import ./lead { find_lead }
import ./levels { HiveId, Level, compose }
import ./position { Position }
import ./saving

live addressed = HiveId.parse(router.query("level") else "", router.query("hive") else "")

// This follows the address by `open`, so that it changes together with the vars that go with it.
pub var id: HiveId = @addressed else saving.progress.last
pub live puzzle = compose(@id)
pub live position = Position(@puzzle, saving.progress.marks(@id), saving.progress.trial(@id))

// These go by the real marks.
pub live game = @position.game
pub live is_finished = @game.is_finished()

// These go by the trial's, while there is one.
pub live limits = @position.limits()
pub live verdicts = @position.verdicts()

pub var selected: Cell = opening_cell(@game, @id.level)
var wants_hint = false
var wants_check = false

// Whether the next digit that's pressed is to be supposed.
pub var is_supposing = false

// Which of the hint's scenes is on the board.
pub var link = 0

pub live hint: Hint? = if @wants_hint { @position.hint() } else { none }
pub live explanation: Explanation? = @hint.map(found => explain(@position, found))
pub live can_mark_hint = @hint?.changes.is_empty() == false

// What Check found, while its message shows.
pub live wrong_cells: Int? = if @wants_check { @position.check() } else { none }

pub live scene: Scene =
  @explanation?.scenes.get(@link) else Scene.of(@puzzle.hive, @limits, @selected)

// An address that names no hive opens the one that was played last, and becomes that hive's.
task follow_address {
  restart on @addressed

  open(@addressed else saving.progress.last)
  if @addressed is none { router.replace(@id.address()) }
  saving.note_open_hive(@id, @puzzle)
}

fn open(next: HiveId) {
  if next == @id { return }
  @id = next
  select(opening_cell(@game, @id.level))
}

// A beginner is started at a member who has something to tell.
fn opening_cell(opened: Game, level: Level) -> Cell {
  if level != :hatchling { return opened.first_open() }
  find_lead(opened.puzzle.hive, opened.limits())?.speaker else opened.first_open()
}

pub fn select(cell: Cell) {
  @selected = cell
  @is_supposing = false
  close_hint()
  close_check()
}

pub fn set_supposing(is_on: Bool) { @is_supposing = is_on }

// The cell that the hint is about gets selected, so that the player can fill it in by hand.
pub fn show_hint() {
  if @is_finished { return }
  close_check()
  @wants_hint = true
  @is_supposing = false
  @link = 0
  if @hint?.cell() is some(cell) { @selected = cell }
}

pub fn show_link(at: Int) { @link = at }

pub fn close_hint() { @wants_hint = false }

pub fn show_check() { @wants_check = true }

pub fn close_check() { @wants_check = false }
