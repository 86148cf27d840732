// The game that's on the screen, and the hands that are playing it.
import worker
import ./chimes
import ./display
import ./game { Game, Turn }
import ./geometry { Point }
import ./grid { Square }
import ./hand { Hand }
import ./opponent { Level }
import ./puzzles { Puzzle }
import ./rules { Move, Position }
import ./setup { Setup }
import ./slots
import ./solving

pub var choices = slots.resumed.choices
pub var current = slots.resumed.replay()
pub var pointer = Hand()
pub var hint: Move? = none

// How many of the game's turns are on the board, while that isn't all of them.
var looking_at: Int? = none

// The latest move that was tried, if the rules refused it.
pub var refused: Move? = none

// A pillar move that the page is showing before it makes it.
var intent: Move? = none

pub live is_looking_back = @looking_at is not none
pub live shown_count = @looking_at else @current.turns.size

// The board and the panels go by this, and not by the whole game.
live shown = @current.up_to(@shown_count)
pub live position = @shown.position
pub live shown_turn: Turn? = @shown.turns.last()

pub live outcome = @position.outcome()
pub live moves_left = solving.puzzle.map(open => open.moves - @current.turns.size.ceil_div(2))
pub live is_over = @outcome is not none or @moves_left == 0
pub live is_solved = solving.puzzle is not none and @outcome is some(:won(:rings, _))
pub live is_game_unfinished = (solving.set_aside else @current).is_unfinished()

live page_level = if solving.puzzle is none { @choices.level } else { some(Level.unblinking) }
pub live is_against_page = @page_level is not none
live awaits_page = @is_against_page and @position.turn == :crosses and not @is_over
live awaits_person = not @is_over and not @awaits_page
pub live is_pages_turn = @awaits_page and not @is_looking_back
pub live can_play = @awaits_person and not @is_looking_back
pub live can_undo = not @current.turns.is_empty() and not @is_looking_back
pub live aim = if @is_pages_turn { @intent } else { @pointer.aim(@position) }

pub live inspected = @pointer.inspected(@position)
pub live endangered: List<Square> = if @awaits_person { @position.endangered() } else { [] }

// While the pillar is held, the shadow follows it.
pub live shown_board = match @aim {
  some(:pillar(to)) => @position.board.relit(to)
  else => @position.board
}

tested claim if @is_looking_back {
  solving.puzzle is none and @pointer.grip is none and @hint is none and @intent is none
}

pub fn start(next: Setup) {
  @choices = next
  _ = solving.close()
  @current = Game(rules.opening(next.floor))
  after_change()
}

pub fn start_puzzle(next: Puzzle) {
  solving.open(next, @current)
  @current = Game(next.start())
  after_change()
}

// The game hasn't changed, so it isn't saved over whatever another tab has played since.
pub fn resume_game() {
  @current = solving.close() else return
  forget_old_position()
}

pub fn undo() {
  if not @can_undo { return }
  @current.take_back(if @is_against_page { :rings } else { @position.turn.other() })
  after_change()
}

pub fn can_look_at(count: Int) -> Bool {
  solving.puzzle is none and 0 <= count <= @current.turns.size and count != @shown_count
}

pub fn look_at(count: Int) {
  claim never uses Storage
  claim never uses chimes.play

  if not can_look_at(count) { return }
  find_hint.stop()
  show(count)
}

// Puts the position after this many turns on the board, with nothing held or suggested.
fn show(count: Int) {
  claim @current == old @current and @choices == old @choices

  @looking_at = if count < @current.turns.size { count } else { none }
  let_go()
  @hint = none
  @intent = none
}

pub fn play_from_here() {
  if not @is_looking_back { return }
  @current = @shown
  after_change()
}

pub fn hover(point: Point?) { @pointer.hover(point) }

pub fn let_go() {
  @pointer.let_go()
  @refused = none
}

pub fn press(point: Point) {
  @refused = none
  if @can_play { @pointer.press_down(@position, point) } else { @pointer.hover(point) }
}

pub fn release(point: Point) {
  if @pointer.release(@position, point) is some(move) { play(move) }
}

fn play(move: Move) {
  // A browser's sound can panic, and a panic here would undo the move.
  claim never uses chimes.Speaker

  if not @current.play(move) {
    @refused = move
    return
  }

  after_change()
  if display.has_sound and @current.turns.last() is some(turn) { chimes.play(turn) }
}

fn after_change() {
  forget_old_position()
  save()
}

fn forget_old_position() {
  @pointer = Hand()
  find_hint.stop()
  show(@current.turns.size)
}

fn save() {
  match solving.puzzle {
    none => slots.save(@choices, @current)
    some(open) => if @is_solved { solving.tick(open) }
  }
}

// Another tab may save over the game that this one opened with, before it has made a move.
task keep_opening_game { slots.keep_in_tab(@choices, @current) }

task reply {
  run while @is_pages_turn
  restart on @position

  level = @page_level else return
  await sleep(500ms)
  move = await think(@position, level) else return

  // The page holds the pillar for a moment, so that a person can see the ambush before it's over.
  if move is :pillar(_) {
    @intent = move
    await sleep(1200ms)
  }

  play(move)
}

pub action find_hint() {
  restart if running

  @refused = none
  if @can_play { @hint = await think(@position, :unblinking) }
}

// If no worker can be started, the page thinks on its own thread.
fn think(from: Position, level: Level) -> Move? {
  seed = Random.below(1_000_000)
  await worker.run(() => opponent.choose(from, level, seed)) else opponent.choose(from, level, seed)
}
