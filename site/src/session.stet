// The game that's on the screen, and the hands that are playing it.
import storage
import worker
import ./game { Game }
import ./geometry { Point }
import ./grid { Square }
import ./hand { Hand }
import ./opponent { Level }
import ./rules { Move, Position }
import ./saving
import ./setup { Setup }
import ./words

// It's read only when the page opens, so two tabs don't play in each other's games.
live saved = storage.slot("game", saving.fresh)

pub var choices = @saved.value.choices
pub var current = @saved.value.replay()
pub var pointer = Hand()
pub var hint: Move? = none

// Why the latest try was refused.
pub var complaint: Text? = none

// A pillar move that the page is showing before it makes it.
var intent: Move? = none

pub live position = @current.position
pub live outcome = @position.outcome()
pub live is_against_page = @choices.level is not none
pub live is_pages_turn = @is_against_page and @position.turn == :crosses and @outcome is none
pub live can_play = @outcome is none and not @is_pages_turn
pub live can_undo = not @current.turns.is_empty()
pub live aim = if @is_pages_turn { @intent } else { @pointer.aim(@position) }

pub live inspected = @pointer.inspected(@position)
pub live endangered: List<Square> = if @can_play { @position.endangered() } else { [] }

// While the pillar is held, the shadow follows it.
pub live shown_board = match @aim {
  some(:pillar(to)) => @position.board.relit(to)
  else => @position.board
}

pub fn start(next: Setup) {
  @choices = next
  @current = Game(rules.opening(next.floor))
  after_change()
}

pub fn undo() {
  @current.take_back(if @is_against_page { :rings } else { @position.turn.other() })
  after_change()
}

pub fn hover(point: Point?) { @pointer.hover(point) }

pub fn let_go() {
  @pointer.let_go()
  @complaint = none
}

pub fn press(point: Point) {
  @complaint = none
  if @can_play { @pointer.press_down(@position, point) } else { @pointer.hover(point) }
}

pub fn release(point: Point) {
  if @pointer.release(@position, point) is some(move) { play(move) }
}

fn play(move: Move) {
  if @current.play(move) { after_change() } else { @complaint = words.refusal(@position, move) }
}

// Saves the game, and drops everything that was about the position before.
fn after_change() {
  let_go()
  find_hint.stop()
  @hint = none
  @intent = none
  @saved.set(saving.record(@choices, @current))
}

task reply {
  run while @is_pages_turn
  restart on @position

  level = @choices.level else return
  await sleep(500ms)
  move = await think(@position, level) else return

  // The page holds the pillar for a moment, so that a person can see the ambush before it's over.
  if move is :pillar(_) {
    @intent = move
    await sleep(1200ms)
  }

  play(move)
}

pub action find_hint() {
  skip if running

  if @can_play { @hint = await think(@position, :unblinking) }
}

// If no worker can be started, the page thinks on its own thread.
fn think(from: Position, level: Level) -> Move? {
  seed = Random.below(1_000_000)
  await worker.run(() => opponent.choose(from, level, seed)) else opponent.choose(from, level, seed)
}
