// The game that's on the screen, and which of its positions is on the board.
import ./chimes
import ./display
import ./game { Game, Turn }
import ./grid { Square }
import ./hints
import ./holding
import ./opponent { Level }
import ./puzzles { Puzzle }
import ./reply
import ./rules { Move }
import ./setup { Setup }
import ./slots
import ./solving

pub var choices = slots.resumed.choices
pub var current = slots.resumed.replay()

// How many of the game's turns are on the board, while that isn't all of them.
var looking_at: Int? = none

pub live is_looking_back = @looking_at is not none
pub live shown_count = @looking_at else @current.turns.size

// The board and the panels go by this, and not by the whole game.
live shown = @current.up_to(@shown_count)
pub live position = @shown.position
pub live shown_turn: Turn? = @shown.turns.last()

pub live outcome = @position.outcome()
pub live moves_left = solving.puzzle.map(open => open.moves - @current.turns.size.ceil_div(2))
pub live is_over = @outcome is not none or @moves_left == 0
pub live is_solved = solving.puzzle is not none and @outcome is some(:won(:rings, _))
pub live is_game_unfinished = (solving.set_aside else @current).is_unfinished()

pub live page_level = if solving.puzzle is none { @choices.level } else { some(Level.unblinking) }
pub live is_against_page = @page_level is not none

// Whose move it is in the position on the board. While looking back, it's whose move it was then.
type Mover = person | page | nobody

live mover: Mover = match @position.turn {
  _ if @is_over => :nobody
  :crosses if @is_against_page => :page
  else => :person
}

// An earlier position keeps its warnings, but nobody can act in it.
pub live endangered: List<Square> = if @mover == :person { @position.endangered() } else { [] }
pub live can_play = @mover == :person and not @is_looking_back
pub live is_pages_turn = @mover == :page and not @is_looking_back
pub live can_undo = not @current.turns.is_empty() and not @is_looking_back

tested claim if @is_looking_back {
  solving.puzzle is none
    and holding.pointer.grip is none
    and hints.suggested is none
    and reply.intent is none
}

pub fn start(next: Setup) {
  @choices = next
  _ = solving.close()
  @current = Game(rules.opening(next.floor))
  show_and_save()
}

pub fn start_puzzle(next: Puzzle) {
  solving.open(next, @current)
  @current = Game(next.start())
  show_and_save()
}

// The game hasn't changed, so it isn't saved over whatever another tab has played since.
pub fn resume_game() {
  @current = solving.close() else return
  show(@current.turns.size)
}

pub fn undo() {
  if not @can_undo { return }
  @current.take_back(if @is_against_page { :rings } else { @position.turn.other() })
  show_and_save()
}

pub fn play_from_here() {
  if not @is_looking_back { return }
  @current = @shown
  show_and_save()
}

// Returns false if the rules refuse the move.
pub fn play(move: Move) -> Bool {
  // A browser's sound can panic, and a panic here would undo the move.
  claim never uses chimes.Speaker

  if not @current.play(move) { return false }
  show_and_save()
  if display.has_sound and @current.turns.last() is some(turn) { chimes.play(turn) }
  true
}

// Puts the position after this many turns on the board. Every change of position ends here, so
// this is all that one resets. Looking back keeps the pointer, so the panel stays on its square.
pub fn show(count: Int, keeps_pointer: Bool = false) {
  hints.find.stop()
  switch_board(count, keeps_pointer)
}

// This is the rest of `show`. It's apart because no claim can be proved across an action's `stop`.
fn switch_board(count: Int, keeps_pointer: Bool) {
  claim @current == old @current and @choices == old @choices

  @looking_at = if count < @current.turns.size { count } else { none }
  holding.let_go()
  if not keeps_pointer { holding.hover(none) }
  hints.forget()
  reply.let_go()
}

// Of a puzzle, all that's saved is that it was solved.
fn show_and_save() {
  show(@current.turns.size)
  match solving.puzzle {
    none => slots.save(@choices, @current)
    some(open) => if @is_solved { solving.tick(open) }
  }
}

// Another tab may save over the game that this one opened with, before it has made a move.
task keep_opening_game { slots.keep_in_tab(@choices, @current) }
