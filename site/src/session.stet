// The game that's on the screen, and the hand that's playing it.
import ./game { Game }
import ./geometry { Point }
import ./hand { Hand }
import ./rules { Move }
import ./words

pub var current = Game(rules.opening(:vasarely))
pub var pointer = Hand()

// Why the latest try was refused.
pub var complaint: Text? = none

pub live position = @current.position
pub live outcome = @position.outcome()
pub live is_against_page = false
pub live can_play = @outcome is none
pub live aim = @pointer.aim(@position)

// While the pillar is held, the shadow follows it.
pub live shown_board = if @aim is some(:pillar(to)) {
  @position.board.relit(to)
} else {
  @position.board
}

pub fn hover(point: Point?) { @pointer.hover(point) }

pub fn let_go() {
  @pointer.let_go()
  @complaint = none
}

pub fn press(point: Point) {
  @complaint = none
  if @can_play { @pointer.press_down(@position, point) } else { @pointer.hover(point) }
}

pub fn release(point: Point) {
  if @pointer.release(@position, point) is some(move) { play(move) }
}

fn play(move: Move) {
  if not @current.play(move) { @complaint = words.refusal(@position, move) }
}
