// What's being pointed at or held over the board, and the move that was last refused.
import ./geometry { Point }
import ./hand { Hand }
import ./reply
import ./rules { Move }
import ./session

pub var pointer = Hand()

// The latest move that was tried, if the rules refused it.
pub var refused: Move? = none

// The move that's about to be made, by a person or by the page.
pub live aim = if session.is_pages_turn { reply.intent } else { @pointer.aim(session.position) }

pub live inspected = @pointer.inspected(session.position)

// While the pillar is held, the shadow follows it.
pub live shown_board = match @aim {
  some(:pillar(to)) => session.position.board.relit(to)
  else => session.position.board
}

pub fn hover(point: Point?) { @pointer.hover(point) }

pub fn forget_refusal() { @refused = none }

pub fn let_go() {
  @pointer.let_go()
  forget_refusal()
}

pub fn press(point: Point) {
  forget_refusal()
  if session.can_play { @pointer.press_down(session.position, point) } else { hover(point) }
}

pub fn release(point: Point) {
  move = @pointer.release(session.position, point) else return
  if not session.play(move) { @refused = move }
}
