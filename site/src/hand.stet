// Turns presses into moves. A piece or the pillar is either dragged, or picked up by one click and
// put down by another. The hand only says what was tried, and leaves it to the rules to refuse it.
import ./geometry { Point }
import ./grid { Square }
import ./rules { Move, Position }
import ./shadow

pub type Grip = piece(Square) | pillar

// `lifting` is the press that picked something up, and `placing` is any later one.
type Press = lifting | placing

pub type Hand {
  pub readonly at: Point? = none,
  pub readonly grip: Grip? = none,
  press: Press? = none,
  // Whether the press began on what's held, so that it follows the pointer.
  pub readonly is_dragging: Bool = false,
}

pub fn Hand.new() -> Hand { Hand {} }

pub fn grip_at(position: Position, point: Point) -> Grip? {
  // Nothing can be picked up from an empty square, whatever is drawn there.
  claim if result is some(:piece(held)) { position.board.pieces[held] is not none }

  if point.tile() == shadow.tile_of(position.board.light.pillar) { return :pillar }
  square = try point.square()
  if position.board.pieces[square] == position.turn { :piece(square) } else { none }
}

pub fn Hand.hover(edit self, point: Point?) { @at = point }

pub fn Hand.let_go(edit self) { self = Hand { at: @at } }

pub fn Hand.press_down(edit self, position: Position, point: Point) {
  found = grip_at(position, point)
  is_lifting = found is not none and found != @grip
  @at = point
  @is_dragging = found is not none
  @press = if is_lifting { :lifting } else { :placing }
  if is_lifting { @grip = found }
}

// Returns the move that the gesture stands for, if it's now complete.
pub fn Hand.release(edit self, position: Position, point: Point) -> Move? {
  @at = point
  press = try @press
  if press == :lifting and grip_at(position, point) == @grip {
    self = Hand { at: point, grip: @grip }
    return none
  }

  move = @aim(position)
  @let_go()
  move
}

// The move that putting the held thing down here would try.
pub fn Hand.aim(self, position: Position) -> Move? {
  point = try @at
  match try @grip {
    :piece(from) => {
      to = try point.square()
      if to == from { none } else { :step(from, to) }
    }
    :pillar => {
      if not @is_dragging and not point.is_on_rim() { return none }
      to = point.nearest_post()
      if to == position.board.light.pillar { none } else { :pillar(to) }
    }
  }
}

// The square whose strength is of interest: a piece's, or any that a held piece is over.
pub fn Hand.inspected(self, position: Position) -> Square? {
  square = try (try @at).square()
  match @grip {
    some(:piece(_)) => square
    none if position.board.pieces[square] is not none => square
    else => none
  }
}
