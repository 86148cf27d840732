// What's drawn over the floor to help a person play.
import ./board { Board }
import ./game { Fallen }
import ./geometry { Point }
import ./grid { Square, Tile }
import ./hand { Grip, Hand }
import ./rules { Move, Position }
import ./shadow

pub data Arrow { from: Tile, to: Tile }

// How much is shown of each fallen piece, besides its circle. The strengths are told by its figure,
// and by a line from its hunter.
pub table Detail | has_marks: Bool | has_strengths: Bool {
  circles        | false           | false
  marks          | true            | false
  full           | true            | true
}

pub data Cues {
  held: Square? = none,
  carried_to: Point? = none,
  // Where the held piece or pillar may go.
  targets: List<Tile> = [],
  // From each hunter to the piece that it would take.
  strikes: List<Arrow> = [],
  last_move: Arrow? = none,
  // The pieces that the last move took by ambush.
  fallen: List<Fallen> = [],
  fallen_detail: Detail = :full,
  hint: Arrow? = none,
  cursor: Tile? = none,
  inspected: Square? = none,
  endangered: List<Square> = [],
  strengths: List<(Square, Int)> = [],
}

// Leaves out whatever would tell which of two pieces is the stronger.
pub fn Cues.by_eye(self) -> Cues {
  claim result.fallen == @fallen and result.fallen_detail.has_marks == @fallen_detail.has_marks
  claim not result.fallen_detail.has_strengths

  Cues {
    ..self,
    targets: @targets.filter(tile => not @strikes.any(strike => strike.to == tile)),
    fallen_detail: if @fallen_detail.has_marks { :marks } else { :circles },
    strikes: [],
    inspected: none,
    endangered: [],
    strengths: [],
  }
}

// `aim` is the move that's about to be made, which may be the page's and not this hand's.
pub fn for_hand(position: Position, hand: Hand, aim: Move?) -> Cues {
  grip = hand.grip else return Cues { strikes: ambush_strikes(position, aim) }
  arrows =
    position.moves().filter(move => grip_for(move) == grip).map(move => arrow(position, move))
  targets = arrows.map(found => found.to)
  match grip {
    :piece(held) => Cues {
      held,
      carried_to: if hand.is_dragging { hand.at } else { none },
      targets,
      strikes: arrows.filter(found => position.board.pieces[found.to] is not none),
    }
    :pillar => Cues { targets, strikes: ambush_strikes(position, aim) }
  }
}

fn grip_for(move: Move) -> Grip {
  if move is :step(from, _) { :piece(from) } else { :pillar }
}

pub fn arrow(position: Position, move: Move) -> Arrow {
  match move {
    :step(from, to) => Arrow { from, to }
    :pillar(to) => Arrow {
      from: shadow.tile_of(position.board.light.pillar),
      to: shadow.tile_of(to),
    }
  }
}

fn ambush_strikes(position: Position, aim: Move?) -> List<Arrow> {
  // What's shown before the pillar is let go is what happens when it is.
  claim if aim is some(:pillar(to)) and position.allows(:pillar(to)) {
    every square: Square {
      result.any(strike => strike.to == square)
        == (position.after(:pillar(to)).board.pieces[square] != position.board.pieces[square])
    }
  } else {
    result.is_empty()
  }

  some(:pillar(post)) = aim else return []
  if not position.can_move_pillar(post) { return [] }
  position.board.relit(post).falls().map(fall => Arrow { from: fall.hunter, to: fall.prey })
}

pub fn strengths_on(board: Board) -> List<(Square, Int)> {
  claim every square: Square {
    result.any(figure => figure.0 == square) == (board.pieces[square] is not none)
  }

  claim every figure in result { figure.1 == board.light.strength(figure.0) }

  board.occupied().map(square => (square, board.light.strength(square)))
}
