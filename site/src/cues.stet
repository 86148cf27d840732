// What's drawn over the floor to help a person play.
import ./board { Board, Side }
import ./game { Turn }
import ./geometry { Point }
import ./grid { Square, Tile }
import ./hand { Grip, Hand }
import ./rules { Move, Position }
import ./shadow

pub data Arrow { from: Tile, to: Tile }

// A piece that an ambush took, where it stood. By eye, it has no strength.
pub data Fallen { square: Square, side: Side, strength: Int? }

pub data Cues {
  held: Square? = none,
  carried_to: Point? = none,
  // Where the held piece or pillar may go.
  targets: List<Tile> = [],
  // From each hunter to the piece that it would take.
  strikes: List<Arrow> = [],
  last_move: Arrow? = none,
  ambushed: List<Square> = [],
  fallen: List<Fallen> = [],
  // From each hunter to the piece that it took in that ambush.
  fell_to: List<Arrow> = [],
  hint: Arrow? = none,
  cursor: Tile? = none,
  inspected: Square? = none,
  endangered: List<Square> = [],
  strengths: List<(Square, Int)> = [],
}

// Leaves out whatever would tell which of two pieces is the stronger.
pub fn Cues.by_eye(self) -> Cues {
  claim result.fallen.size == @fallen.size
  claim every i, piece in result.fallen {
    piece.square == @fallen[i].square and piece.side == @fallen[i].side and piece.strength is none
  }

  targets = @targets.filter(tile => not @strikes.any(strike => strike.to == tile))
  fallen = @fallen.map(piece => Fallen { ..piece, strength: none })
  Cues {
    ..self,
    targets,
    fallen,
    strikes: [],
    fell_to: [],
    inspected: none,
    endangered: [],
    strengths: [],
  }
}

// `aim` is the move that's about to be made, which may be the page's and not this hand's.
pub fn for_hand(position: Position, hand: Hand, aim: Move?) -> Cues {
  grip = hand.grip else return Cues { strikes: ambush_strikes(position, aim) }
  arrows =
    position.moves().filter(move => grip_for(move) == grip).map(move => arrow(position, move))
  targets = arrows.map(found => found.to)
  match grip {
    :piece(held) => Cues {
      held,
      carried_to: if hand.is_dragging { hand.at } else { none },
      targets,
      strikes: arrows.filter(found => position.board.pieces[found.to] is not none),
    }
    :pillar => Cues { targets, strikes: ambush_strikes(position, aim) }
  }
}

fn grip_for(move: Move) -> Grip {
  if move is :step(from, _) { :piece(from) } else { :pillar }
}

pub fn arrow(position: Position, move: Move) -> Arrow {
  match move {
    :step(from, to) => Arrow { from, to }
    :pillar(to) => Arrow {
      from: shadow.tile_of(position.board.light.pillar),
      to: shadow.tile_of(to),
    }
  }
}

pub fn ambush_strikes(position: Position, aim: Move?) -> List<Arrow> {
  // What's shown before the pillar is let go is what happens when it is.
  claim if aim is some(:pillar(to)) and position.allows(:pillar(to)) {
    every square: Square {
      result.any(strike => strike.to == square)
        == (position.after(:pillar(to)).board.pieces[square] != position.board.pieces[square])
    }
  } else {
    result.is_empty()
  }

  some(:pillar(post)) = aim else return []
  if not position.can_move_pillar(post) { return [] }
  position.board.relit(post).falls().map(fall => Arrow { from: fall.hunter, to: fall.prey })
}

pub fn strengths_on(board: Board) -> List<(Square, Int)> {
  claim every square: Square {
    result.any(figure => figure.0 == square) == (board.pieces[square] is not none)
  }

  claim every figure in result { figure.1 == board.light.strength(figure.0) }

  board.occupied().map(square => (square, board.light.strength(square)))
}

pub fn ambushed_in(turn: Turn) -> List<Square> {
  claim every i in 1..result.size { result[i - 1] < result[i] }

  if turn.move is not :pillar(_) { return [] }
  turn.before.board.occupied().filter(square => turn.after.board.pieces[square] is none)
}

pub fn fallen_in(turn: Turn) -> List<Fallen> {
  // Each circle has its own piece, and no piece is listed twice.
  claim every square: Square {
    result.any(piece => piece.square == square) == ambushed_in(turn).has(square)
  }

  claim every i in 1..result.size { result[i - 1].square < result[i].square }
  claim every piece in result { turn.before.board.pieces[piece.square] == piece.side }

  // They're the pieces that had a stronger enemy beside them under the new shadow.
  claim if turn.move is :step(_, _) { result.is_empty() }
  claim if turn.is_legal() and turn.move is :pillar(to) {
    relit = turn.before.board.relit(to)
    every square: Square {
      result.any(piece => piece.square == square) == (relit.hunter_of(square) is not none)
    }
  }

  claim if turn.is_legal() and turn.move is :pillar(to) {
    relit = turn.before.board.relit(to)
    every piece in result { piece.strength == relit.light.strength(piece.square) }
  }

  // A piece that's still in play is never shown as fallen.
  claim every piece in result { turn.after.board.pieces[piece.square] is none }

  ambushed_in(turn).filter_map(square => fallen_from(turn, square))
}

fn fallen_from(turn: Turn, square: Square) -> Fallen? {
  side = try turn.before.board.pieces[square]
  Fallen { square, side, strength: turn.after.board.light.strength(square) }
}
