// What a player can rely on in the rules. These are proved, and are never run.
import ./board { Side }
import ./grid { Square }
import ./light { Light }
import ./rules { Move, Position }
import ./shadow { Post }

// A player steps only their own piece, to a square beside it that no friend is on. If that square
// is empty, the step is allowed exactly when it's forward: up for rings, and down for crosses.
pub proof fn where_a_piece_may_go(position: Position, from: Square, to: Square) {
  spec pieces = position.board.pieces
  spec is_in_reach = pieces[from] == position.turn and grid.touches(from, to)
  spec is_forward =
    grid.rank(to) - grid.rank(from) == (if position.turn == :rings { 1 } else { -1 })
  claim if position.allows(:step(from, to)) { is_in_reach and pieces[to] != position.turn }
  claim if pieces[to] is none {
    position.allows(:step(from, to)) == (is_in_reach and is_forward)
  }
}

// A player who isn't resting may move the pillar one to four posts either way, and no further.
pub proof fn where_the_pillar_may_go(position: Position, to: Post) {
  spec clockwise = (to - position.board.light.pillar + 32) % 32
  spec is_in_reach = 1 <= clockwise <= 4 or 28 <= clockwise
  claim position.allows(:pillar(to))
    == (is_in_reach and not position.player(position.turn).is_resting)
}

// Nobody ever loses a piece, except to an enemy beside it that's strictly stronger.
pub proof fn only_the_weaker_fall(position: Position, move: Move, prey: Square, owner: Side) {
  require position.allows(move) and position.board.pieces[prey] == owner
  require if move is :step(from, _) { from != prey }
  require position.after(move).board.pieces[prey] != owner
  claim any hunter: Square {
    lit = position.after(move).board.light
    position.board.pieces[hunter] == owner.other()
      and grid.touches(hunter, prey)
      and lit.strength(hunter) > lit.strength(prey)
  }
}

// An ambush takes every piece that has a stronger enemy beside it in the new light.
pub proof fn no_weaker_neighbor_escapes(
  position: Position,
  to: Post,
  hunter: Square,
  prey: Square,
  owner: Side,
) {
  require position.allows(:pillar(to)) and grid.touches(hunter, prey)
  require position.board.pieces[prey] == owner and position.board.pieces[hunter] == owner.other()

  spec lit = Light { floor: position.board.light.floor, pillar: to }
  claim if lit.strength(hunter) > lit.strength(prey) {
    position.after(:pillar(to)).board.pieces[prey] is none
  }

  prove if lit.strength(hunter) > lit.strength(prey) {
    position.board.relit(to).can_take(hunter, prey)
  }
}

// On its turn, a piece may step onto an enemy beside it exactly when it's the stronger.
pub proof fn the_stronger_may_take(position: Position, from: Square, to: Square) {
  require grid.touches(from, to) and position.board.pieces[from] == position.turn
  require position.board.pieces[to] == position.turn.other()

  spec lit = position.board.light
  claim position.allows(:step(from, to)) == (lit.strength(from) > lit.strength(to))
}
