// What a player can rely on in the rules. These are proved, and are never run.
import ./board { Board, Side }
import ./grid { Square, Tile }
import ./light { Light }
import ./rules { Move, Position }
import ./shadow { Post }

// A player steps only their own piece, to a square beside it that no friend is on. If that square
// is empty, the step is allowed exactly when it's forward: up for rings, and down for crosses.
pub proof fn where_a_piece_may_go(position: Position, from: Square, to: Square) {
  spec pieces = position.board.pieces
  spec is_in_reach = pieces[from] == position.turn and grid.touches(from, to)
  spec is_forward =
    grid.rank(to) - grid.rank(from) == (if position.turn == :rings { 1 } else { -1 })
  claim if position.allows(:step(from, to)) { is_in_reach and pieces[to] != position.turn }
  claim if pieces[to] is none {
    position.allows(:step(from, to)) == (is_in_reach and is_forward)
  }
}

// A player who isn't resting may move the pillar one to four posts either way, and no further.
pub proof fn where_the_pillar_may_go(position: Position, to: Post) {
  spec clockwise = (to - position.board.light.pillar + 32) % 32
  spec is_in_reach = 1 <= clockwise <= 4 or 28 <= clockwise
  claim position.allows(:pillar(to))
    == (is_in_reach and not position.player(position.turn).is_resting)
}

// Nobody ever loses a piece, except to an enemy beside it that's strictly stronger.
pub proof fn only_the_weaker_fall(position: Position, move: Move, prey: Square, owner: Side) {
  require position.allows(move) and position.board.pieces[prey] == owner
  require if move is :step(from, _) { from != prey }
  require position.after(move).board.pieces[prey] != owner
  claim any hunter: Square {
    lit = position.after(move).board.light
    position.board.pieces[hunter] == owner.other()
      and grid.touches(hunter, prey)
      and lit.strength(hunter) > lit.strength(prey)
  }
}

// An ambush takes every piece that has a stronger enemy beside it in the new light.
pub proof fn no_weaker_neighbor_escapes(
  position: Position,
  to: Post,
  hunter: Square,
  prey: Square,
  owner: Side,
) {
  require position.allows(:pillar(to)) and grid.touches(hunter, prey)
  require position.board.pieces[prey] == owner and position.board.pieces[hunter] == owner.other()

  spec lit = Light { floor: position.board.light.floor, pillar: to }
  claim if lit.strength(hunter) > lit.strength(prey) {
    position.after(:pillar(to)).board.pieces[prey] is none
  }
}

// On its turn, a piece may step onto an enemy beside it exactly when it's the stronger.
pub proof fn the_stronger_may_take(position: Position, from: Square, to: Square) {
  require grid.touches(from, to) and position.board.pieces[from] == position.turn
  require position.board.pieces[to] == position.turn.other()

  spec lit = position.board.light
  claim position.allows(:step(from, to)) == (lit.strength(from) > lit.strength(to))
}

// A piece counts for the rows ahead of it, and for two more, which outweighs a capture's step back.
spec fn steps_left_on(board: Board, tile: Int) -> Int {
  match board.pieces.get(tile) else none {
    some(:rings) => 2 + tile / 9
    some(:crosses) => 10 - tile / 9
    none => 0
  }
}

spec fn steps_left(board: Board, tiles: Int) -> Int {
  claim result >= 0

  if tiles <= 0 {
    0
  } else {
    steps_left(board, tiles - 1) + steps_left_on(board, tiles - 1)
  }
}

spec fn turns_left(position: Position) -> Int {
  may_move_pillar =
    Int(not position.player(:rings).is_resting) + Int(not position.player(:crosses).is_resting)
  2 * steps_left(position.board, grid.tile_count) + may_move_pillar
}

// Nobody can drag a game out forever, since each move lowers a number that's never negative.
pub proof fn every_game_ends(position: Position, move: Move, next: Position) {
  require position.allows(move) and next == position.after(move)
  claim 0 <= turns_left(next) < turns_left(position)

  match move {
    :step(from, to) => step_changes_two_tiles(position.board, next.board, from, to, grid.tile_count)
    :pillar(_) => ambush_adds_no_steps(position.board, next.board, grid.tile_count)
  }
}

proof fn step_changes_two_tiles(before: Board, after: Board, from: Square, to: Square, tiles: Int) {
  require 0 <= tiles <= grid.tile_count and from != to
  require every tile: Tile {
    tile == from or tile == to or after.pieces[tile] == before.pieces[tile]
  }

  claim steps_left(after, tiles) - steps_left(before, tiles)
    == (if from < tiles { steps_left_on(after, from) - steps_left_on(before, from) } else { 0 })
      + (if to < tiles { steps_left_on(after, to) - steps_left_on(before, to) } else { 0 })

  if tiles > 0 { step_changes_two_tiles(before, after, from, to, tiles - 1) }
}

proof fn ambush_adds_no_steps(before: Board, after: Board, tiles: Int) {
  require 0 <= tiles <= grid.tile_count
  require every tile: Tile {
    after.pieces[tile] is none or after.pieces[tile] == before.pieces[tile]
  }

  claim steps_left(after, tiles) <= steps_left(before, tiles)

  if tiles > 0 { ambush_adds_no_steps(before, after, tiles - 1) }
}
