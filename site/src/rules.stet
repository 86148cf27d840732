// Turns: which moves are allowed, what they do, and how a game ends.
import json { Json }
import ./board { Board, Side }
import ./floors { Floor }
import ./grid { Square, Tile }
import ./light { Light }
import ./shadow { Post }

pub const pillar_reach = 4
pub const captures_to_win = 4

pub type Move = step(from: Square, to: Square) | pillar(to: Post)
pub Move is Json

pub type Score = Int where it >= 0
pub type Victory = captures | crossing | blockade
pub type Outcome = won(Side, Victory) | drawn

// A player who moved the pillar on their last turn is resting, and has to move a piece. Since a
// piece only goes backward to capture, that brings every game to an end.
pub data Player { captures: Score = 0, is_resting: Bool = false }

pub data Position { board: Board, turn: Side = :rings, players: [Player; 2] = [Player {}; 2] }

pub fn opening(floor: Floor) -> Position {
  var start = Board { light: Light { floor, pillar: shadow.west } }
  for across in 1..=7 {
    ranks = if across % 2 == 0 { 2 } else { 1 }
    for rank in 1..=ranks {
      start.pieces[grid.tile_at(across, rank)] = :crosses
      start.pieces[grid.tile_at(across, 8 - rank)] = :rings
    }
  }

  Position { board: start }
}

pub fn Position.player(self, side: Side) -> Player { @players[Int(side)] }

pub fn Position.can_step(self, from: Square, to: Square) -> Bool {
  if @board.pieces[from] != @turn { return false }
  if @board.pieces[to] is not none { return @board.can_take(from, to) }
  grid.touches(from, to) and grid.row(to) - grid.row(from) == @turn.forward
}

pub fn Position.can_move_pillar(self, to: Post) -> Bool {
  not @player(@turn).is_resting and 1 <= shadow.distance(@board.light.pillar, to) <= pillar_reach
}

pub fn Position.allows(self, move: Move) -> Bool {
  match move {
    :step(from, to) => @can_step(from, to)
    :pillar(to) => @can_move_pillar(to)
  }
}

pub fn Position.moves(self) -> List<Move> {
  claim every move in result { @allows(move) }
  claim every move: Move {
    if @allows(move) { result.has(move) }
  }

  var found = List<Move>()
  squares = @board.occupied()
  for i, from in squares {
    invariant @lists_steps_from(squares[..i], found)

    if @board.pieces[from] != @turn { continue }
    neighbors = grid.around(from)
    for j, to in neighbors {
      invariant @lists_steps_from(squares[..i], found)
      invariant every seen: Square {
        if neighbors[..j].has(seen) and @can_step(from, seen) { found.has(:step(from, seen)) }
      }

      if grid.is_square(to) and @can_step(from, to) { found.push(:step(from, to)) }
    }
  }

  for to in 0..shadow.post_count {
    invariant @lists_steps_from(squares, found)
    invariant every seen: Post {
      if seen < to and @can_move_pillar(seen) { found.has(:pillar(seen)) }
    }

    if @can_move_pillar(to) { found.push(:pillar(to)) }
  }

  found
}

spec fn Position.lists_steps_from(self, squares: [Square], listed: [Move]) -> Bool {
  every from in squares {
    every to: Square {
      if @can_step(from, to) { listed.has(:step(from, to)) }
    }
  }
}

pub fn Position.after(self, move: Move) -> Position {
  proved require @allows(move)
  claim result.turn != @turn and result.board.light.floor == @board.light.floor

  // A turn moves a piece or the pillar, and never both.
  claim (result.board.light == @board.light) == (move is :step(_, _))
  claim if move is :step(from, to) {
    result.board.pieces[from] is none and result.board.pieces[to] == @turn
  }

  claim if move is :pillar(to) { result.board == @board.relit(to).after_ambush() }

  // No piece appears or changes sides. A step touches two squares, and an ambush only removes.
  claim every tile: Tile {
    result.board.pieces[tile] == @board.pieces[tile] or match move {
      :step(from, to) => tile == from or tile == to
      :pillar(_) => result.board.pieces[tile] is none
    }
  }

  // Each side scores one for each piece that the other loses, whoever moved.
  claim every side: Side {
    lost = @board.count(side.other()) - result.board.count(side.other())
    lost >= 0 and result.player(side).captures == @player(side).captures + lost
  }

  claim result.player(@turn).is_resting == (move is :pillar(_))
  claim result.player(result.turn).is_resting == @player(result.turn).is_resting

  var next = self
  match move {
    :step(from, to) => {
      if @board.pieces[to] is not none { next.players[Int(@turn)].captures += 1 }
      next.board.pieces[from] = none
      next.board.pieces[to] = @turn
    }
    :pillar(to) => {
      next.board = @board.relit(to).after_ambush()
      for side in Side.all {
        next.players[Int(side.other())].captures += @board.count(side) - next.board.count(side)
      }
    }
  }

  next.players[Int(@turn)].is_resting = move is :pillar(_)
  next.turn = @turn.other()
  next
}

// The pieces of the side to move that the other side could take, if it were to move now instead.
pub fn Position.endangered(self) -> List<Square> {
  spec passed = Position { ..self, turn: @turn.other() }
  claim every square: Square {
    is_lost = any move in passed.moves() { passed.after(move).board.pieces[square] != @turn }
    result.has(square) == (@board.pieces[square] == @turn and is_lost)
  }

  theirs = Position { ..self, turn: @turn.other() }
  results = theirs.moves().map(move => theirs.after(move).board)
  @board.occupied().filter(
    square => @board.pieces[square] == @turn and results.any(next => next.pieces[square] != @turn)
  )
}

// It's none while the game goes on.
pub fn Position.outcome(self) -> Outcome? {
  spec is_below_four = every side: Side { @player(side).captures < 4 }
  claim (result == :drawn) == (4 <= @player(:rings).captures == @player(:crosses).captures)
  claim every side: Side {
    (own, theirs) = (@player(side).captures, @player(side.other()).captures)
    (result == :won(side, :captures)) == (own >= 4 and own > theirs)
  }

  claim every side: Side {
    (result == :won(side, :crossing)) == (is_below_four and side != @turn and @is_on_far_row(side))
  }

  claim every side: Side {
    (result == :won(side, :blockade))
      == (is_below_four and side != @turn and not @is_on_far_row(side) and @moves().is_empty())
  }

  // Nobody is left waiting in a game that they can't move in.
  claim if result is none { not @moves().is_empty() }

  // A player who isn't resting can always move the pillar, so only a resting one can be blocked.
  prove @player(@turn).is_resting or @allows(:pillar((@board.light.pillar + 1) % shadow.post_count))

  (rings, crosses) = (@player(:rings).captures, @player(:crosses).captures)

  // One ambush can bring both sides to the target.
  if max(rings, crosses) >= captures_to_win {
    if rings == crosses { return :drawn }
    return :won(if rings > crosses { :rings } else { :crosses }, :captures)
  }

  mover = @turn.other()
  if @has_crossed(mover) { return :won(mover, :crossing) }
  if @player(@turn).is_resting and @moves().is_empty() { return :won(mover, :blockade) }
  none
}

spec fn Position.is_on_far_row(self, side: Side) -> Bool {
  any square: Square {
    @board.pieces[square] == side and grid.rank(square) == (if side == :rings { 7 } else { 1 })
  }
}

fn Position.has_crossed(self, side: Side) -> Bool {
  claim result == @is_on_far_row(side)

  first = grid.tile_at(1, side.goal_row)
  @board.pieces[first..first + 7].has(side)
}
