// A game, with the turns that led to its position.
import ./board { Board, Side }
import ./grid { Square }
import ./rules { Move, Position }

pub data Turn { before: Position, move: Move, after: Position }

pub fn Turn.captures(self, side: Side) -> Int {
  @after.player(side).captures - @before.player(side).captures
}

pub spec fn Turn.is_legal(self) -> Bool {
  @before.outcome() is none and @before.allows(@move) and @after == @before.after(@move)
}

// A piece that an ambush took, where it stood. Its strength is the one under the new shadow, and
// `hunter` is the strongest enemy that was beside it.
pub data Fallen { square: Square, side: Side, strength: Int, hunter: Square }

// The news, the lines under it and the board all go by this list.
pub fn Turn.fallen(self) -> List<Fallen> {
  // They're in reading order, so no piece is listed twice.
  claim every i in 1..result.size { result[i - 1].square < result[i].square }
  claim every piece in result { @before.board.pieces[piece.square] == piece.side }

  // They're the pieces that had a stronger enemy beside them under the new shadow.
  claim if @move is :step(_, _) { result.is_empty() }
  claim if @is_legal() and @move is :pillar(to) {
    relit = @before.board.relit(to)
    every square: Square {
      result.any(piece => piece.square == square) == (relit.hunter_of(square) is not none)
    }
  }

  claim if @move is :pillar(to) {
    relit = @before.board.relit(to)
    every piece in result {
      piece.strength == relit.light.strength(piece.square)
        and relit.hunter_of(piece.square) == piece.hunter
    }
  }

  // A piece that's still in play is never among them.
  claim every piece in result { @after.board.pieces[piece.square] is none }

  :pillar(post) = @move else return []
  lit = @before.board.relit(post)
  lit.occupied().filter_map(square => fallen_from(lit, @after.board, square))
}

fn fallen_from(relit: Board, after: Board, square: Square) -> Fallen? {
  if after.pieces[square] is not none { return none }
  Fallen {
    square,
    side: try relit.pieces[square],
    strength: relit.light.strength(square),
    hunter: try relit.hunter_of(square),
  }
}

// Other files can't write these fields, so the only way forward is by a legal move.
pub type Game { pub readonly position: Position, pub readonly turns: List<Turn> = [] }
  // The sides take turns at legal moves, which lead without a gap to the position.
  claim every turn in @turns { turn.is_legal() and turn.after.turn != turn.before.turn }
  claim every i in 1..@turns.size { @turns[i].before == @turns[i - 1].after }
  claim if @turns.last() is some(latest) { latest.after == @position }

pub fn Game.new(start: Position) -> Game {
  claim result.position == start and result.turns.is_empty()

  Game { position: start }
}

pub fn Game.is_unfinished(self) -> Bool { not @turns.is_empty() and @position.outcome() is none }

// The position after this many of the game's turns.
pub spec fn Game.position_at(self, count: Int) -> Position {
  if 0 <= count < @turns.size { @turns[count].before } else { @position }
}

// The game as it was after this many of its turns.
pub fn Game.up_to(self, count: Int) -> Game {
  require 0 <= count <= @turns.size
  claim result.turns == @turns[..count] and result.position == @position_at(count)
  claim if count > 0 { result.position == @turns[count - 1].after }

  // An earlier position is never an ending, so a game can always go on from there.
  claim if count < @turns.size { result.position.outcome() is none }

  Game { position: @turns.get(count)?.before else @position, turns: @turns[..count] }
}

pub fn Game.play(edit self, move: Move) -> Bool {
  claim never panics
  claim result == (old @position.outcome() is none and old @position.allows(move))
  claim if result { @position == old @position.after(move) } else { identical(self, old self) }
  claim if result {
    @turns == old @turns + [Turn { before: old @position, move, after: @position }]
  }

  if @position.outcome() is not none or not @position.allows(move) { return false }
  after = @position.after(move)
  @turns.push(Turn { before: @position, move, after })
  @position = after
  true
}

// Takes back a side's latest move, and any reply to it.
pub fn Game.take_back(edit self, side: Side) {
  spec earlier = old @turns
  claim never panics
  claim @turns.is_prefix_of(earlier) and @position == (old self).position_at(@turns.size)
  claim (@turns.size == earlier.size) == every turn in earlier { turn.before.turn != side }
  claim every i in @turns.size..earlier.size {
    (earlier[i].before.turn == side) == (i == @turns.size)
  }

  // One press never costs a player more of the game than a move and its reply.
  claim @turns.size >= earlier.size - 2

  index = @turns.find_last_where(turn => turn.before.turn == side) else return
  @position = @turns[index].before
  @turns.truncate(index)
}
