// A game, with the turns that led to its position.
import ./board { Side }
import ./rules { Move, Position }

pub data Turn { before: Position, move: Move, after: Position }

pub fn Turn.captures(self, side: Side) -> Int {
  @after.player(side).captures - @before.player(side).captures
}

pub spec fn Turn.is_legal(self) -> Bool {
  @before.outcome() is none and @before.allows(@move) and @after == @before.after(@move)
}

// Other files can't write these fields, so the only way forward is by a legal move.
pub type Game { pub readonly position: Position, pub readonly turns: List<Turn> = [] }
  // The sides take turns at legal moves, which lead without a gap to the position.
  claim every turn in @turns { turn.is_legal() and turn.after.turn != turn.before.turn }
  claim every i in 1..@turns.size { @turns[i].before == @turns[i - 1].after }
  claim if @turns.last() is some(latest) { latest.after == @position }

pub fn Game.new(start: Position) -> Game {
  claim result.position == start and result.turns.is_empty()

  Game { position: start }
}

pub fn Game.is_unfinished(self) -> Bool { not @turns.is_empty() and @position.outcome() is none }

// The position after this many of the game's turns.
pub spec fn Game.position_at(self, count: Int) -> Position {
  if 0 <= count < @turns.size { @turns[count].before } else { @position }
}

// The game as it was after this many of its turns.
pub fn Game.up_to(self, count: Int) -> Game {
  require 0 <= count <= @turns.size
  claim result.turns == @turns[..count] and result.position == @position_at(count)
  claim if count > 0 { result.position == @turns[count - 1].after }

  // An earlier position is never an ending, so a game can always go on from there.
  claim if count < @turns.size { result.position.outcome() is none }

  Game { position: @turns.get(count)?.before else @position, turns: @turns[..count] }
}

pub fn Game.play(edit self, move: Move) -> Bool {
  claim never panics
  claim result == (old @position.outcome() is none and old @position.allows(move))
  claim if result { @position == old @position.after(move) } else { identical(self, old self) }
  claim if result {
    @turns == old @turns + [Turn { before: old @position, move, after: @position }]
  }

  if @position.outcome() is not none or not @position.allows(move) { return false }
  after = @position.after(move)
  @turns.push(Turn { before: @position, move, after })
  @position = after
  true
}

// Takes back a side's latest move, and any reply to it.
pub fn Game.take_back(edit self, side: Side) {
  spec earlier = old @turns
  claim never panics
  claim @turns.is_prefix_of(earlier) and @position == (old self).position_at(@turns.size)
  claim (@turns.size == earlier.size) == every turn in earlier { turn.before.turn != side }
  claim every i in @turns.size..earlier.size {
    (earlier[i].before.turn == side) == (i == @turns.size)
  }

  // One press never costs a player more of the game than a move and its reply.
  claim @turns.size >= earlier.size - 2

  index = @turns.find_last_where(turn => turn.before.turn == side) else return
  @position = @turns[index].before
  @turns.truncate(index)
}
