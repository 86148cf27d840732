// A game, with the turns that led to its position.
import ./board { Side }
import ./rules { Move, Position }

pub data Turn { before: Position, move: Move, after: Position }

pub fn Turn.captures(self, side: Side) -> Int {
  @after.player(side).captures - @before.player(side).captures
}

// Other files can't write these fields, so the only way forward is by a legal move.
pub type Game { pub readonly position: Position, pub readonly turns: List<Turn> = [] }

pub fn Game.new(start: Position) -> Game { Game { position: start } }

pub fn Game.play(edit self, move: Move) -> Bool {
  claim result == (old @position.outcome() is none and old @position.allows(move))
  claim if result { @position == old @position.after(move) } else { identical(self, old self) }

  if @position.outcome() is not none or not @position.allows(move) { return false }
  after = @position.after(move)
  @turns.push(Turn { before: @position, move, after })
  @position = after
  true
}

// Takes back a side's latest move, and any reply to it.
pub fn Game.take_back(edit self, side: Side) {
  index = @turns.find_last_where(turn => turn.before.turn == side) else return
  @position = @turns[index].before
  @turns.truncate(index)
}
