// Where a game was lost: the turns that missed a win, or allowed one.
import ./board { Side }
import ./game { Turn }
import ./rules { Move, Position }

pub table Mark | title: Str {
  missed       | "Missed a win"
  allowed      | "Allowed a win"
}

pub fn mark_of(turn: Turn) -> Mark? {
  proved require turn.is_legal() and turn.after.turn != turn.before.turn
  spec start = turn.before
  spec mover = start.turn
  spec could_win = any move: Move { start.allows(move) and is_won(start.after(move), mover) }
  spec could_avoid = any move: Move { start.allows(move) and not is_won_in_two(start.after(move)) }
  claim (result == :missed) == (could_win and not is_won(turn.after, mover))
  claim (result == :allowed) == (result != :missed and is_won_in_two(turn.after) and could_avoid)

  // Nobody is blamed for the move that won, or for the only move that they had.
  claim if turn.after.outcome() is some(:won(winner, _)) and winner == mover { result is none }
  claim if every move: Move { move == turn.move or not start.allows(move) } { result is none }

  if has_won(turn.after, turn.before.turn) { return none }
  if wins_in_one(turn.before) { return :missed }
  if not wins_in_two(turn.after) { return none }
  if turn.before.moves().all(move => wins_in_two(turn.before.after(move))) { return none }
  :allowed
}

fn has_won(position: Position, side: Side) -> Bool {
  position.outcome() is some(:won(winner, _)) and winner == side
}

// These two ask whether the side to move has won, or can make sure of it in that many moves.
fn wins_in_one(position: Position) -> Bool {
  claim result == is_won_in_one(position)

  if position.outcome() is not none { return has_won(position, position.turn) }
  position.moves().any(move => has_won(position.after(move), position.turn))
}

fn wins_in_two(position: Position) -> Bool {
  claim result == is_won_in_two(position)

  if position.outcome() is not none { return has_won(position, position.turn) }
  position.moves().any(move => has_no_defense(position.after(move)))
}

fn has_no_defense(position: Position) -> Bool {
  claim result == is_lost_whatever_is_played(position)

  if position.outcome() is not none { return has_won(position, position.turn.other()) }
  position.moves().all(reply => wins_in_one(position.after(reply)))
}

// The rest says the same over every move that there could be, for the claims.
spec fn is_won(position: Position, side: Side) -> Bool {
  any way: rules.Victory { position.outcome() == :won(side, way) }
}

spec fn can_play(position: Position, move: Move) -> Bool {
  position.outcome() is none and position.allows(move)
}

spec fn is_won_in_one(position: Position) -> Bool {
  is_won(position, position.turn) or any move: Move {
    can_play(position, move) and is_won(position.after(move), position.turn)
  }
}

spec fn is_lost_whatever_is_played(position: Position) -> Bool {
  is_won(position, position.turn.other())
    or (position.outcome() is none and every reply: Move {
      if position.allows(reply) { is_won_in_one(position.after(reply)) }
    })
}

spec fn is_won_in_two(position: Position) -> Bool {
  is_won(position, position.turn) or any move: Move {
    can_play(position, move) and is_lost_whatever_is_played(position.after(move))
  }
}
