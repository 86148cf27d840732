// A game is saved as its moves, and is played again to restore it. So whatever the storage holds,
// the position that comes back is one that the rules allow.
import json { Json }
import ./game { Game }
import ./rules { Move }
import ./setup { Setup }

pub data Saved { choices: Setup, moves: List<Move> }
pub Saved is Json

pub const fresh = Saved { choices: setup.usual, moves: [] }

pub fn record(choices: Setup, played: Game) -> Saved {
  Saved { choices, moves: played.turns.map(turn => turn.move) }
}

pub fn Saved.replay(self) -> Game {
  var played = Game(rules.opening(@choices.floor))
  for move in @moves {
    if not played.play(move) { break }
  }

  played
}
