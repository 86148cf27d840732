// A game is saved as its moves, and is played again to restore it. So whatever the storage holds,
// the position that comes back is one that the rules allow.
import json { Json }
import ./game { Game }
import ./rules { Move }
import ./setup { Setup }

pub data Saved { choices: Setup, moves: List<Move> }
pub Saved is Json

pub const fresh = Saved { choices: setup.usual, moves: [] }

pub fn record(choices: Setup, played: Game) -> Saved {
  Saved { choices, moves: played.turns.map(turn => turn.move) }
}

// Chooses between a tab's own game and the latest that any tab has saved.
pub fn to_resume(own: Saved, latest: Saved) -> Saved {
  claim result == own or result == latest

  // A reload never costs a tab a move that it had, or a setup that was chosen there.
  claim own.moves.is_prefix_of(result.moves)
  claim result.choices == (if own == fresh { latest.choices } else { own.choices })

  // Nor does it leave the tab behind in a game that another has carried on.
  claim if result.choices == latest.choices and result.moves.is_prefix_of(latest.moves) {
    result == latest
  }

  is_carried_on = own.choices == latest.choices and latest.moves.starts_with(own.moves)
  if own == fresh or is_carried_on { latest } else { own }
}

spec fn Saved.begins_with(self, played: Game) -> Bool {
  played.position_at(0) == rules.opening(@choices.floor)
    and played.turns.size <= @moves.size
    and every i, turn in played.turns { turn.move == @moves[i] }
}

pub fn Saved.replay(self) -> Game {
  claim never panics
  claim @begins_with(result)

  // It stops short only at a move that can't be played.
  claim if @moves.get(result.turns.size) is some(refused) {
    result.position.outcome() is not none or not result.position.allows(refused)
  }

  var played = Game(rules.opening(@choices.floor))
  for count, move in @moves {
    invariant played.turns.size == count and @begins_with(played)

    if not played.play(move) { break }
  }

  played
}

// A game comes back with the same position and the same history, so Undo still works.
pub proof fn comes_back_the_same(choices: Setup, played: Game) {
  require played.position_at(0) == rules.opening(choices.floor)
  claim record(choices, played).choices == choices
  claim record(choices, played).replay() == played

  spec restored = record(choices, played).replay()
  prove every count in 0..=restored.turns.size {
    restored.position_at(count) == played.position_at(count)
  }

  prove restored.turns.size == played.turns.size
}

// What's shown for a turn is what the moves up to it lead to, and Play from here saves just those.
pub proof fn an_earlier_turn_comes_back(choices: Setup, played: Game, count: Int) {
  require played.position_at(0) == rules.opening(choices.floor) and 0 <= count <= played.turns.size

  spec kept = record(choices, played.up_to(count))
  claim kept.moves == record(choices, played).moves[..count]
  claim kept.replay() == played.up_to(count)

  comes_back_the_same(choices, played.up_to(count))
}

pub proof fn survives_as_text(saved: Saved) {
  claim json.try_decode<Saved>(json.encode(saved)) == saved
}
