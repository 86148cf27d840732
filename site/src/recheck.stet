// What moving the shadow would do to each piece. The opponent weighs this before it moves the
// pillar, and a player sees it while dragging.
import ./board { Board, Side }
import ./grid { Square }
import ./shadow { Post }

pub data Effect { key square: Square, side: Side, before: Int, after: Int, falls: Bool }

// Lists every piece whose strength would change or that would fall, on both sides.
pub fn effects(board: Board, pillar: Post) -> List<Effect> {
  claim every square: Square {
    is_changed = board.light.strength(square) != board.relit(pillar).light.strength(square)
    is_taken = board.relit(pillar).after_ambush().pieces[square] is none
    is_affected = board.pieces[square] is not none and (is_changed or is_taken)
    is_affected == result.any(effect => effect.square == square)
  }

  claim every effect in result {
    board.pieces[effect.square] == effect.side
      and effect.before == board.light.strength(effect.square)
      and effect.after == board.relit(pillar).light.strength(effect.square)
      and effect.falls == (board.relit(pillar).after_ambush().pieces[effect.square] is none)
  }

  // No piece is listed twice, which would double its weight with the opponent.
  claim every i in 1..result.size { result[i - 1].square < result[i].square }

  claim result.size <= grid.tile_count
  claim every effect in result { -40 <= effect.after - effect.before <= 40 }

  board.occupied().filter_map(square => effect_on(board, pillar, square))
}

fn effect_on(board: Board, pillar: Post, square: Square) -> Effect? {
  claim if result is some(effect) { -40 <= effect.after - effect.before <= 40 }

  side = try board.pieces[square]
  relit = board.relit(pillar)
  (before, after) = (board.light.strength(square), relit.light.strength(square))
  falls = relit.hunter_of(square) is not none
  if before == after and not falls { return none }
  Effect { square, side, before, after, falls }
}
