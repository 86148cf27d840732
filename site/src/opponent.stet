// The page's player. It looks a few turns ahead, which is how it comes to post a piece beside an
// enemy on one turn and swing the shadow over it on the next.
import random
import ./board { Side }
import ./grid
import ./recheck
import ./rules { Move, Outcome, Position }

// `whim` is the most that chance adds to a move's score, so that no two games are alike.
pub table Level | title: Str   | depth: Int | whim: Int {
  drowsy        | "Drowsy"     | 1          | 40
  watchful      | "Watchful"   | 3          | 12
  unblinking    | "Unblinking" | 4          | 4
}

const capture_value = 100
const win_value = 100_000
const unbounded = 2 * win_value

pub fn choose(position: Position, level: Level, seed: Int) -> Move? {
  claim if result is some(move) { position.allows(move) }
  claim (result is none) == position.moves().is_empty()

  var rng = random.new(seed)
  var best: Move? = none
  var best_score = -unbounded
  for move in promising_first(position) {
    bonus = contrast_gain(position, move) + rng.below(level.whim + 1)
    score = bonus - search(position.after(move), level.depth - 1, -unbounded, bonus - best_score)
    if best is none or score > best_score {
      best = move
      best_score = score
    }
  }

  best
}

// A small reward for keeping dark company, which decides between moves that capture the same.
fn contrast_gain(position: Position, move: Move) -> Int {
  light = position.board.light
  match move {
    :step(from, to) => (light.strength(to) - light.strength(from)) / 4
    :pillar(to) => shadow_gain(recheck.effects(position.board, to), position.turn) / 8
  }
}

fn shadow_gain(effects: [recheck.Effect], side: Side) -> Int {
  effects.sum(effect => (effect.after - effect.before) * (if effect.side == side { 1 } else { -1 }))
}

// Negamax with alpha-beta pruning. The result is for the side whose turn it is, and is exact only
// if it's between `lowest` and `highest`.
fn search(position: Position, depth: Int, lowest: Int, highest: Int) -> Int {
  if position.outcome() is some(outcome) { return final_score(outcome, position.turn, depth) }
  if depth == 0 {
    return standing(position, position.turn) - standing(position, position.turn.other())
  }

  var best = lowest
  for move in promising_first(position) {
    best = max(best, -search(position.after(move), depth - 1, -highest, -best))
    if best >= highest { break }
  }

  best
}

// Pruning works best when the moves that may capture come first.
fn promising_first(position: Position) -> List<Move> {
  position.moves().sorted_by(move => match move {
    :step(_, to) => if position.board.pieces[to] is none { 2 } else { 0 }
    :pillar(_) => 1
  })
}

// A sooner win is worth more than any bonus could make up for.
fn final_score(outcome: Outcome, side: Side, depth_left: Int) -> Int {
  value = win_value + 1000 * depth_left
  match outcome {
    :won(winner, _) => if winner == side { value } else { -value }
    :drawn => 0
  }
}

fn standing(position: Position, side: Side) -> Int {
  var total = capture_value * position.player(side).captures
  for tile in 0..grid.tile_count {
    if position.board.pieces[tile] != side { continue }
    advance = 6 - (grid.row(tile) - side.goal_row).abs()
    total += advance * (advance + 3)
  }

  total
}
