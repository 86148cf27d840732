// The page's player. It looks a few turns ahead, which is how it comes to post a piece beside an
// enemy on one turn and swing the shadow over it on the next.
import random
import ./board { Side }
import ./grid
import ./recheck
import ./rules { Move, Outcome, Position }

// `whim` is the most that chance adds to a move's score, so that no two games are alike.
pub table Level | title: Str   | depth: Int | whim: Int {
  drowsy        | "Drowsy"     | 1          | 40
  watchful      | "Watchful"   | 3          | 12
  unblinking    | "Unblinking" | 4          | 4
}

const capture_value = 100
const win_value = 100_000
const unbounded = 2 * win_value

spec fn wins_at_once(position: Position, move: Move) -> Bool {
  position.after(move).outcome() is some(:won(winner, _)) and winner == position.turn
}

spec fn loses_at_once(position: Position, move: Move) -> Bool {
  position.after(move).outcome() is some(:won(winner, _)) and winner != position.turn
}

pub fn choose(position: Position, level: Level, seed: Int) -> Move? {
  claim if result is some(move) { position.allows(move) }
  claim (result is none) == position.moves().is_empty()

  // It never loses the game by its own move unless every move would, nor passes up a win.
  claim if result is some(chosen) and loses_at_once(position, chosen) {
    every move in position.moves() { loses_at_once(position, move) }
  }

  claim if any move in position.moves() { wins_at_once(position, move) } {
    result is some(chosen) and wins_at_once(position, chosen)
  }

  // It moves the shadow only to a post that it has rechecked, on this very board.
  claim if result is some(:pillar(to)) { recheck.effects(position.board, to) returned _ }

  var rng = random.new(seed)
  var best: Move? = none
  var best_score = -unbounded
  candidates = promising_first(position)
  for i, move in candidates {
    invariant if best is some(kept) {
      tells_ending(position, kept, level, best_score)
    } else {
      i == 0 and best_score == -unbounded
    }

    invariant every seen in candidates[..i] {
      (loses_at_once(position, seen) or best_score > -decisive(level))
        and (not wins_at_once(position, seen) or best_score >= decisive(level))
    }

    bonus = contrast_gain(position, move) + rng.below(level.whim + 1)
    score = bonus - search(position.after(move), level.depth - 1, -unbounded, bonus - best_score)
    if best is none or score > best_score {
      best = move
      best_score = score
    }
  }

  best
}

// Only a move that ends the game scores this much either way, whatever its bonus.
spec fn decisive(level: Level) -> Int { win_value + 1000 * (level.depth - 1) - 500 }

spec fn tells_ending(position: Position, move: Move, level: Level, score: Int) -> Bool {
  wins_at_once(position, move) == (score >= decisive(level))
    and loses_at_once(position, move) == (score <= -decisive(level))
}

// A small reward for keeping dark company, which decides between moves that capture the same.
fn contrast_gain(position: Position, move: Move) -> Int {
  claim -450 <= result <= 450

  light = position.board.light
  match move {
    :step(from, to) => (light.strength(to) - light.strength(from)) / 4
    :pillar(to) => shadow_gain(recheck.effects(position.board, to), position.turn) / 8
  }
}

fn shadow_gain(effects: [recheck.Effect], side: Side) -> Int {
  proved require every effect in effects { -40 <= effect.after - effect.before <= 40 }
  claim -40 * effects.size <= result <= 40 * effects.size

  effects.sum(effect => (effect.after - effect.before) * (if effect.side == side { 1 } else { -1 }))
}

// Negamax with alpha-beta pruning. The result is for the side whose turn it is, and is exact only
// if it's between `lowest` and `highest`.
fn search(position: Position, depth: Size, lowest: Int, highest: Int) -> Int {
  spec later_win = win_value + 1000 * (depth - 1)
  claim match position.outcome() {
    some(ended) => result == final_score(ended, position.turn, depth)
    none => min(highest, -later_win) <= result <= max(lowest, later_win)
  }

  if position.outcome() is some(outcome) { return final_score(outcome, position.turn, depth) }
  if depth == 0 {
    return standing(position, position.turn) - standing(position, position.turn.other())
  }

  var best = lowest
  for i, move in promising_first(position) {
    invariant best <= max(lowest, later_win) and (i == 0 or best >= min(highest, -later_win))

    best = max(best, -search(position.after(move), depth - 1, -highest, -best))
    if best >= highest { break }
  }

  best
}

// Pruning works best when the moves that may capture come first.
fn promising_first(position: Position) -> List<Move> {
  claim is_permutation(result, position.moves())

  position.moves().sorted_by(move => match move {
    :step(_, to) => if position.board.pieces[to] is none { 2 } else { 0 }
    :pillar(_) => 1
  })
}

// A sooner win is worth more than any bonus could make up for.
fn final_score(outcome: Outcome, side: Side, depth_left: Int) -> Int {
  value = win_value + 1000 * depth_left
  match outcome {
    :won(winner, _) => if winner == side { value } else { -value }
    :drawn => 0
  }
}

fn standing(position: Position, side: Side) -> Int {
  claim -2 * grid.tile_count
    <= result
    <= capture_value * position.player(side).captures + 54 * grid.tile_count

  var total = capture_value * position.player(side).captures
  for tile in 0..grid.tile_count {
    invariant -2 * tile <= total <= capture_value * position.player(side).captures + 54 * tile

    if position.board.pieces[tile] != side { continue }
    advance = 6 - (grid.row(tile) - side.goal_row).abs()
    total += advance * (advance + 3)
  }

  total
}
