import ./floors { Floor }
import ./game { Game }
import ./grid { at }
import ./helpers { board_with, deep_trap, moves_in, step }
import ./rules { Player }

fn reply(position: Position, level: Level, seed: Int) -> Position {
  position.after(choose(position, level, seed) else panic("there's no move"))
}

test "every level takes a win that's one move away" {
  position = Position { board: board_with("g6 c4", "c3") }
  expect reply(position, each(Level.all), each(0..3)).outcome() == :won(:rings, :crossing)
}

test "every level springs an ambush that's ready" {
  position = Position { board: board_with("c2", "b3 g7", pillar: 0) }
  next = reply(position, each(Level.all), each(0..3))
  expect next.board.pieces[at("b3")] != :crosses and next.board.count(:rings) == 1
}

test "it won't move the shadow to where it would take one piece and lose the game" {
  board = board_with("c2 f3", "b3 e2", pillar: 1)
  position = Position { board, players: [Player {}, Player { captures: 3 }] }
  expect position.after(:pillar(4)).outcome() == :won(:crosses, :captures)
  expect reply(position, each(Level.all), each(0..3)).outcome() is none
}

test "it plans an ambush, by stepping where the enemy can't get away" {
  // The crosses can't move the pillar on their next turn, and rings need one more capture.
  players = [Player { captures: 3 }, Player { is_resting: true }]
  position = Position { board: board_with("d3", "c4 e4"), players }
  set = reply(position, each(Level.watchful, Level.unblinking), each(0..3))
  for escape in set.moves() {
    expect set.outcome() is none
    expect reply(set.after(escape), :drowsy, 0).outcome() == :won(:rings, :captures)
  }
}

// Whether a side can force a win within this many turns, counting both sides'.
fn can_force_win(position: Position, side: Side, turns: Int) -> Bool {
  if position.outcome() is some(outcome) { return outcome is :won(winner, _) and winner == side }
  if turns == 0 { return false }
  if position.turn == side {
    return position.moves().any(move => can_force_win(position.after(move), side, turns - 1))
  }

  position.moves().all(move => can_force_win(position.after(move), side, turns - 1))
}

test "only Drowsy overlooks a winning reply" {
  board = board_with("c4 d3 f3", "f5 d5 d4", pillar: 30)
  position = Position { board, players: [Player { captures: 2 }; 2] }
  level = each(Level.all)
  expect can_force_win(reply(position, level, each(0..6)), :crosses, 1) == (level == :drowsy)
}

test "Unblinking sees a loss that's four turns off, and Watchful doesn't" {
  var game = Game(rules.opening(:vasarely))
  for move in moves_in(deep_trap) { expect game.play(move) }
  level = each(Level.watchful, Level.unblinking)
  expect can_force_win(reply(game.position, level, each(0..6)), :rings, 3) == (level == :watchful)
}

fn plain_search(position: Position, depth: Int) -> Int {
  if depth == 0 or position.outcome() is not none {
    return search(position, depth, -unbounded, unbounded)
  }

  scores = position.moves().map(move => -plain_search(position.after(move), depth - 1))
  scores.max() else panic("a game that goes on has a move")
}

test "pruning never changes a score" {
  var position = rules.opening(each(Floor.all))
  while position.outcome() is none {
    expect search(position, 2, -unbounded, unbounded) == plain_search(position, 2)
    position = reply(position, :drowsy, 7)
  }
}

test "each level plays the best move at its own depth, give or take its whim" (seed: Int) {
  set_time_limit(120s)
  var rng = random.new(seed)
  var position = rules.opening(Floor.all[rng.below(Floor.all.size)])
  for _ in 0..rng.below(30) {
    next = reply(position, :drowsy, rng.below(1000))
    if next.outcome() is none { position = next }
  }

  (level, depth, whim) =
    [(Level.drowsy, 1, 40), (Level.watchful, 3, 12), (Level.unblinking, 4, 4)][rng.below(3)]
  chosen = worth(position, choose(position, level, seed) else panic("there's no move"), depth)
  expect position.moves().all(move => worth(position, move, depth) <= chosen + whim)
}

// Unlike `choose`, this doesn't narrow the search by what the other moves were worth.
fn worth(position: Position, move: Move, depth: Int) -> Int {
  contrast_gain(position, move) - search(position.after(move), depth - 1, -unbounded, unbounded)
}

test "the recheck favors a shadow that darkens its own pieces' company, and not the enemy's" {
  // From the north, c2 gains 20 and a4 loses 15.
  board = board_with("c2", "a4 a7")
  expect contrast_gain(Position { board }, :pillar(4)) == 35 / 8
  expect contrast_gain(Position { board, turn: :crosses }, :pillar(4)) == -35 / 8
}

test "the watchful level beats the drowsy one" {
  set_time_limit(120s)
  var position = rules.opening(each(Floor.vasarely, Floor.klee))
  while position.outcome() is none {
    position = reply(position, if position.turn == :rings { :drowsy } else { :watchful }, 1)
  }

  expect position.outcome() is some(:won(:crosses, _))
}
