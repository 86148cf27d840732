import ./floors { Floor }
import ./grid { at }
import ./helpers { board_with, step }
import ./rules { Player }

fn reply(position: Position, level: Level, seed: Int) -> Position {
  position.after(choose(position, level, seed) else panic("there's no move"))
}

test "every level takes a win that's one move away" {
  position = Position { board: board_with("g6 c4", "c3") }
  expect reply(position, each(Level.all), each(0..3)).outcome() == :won(:rings, :crossing)
}

test "every level springs an ambush that's ready" {
  position = Position { board: board_with("c2", "b3 g7", pillar: 0) }
  next = reply(position, each(Level.all), each(0..3))
  expect next.board.pieces[at("b3")] != :crosses and next.board.count(:rings) == 1
}

test "it won't move the shadow to where it would take one piece and lose the game" {
  board = board_with("c2 f3", "b3 e2", pillar: 1)
  position = Position { board, players: [Player {}, Player { captures: 3 }] }
  expect position.after(:pillar(4)).outcome() == :won(:crosses, :captures)
  expect reply(position, each(Level.all), each(0..3)).outcome() is none
}

test "it plans an ambush, by stepping where the enemy can't get away" {
  // The crosses can't move the pillar on their next turn, and rings need one more capture.
  players = [Player { captures: 3 }, Player { is_resting: true }]
  position = Position { board: board_with("d3", "c4 e4"), players }
  set = reply(position, each(Level.watchful, Level.unblinking), each(0..3))
  for escape in set.moves() {
    expect set.outcome() is none
    expect reply(set.after(escape), :drowsy, 0).outcome() == :won(:rings, :captures)
  }
}

fn plain_search(position: Position, depth: Int) -> Int {
  if depth == 0 or position.outcome() is not none {
    return search(position, depth, -unbounded, unbounded)
  }

  scores = position.moves().map(move => -plain_search(position.after(move), depth - 1))
  scores.max() else panic("a game that goes on has a move")
}

test "pruning never changes a score" {
  var position = rules.opening(each(Floor.all))
  while position.outcome() is none {
    expect search(position, 2, -unbounded, unbounded) == plain_search(position, 2)
    position = reply(position, :drowsy, 7)
  }
}

test "the watchful level beats the drowsy one" {
  set_time_limit(120s)
  var position = rules.opening(each(Floor.vasarely, Floor.klee))
  while position.outcome() is none {
    position = reply(position, if position.turn == :rings { :drowsy } else { :watchful }, 1)
  }

  expect position.outcome() is some(:won(:crosses, _))
}
