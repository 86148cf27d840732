import random
import ./grid { at }
import ./helpers { board_with, step }

fn destinations(position: Position) -> List<Text> {
  position.moves().filter_map(move => if move is :step(_, to) { some(grid.name(to)) } else { none })
}

fn scored(board: Board, rings: Score, crosses: Score) -> Position {
  Position { board, players: [Player { captures: rings }, Player { captures: crosses }] }
}

test "each side starts with ten pieces, and rings move first" {
  start = opening(each(Floor.all))
  expect start.board.count(:rings) == 10 and start.board.count(:crosses) == 10
  expect start.turn == :rings and start.outcome() is none
}

test "a piece steps forward, and never onto the rim" {
  expect destinations(Position { board: board_with("a2", "d6") }) == ["a3", "b3"]
  expect destinations(Position { board: board_with("a2", "d6"), turn: :crosses })
    == ["c5", "d5", "e5"]
}

test "a piece takes a weaker neighbor even backward, but not an equal one" {
  position = Position { board: board_with("c4", "c3 d4") }
  expect destinations(position) == ["b5", "c5", "d5", "c3"]
  next = position.after(step("c4", "c3"))
  expect next.board == board_with("c3", "d4")
  expect next.player(:rings).captures == 1 and next.player(:crosses).captures == 0
}

test "a step beside a stronger enemy sets off no ambush" {
  next = Position { board: board_with("c2", "c4") }.after(step("c2", "c3"))
  expect next.board == board_with("c3", "c4")
}

test "the pillar goes up to four tiles either way, past the corner where the numbers start" {
  position = Position { board: board_with("a1", "g7", pillar: 1) }
  posts =
    position.moves().filter_map(move => if move is :pillar(to) { some(Int(to)) } else { none })
  expect posts == [0, 2, 3, 4, 5, 29, 30, 31]
}

test "a player can't move the pillar twice running, though the other may answer with it" {
  var position = opening(:mach).after(:pillar(30))
  expect position.allows(:pillar(28))
  position = position.after(step("d6", "d5"))
  expect not position.allows(:pillar(28))
  position = position.after(step("b2", "b3")).after(step("f6", "f5"))
  expect position.allows(:pillar(28))
}

test "an ambush scores for both sides, and the higher score wins or else it's a draw" {
  // From the north, c2 outshines b3 and e2 is left as the stronger of e2 and f3.
  board = board_with("c2 f3", "b3 e2", pillar: 1)
  ambush = Move.pillar(shadow.north)
  expect scored(board, 0, 0).after(ambush).board == board_with("c2", "e2", pillar: shadow.north)
  expect scored(board, 2, 2).after(ambush).outcome() is none
  expect scored(board, 3, 2).after(ambush).outcome() == :won(:rings, :captures)
  expect scored(board, 2, 3).after(ambush).outcome() == :won(:crosses, :captures)
  expect scored(board, 3, 3).after(ambush).outcome() == :drawn
}

test "five captures beat four, whichever side sprang the ambush" {
  (turn, ambush) = (each(Side.all), Move.pillar(shadow.north))
  for_rings = Position { ..scored(board_with("c2 f3", "b3 b2 e2", pillar: 1), 3, 3), turn }
  expect for_rings.after(ambush).players.map(player => player.captures) == [5, 4]
  expect for_rings.after(ambush).outcome() == :won(:rings, :captures)

  for_crosses = Position { ..scored(board_with("b3 b2 e2", "c2 f3", pillar: 1), 3, 3), turn }
  expect for_crosses.after(ambush).outcome() == :won(:crosses, :captures)
}

test "reaching the far row wins" {
  board = board_with("g6", "a2")
  expect Position { board }.after(step("g6", "g7")).outcome() == :won(:rings, :crossing)
  crossed = Position { board, turn: :crosses }.after(step("a2", "a1"))
  expect crossed.outcome() == :won(:crosses, :crossing)
}

test "a player who can move neither a piece nor the pillar loses" {
  var position = Position { board: board_with("a1", "a2 b2") }
  expect position.outcome() is none
  position.players[0].is_resting = true
  expect position.outcome() == :won(:crosses, :blockade)
}

test "a piece is in danger from an ambush only if the enemy may move the pillar" {
  var position = Position { board: board_with("b3 g1", "c2") }
  expect position.endangered() == [at("b3")]
  position.players[1].is_resting = true
  expect position.endangered().is_empty()
}

fn count_allowed(position: Position) -> Int {
  var count = 0
  for from in 0..grid.tile_count {
    for to in 0..grid.tile_count {
      if grid.is_square(from) and grid.is_square(to) and position.allows(:step(from, to)) {
        count += 1
      }
    }
  }

  count + (if position.player(position.turn).is_resting { 0 } else { 8 })
}

test "a random game lists every move, accounts for every piece, and ends" {
  var rng = random.new(each(0..6))
  var position = opening(each(Floor.all))
  for _ in 0..300 {
    if position.outcome() is not none { break }
    moves = position.moves()
    expect Set.of(moves).size == moves.size == count_allowed(position)
    position = position.after(moves[rng.below(moves.size)])
    for side in Side.all {
      expect position.board.count(side) + position.player(side.other()).captures == 10
    }
  }

  expect position.outcome() is not none
}
