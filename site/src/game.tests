import ./grid { at }
import ./helpers { board_with, moves_in, small_ambush, step }

test "taking a move back removes the reply too" {
  var game = Game(rules.opening(:klee))
  expect game.play(step("d2", "d3")) and game.play(step("b6", "b5"))
  earlier = game
  expect game.play(:pillar(30)) and game.play(:pillar(0))
  game.take_back(:rings)
  expect game == earlier
}

test "there's nothing to take back at the start" {
  var game = Game(rules.opening(:klee))
  game.take_back(:rings)
  expect game == Game(rules.opening(:klee))
}

test "no move is played once the game is over" {
  var game = Game(Position { board: board_with("g6", "a5") })
  expect game.play(step("g6", "g7"))
  expect not game.play(step("a5", "a4"))
}

test "a game up to each of its turns is the game as it was then" {
  var game = Game(rules.opening(:vasarely))
  var stages: List<Game> = [game]
  for move in moves_in(small_ambush) {
    expect game.play(move)
    stages.push(game)
  }

  for count, stage in stages { expect game.up_to(count) == stage }
}

test "the fallen pieces have their own sides, new strengths and hunters, and a step leaves none" {
  // From the north, each has four shaded tiles around it.
  before = Position { board: board_with("c2 f3", "b3 e2", pillar: 1) }
  expect Turn { before, move: :pillar(4), after: before.after(:pillar(4)) }.fallen() == [
    Fallen { square: at("b3"), side: :crosses, strength: 4, hunter: at("c2") },
    Fallen { square: at("f3"), side: :rings, strength: 4, hunter: at("e2") },
  ]

  (duel, move) = (Position { board: board_with("c4", "c3") }, step("c4", "c3"))
  expect Turn { before: duel, move, after: duel.after(move) }.fallen().is_empty()
}
