import ./helpers { board_with, moves_in, small_ambush, step }

test "taking a move back removes the reply too" {
  var game = Game(rules.opening(:klee))
  expect game.play(step("d2", "d3")) and game.play(step("b6", "b5"))
  earlier = game
  expect game.play(:pillar(30)) and game.play(:pillar(0))
  game.take_back(:rings)
  expect game == earlier
}

test "there's nothing to take back at the start" {
  var game = Game(rules.opening(:klee))
  game.take_back(:rings)
  expect game == Game(rules.opening(:klee))
}

test "no move is played once the game is over" {
  var game = Game(Position { board: board_with("g6", "a5") })
  expect game.play(step("g6", "g7"))
  expect not game.play(step("a5", "a4"))
}

test "a game up to each of its turns is the game as it was then" {
  var game = Game(rules.opening(:vasarely))
  var stages: List<Game> = [game]
  for move in moves_in(small_ambush) {
    expect game.play(move)
    stages.push(game)
  }

  for count, stage in stages { expect game.up_to(count) == stage }
}
