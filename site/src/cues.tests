import ./grid { at }
import ./helpers { board_with, spot, step }

test "each piece is labeled with its own strength" {
  expect strengths_on(board_with("c4 c1", "c3")) == [(at("c4"), 24), (at("c3"), 9), (at("c1"), -16)]
}

test "a held piece's targets include its prey, unless it's played by eye" {
  position = Position { board: board_with("c4 g1", "c3 d4") }
  var holding = Hand()
  holding.press_down(position, spot("c4"))
  shown = for_hand(position, holding, none)
  expect shown.targets == [at("b5"), at("c5"), at("d5"), at("c3")]
  expect shown.strikes == [Arrow { from: at("c4"), to: at("c3") }]
  expect shown.by_eye().targets == [at("b5"), at("c5"), at("d5")]
}

test "an ambush leaves a trace where each piece fell" {
  before = Position { board: board_with("c2 f3", "b3 e2", pillar: 1) }
  turn = Turn { before, move: :pillar(4), after: before.after(:pillar(4)) }
  expect ambushed_in(turn) == [at("b3"), at("f3")]
}

test "the fallen pieces have their own sides and their new strengths, and a step leaves none" {
  // From the north, each has four shaded tiles around it.
  before = Position { board: board_with("c2 f3", "b3 e2", pillar: 1) }
  expect fallen_in(Turn { before, move: :pillar(4), after: before.after(:pillar(4)) }) == [
    Fallen { square: at("b3"), side: :crosses, strength: 4 },
    Fallen { square: at("f3"), side: :rings, strength: 4 },
  ]

  (duel, move) = (Position { board: board_with("c4", "c3") }, step("c4", "c3"))
  expect fallen_in(Turn { before: duel, move, after: duel.after(move) }).is_empty()
}
