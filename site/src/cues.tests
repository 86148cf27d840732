import ./grid { at }
import ./helpers { board_with, spot }

test "each piece is labeled with its own strength" {
  expect strengths_on(board_with("c4 c1", "c3")) == [(at("c4"), 24), (at("c3"), 9), (at("c1"), -16)]
}

test "a held piece's targets include its prey, unless it's played by eye" {
  position = Position { board: board_with("c4 g1", "c3 d4") }
  var holding = Hand()
  holding.press_down(position, spot("c4"))
  shown = for_hand(position, holding, none)
  expect shown.targets == [at("b5"), at("c5"), at("d5"), at("c3")]
  expect shown.strikes == [Arrow { from: at("c4"), to: at("c3") }]
  expect shown.by_eye().targets == [at("b5"), at("c5"), at("d5")]
}
