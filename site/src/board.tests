import ./grid { at }
import ./helpers { board_with }

fn survivors(board: Board) -> List<Text> { board.after_ambush().occupied().map(grid.name) }

test "only the stronger of two neighbors can take the other" {
  board = board_with("c3", "c2")
  expect board.can_take(at("c3"), at("c2"))
  expect not board.can_take(at("c2"), at("c3"))
  expect survivors(board) == ["c3"]
}

test "equal strengths never capture" {
  board = board_with("c4", "d4")
  expect board.light.strength(at("c4")) == 24 and board.light.strength(at("d4")) == 24
  expect not board.can_take(at("c4"), at("d4")) and not board.can_take(at("d4"), at("c4"))
  expect survivors(board) == ["c4", "d4"]
}

test "a piece takes neither a friend nor an enemy that's two squares off" {
  expect survivors(board_with("c4 c5", "c2")) == ["c5", "c4", "c2"]
}

test "in an ambush, a piece that falls still takes its weaker neighbor" {
  expect survivors(board_with("c4 c2", "c3")) == ["c4"]
}

test "moving the shadow turns the prey into the hunter" {
  board = board_with("c2", "b3")
  expect survivors(board) == ["b3"]
  expect survivors(board.relit(shadow.north)) == ["c2"]
}

test "a piece falls to its strongest enemy, which may not be the first, and may fall too" {
  falls = board_with("c2 c4", "c3 b3").falls()
  expect falls.map(fall => "{grid.name(fall.prey)} {grid.name(fall.hunter)}")
    == ["b3 c4", "c3 c4", "c2 c3"]
}
