import ./helpers { board_with, step }
import ./rules { Move, Position }

fn heard(move: Move) -> List<Int> {
  before = Position { board: board_with("c1 c3", "g7") }
  notes(Turn { before, move, after: before.after(move) })
}

test "a step into darker company rings higher" {
  expect heard(step("c1", "c2")) == [9] and heard(step("c3", "c4")) == [15]
}
