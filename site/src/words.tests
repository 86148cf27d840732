import ./helpers { board_with, step }

fn told(board: Board, move: Move) -> Text {
  before = Position { board }
  report(Turn { before, move, after: before.after(move) }, true, true)
}

expect [signed(3), signed(0), signed(-12)] == ["+3", "0", "−12"]

test "every strength is written so that it reads back as itself" {
  strength = each(-32..=32)
  expect signed(strength).replace("−", "-").to_int() == strength
}

expect [score(3), score(5)] == ["3 of 4 captures", "5 captures"]

test "a report says who took what" {
  expect told(board_with("c4", "c3"), step("c4", "c3")) == "You took c3 with c4, +24 against +9."
  expect told(board_with("a1", "g7"), :pillar(29)) == "You moved the shadow."
  expect told(board_with("f3", "e2", pillar: 1), :pillar(4)) == "You moved the shadow, but lost f3."
  expect told(board_with("c2 f3", "b3 b2 b1 e2", pillar: 1), :pillar(4))
    == "You ambushed b3, b2 and b1, but lost f3."
}

test "a refusal gives the rule that was broken" {
  position = Position { board: board_with("c4 c3", "d4") }
  expect refusal(position, step("c4", "d4"), true)
    == "Equal strengths never capture: it's +24 against +24."
  expect refusal(position, step("c3", "d4"), true)
    == "Only a stronger piece captures: it's +9 against +24."
  expect refusal(position, step("c3", "c2"), true).starts_with("A piece steps")
}

test "a verdict names the winner and the way" {
  expect verdict(:won(:crosses, :crossing), true) == "The page won by reaching the far row."
  expect verdict(:won(:rings, :blockade), false) == "Rings won by blocking every move."
  expect verdict(:drawn, true) == "It's a draw, with the captures equal."
}

test "neither a capture by a step nor a shadow that takes nothing has any lines" {
  (board, move) =
    each((board_with("c4", "c3"), step("c4", "c3")), (board_with("a1", "g7"), Move.pillar(29)))
  before = Position { board }
  expect why_they_fell(Turn { before, move, after: before.after(move) }, true).is_empty()
}

// Where a listener would look, who knows only how the squares are named.
fn tile_heard(said: Str) -> Tile? {
  (where, name) = (try said.strip_prefix("The rim, ")).cut_last(' ')
  (square, across, down) = match (where, try name) {
    ("top left", "corner") => ("a7", -1, -1)
    ("top right", "corner") => ("g7", 1, -1)
    ("bottom left", "corner") => ("a1", -1, 1)
    ("bottom right", "corner") => ("g1", 1, 1)
    ("left of", beside) => (beside, -1, 0)
    ("right of", beside) => (beside, 1, 0)
    ("above", beside) => (beside, 0, -1)
    ("below", beside) => (beside, 0, 1)
    else => return none
  }

  helpers.spot(square).shifted(F64(across), F64(down)).tile()
}

test "wherever the pillar is, the words for a rim tile lead to it, and no two tiles share theirs" {
  pillar = each(0..shadow.post_count)
  board = board_with("a1", "g7", pillar: pillar)
  said = List.filled_by(grid.tile_count, tile => place(board, tile))
  expect Set.of(said).size == grid.tile_count
  for post in 0..shadow.post_count {
    tile = shadow.tile_of(post)
    expect if post == pillar { said[tile] == "The pillar" } else { tile_heard(said[tile]) == tile }
  }
}
