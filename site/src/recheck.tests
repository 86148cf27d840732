import ./grid { at }
import ./helpers { board_with }

test "pieces that the shadow leaves are rechecked, as well as those that it reaches" {
  expect effects(board_with("c2", "a4 a7"), shadow.north) == [
    Effect { square: at("a4"), side: :crosses, before: -1, after: -16, falls: false },
    Effect { square: at("c2"), side: :rings, before: -1, after: 19, falls: false },
  ]
}

test "a piece that falls is listed even if its own strength is unchanged" {
  expect effects(board_with("c2", "b3"), shadow.north) == [
    Effect { square: at("b3"), side: :crosses, before: 4, after: 4, falls: true },
    Effect { square: at("c2"), side: :rings, before: -1, after: 19, falls: false },
  ]
}
