expect name(tile_at(1, 7)) == "a1"
expect name(tile_at(7, 1)) == "g7"
expect name(tile_at(3, 6)) == "c2"

test "a corner square has eight tiles around it, of which five are on the rim" {
  expect around(at("a7")) == [0, 1, 2, 9, 11, 18, 19, 20]
  expect around(at("a7")).count(tile => not is_square(tile)) == 5
}

test "the end of one row doesn't touch the start of the next" {
  expect not touches(tile_at(8, 2), tile_at(0, 3))
}
