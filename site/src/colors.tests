import ./helpers { contrast }

test "a fallen piece's mark can be made out on every tile, and is never bold" {
  (side, tone) = (each(Side.all), each(1.0, 2.0, 3.0, 4.0, 6.0, 7.0, 8.0, 9.0))
  ground = tile(tone, if tone < 5.0 { 1.0 } else { 0.0 })
  expect 3.0 <= contrast(faded_mark(side, tone), ground) <= 5.5
}
