fn picture(post: Post) -> List<Text> {
  List.filled_by(
    9,
    down => List.filled_by(9, across => symbol(post, tile_at(across, down))).join(""),
  )
}

fn symbol(post: Post, tile: Tile) -> Text {
  if tile == tile_of(post) { "P" } else if covers(post, tile) { "#" } else { "." }
}

test "from the middle of an edge, the shadow runs straight across" {
  expect picture(west) == [
    ".........",
    ".........",
    "......###",
    "..#######",
    "P########",
    "..#######",
    "......###",
    ".........",
    ".........",
  ]
}

test "the shadow matches a wedge that's measured with angles" {
  (post, tile) = (each(0..post_count), each(0..grid.tile_count))
  foot = tile_of(post)
  angle = F64(4 - row(foot)).atan2(F64(4 - column(foot)))
  (x, y) = (F64(column(tile) - column(foot)), F64(row(tile) - row(foot)))
  ahead = x * angle.cos() + y * angle.sin()
  aside = (y * angle.cos() - x * angle.sin()).abs()
  expect covers(post, tile) == (ahead > 1e-9 and aside < 0.5 + ahead / 4.0 + 1e-9)
}

test "each post is beside the next, all the way round" {
  post = each(0..post_count)
  next = (post + 1) % post_count
  expect grid.touches(tile_of(post), tile_of(next))
  expect distance(post, next) == 1 and distance(next, post) == 1
}

expect distance(west, north) == 8
expect distance(west, east) == 16
