// The pillar travels round the rim with the lamp behind it, so its shadow always falls across the
// middle of the floor, and widens as it goes.
import ./grid { Tile, column, row, tile_at }

pub const post_count = 32

// A post is a place for the pillar. They're numbered clockwise from the top left corner.
pub type Post = Int where 0 <= it < post_count

pub const north: Post = 4
pub const east: Post = 12
pub const south: Post = 20
pub const west: Post = 28

pub fn tile_of(post: Post) -> Tile {
  claim not grid.is_square(result)

  along = post % 8
  match post / 8 {
    0 => tile_at(along, 0)
    1 => tile_at(8, along)
    2 => tile_at(8 - along, 8)
    else => tile_at(0, 8 - along)
  }
}

// How many tiles the pillar has to travel, by the shorter way round.
pub fn distance(from: Post, to: Post) -> Int {
  gap = (from - to).abs()
  min(gap, post_count - gap)
}

// A tile is in the shadow if its center is. The shadow is one tile wide at the pillar, and each of
// its edges spreads by a tile for every four that it runs. A tile is never partly shaded.
pub fn covers(post: Post, tile: Tile) -> Bool {
  foot = tile_of(post)
  (aim_x, aim_y) = (4 - column(foot), 4 - row(foot))
  (x, y) = (column(tile) - column(foot), row(tile) - row(foot))

  // Both distances are multiplied by the length of the aim, which keeps them whole.
  ahead = aim_x * x + aim_y * y
  aside = (aim_x * y - aim_y * x).abs()
  spill = 4 * aside - ahead
  ahead > 0 and (spill <= 0 or spill * spill <= 4 * (aim_x * aim_x + aim_y * aim_y))
}

// The posts go once round the rim, a tile at a time, so the pillar's reach is counted in tiles.
pub proof fn posts_follow_the_rim(post: Post, other: Post) {
  spec here = tile_of(post)
  spec next = tile_of((post + 1) % post_count)
  claim (column(here) - column(next)).abs() + (row(here) - row(next)).abs() == 1
  claim (tile_of(other) == here) == (other == post)
}

pub proof fn falls_across_the_middle(post: Post) {
  claim covers(post, tile_at(4, 4)) and not covers(post, tile_of(post))
}
