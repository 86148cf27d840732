// Places on the drawing, in tiles from the floor's top left corner.
import ./grid { Line, Square, Tile }
import ./shadow { Post }

// The canvas leaves this much room round the floor, for the lamp.
pub const margin = 0.6
pub const canvas_span = 9.0 + 2.0 * margin

pub data Point { x: F64, y: F64 }

pub const middle = Point { x: 4.5, y: 4.5 }

pub fn Point.shifted(self, x: F64, y: F64) -> Point { Point { x: @x + x, y: @y + y } }
pub fn Point.distance(self, other: Point) -> F64 { (other.x - @x).hypot(other.y - @y) }
pub fn Point.angle_to(self, other: Point) -> F64 { (other.y - @y).atan2(other.x - @x) }

pub fn Point.toward(self, other: Point, share: F64) -> Point {
  Point { x: @x + (other.x - @x) * share, y: @y + (other.y - @y) * share }
}

pub fn center(tile: Tile) -> Point {
  Point { x: F64(grid.column(tile)) + 0.5, y: F64(grid.row(tile)) + 0.5 }
}

pub fn foot(post: Post) -> Point { center(shadow.tile_of(post)) }

// Where a line from the middle through this point meets a square that reaches `reach` each way.
pub fn Point.pushed_out(self, reach: F64) -> Point {
  extent = max((@x - middle.x).abs(), (@y - middle.y).abs())
  if extent == 0.0 { self } else { middle.toward(self, reach / extent) }
}

// A place on the rim, which may be between two posts.
pub fn along_rim(posts: F64) -> Point {
  whole = posts.floor().to_int() else panic("the pillar is nowhere")
  behind = foot(whole.floor_mod(shadow.post_count))
  ahead = foot((whole + 1).floor_mod(shadow.post_count))
  behind.toward(ahead, posts - posts.floor())
}

pub fn Point.tile(self) -> Tile? {
  across = try Line.of(try @x.floor().to_int())
  down = try Line.of(try @y.floor().to_int())
  grid.tile_at(across, down)
}

pub fn Point.square(self) -> Square? { Square.of(try @tile()) }

pub fn Point.is_on_rim(self) -> Bool { @tile() is some(tile) and not grid.is_square(tile) }

// The post under this point, or else the one that lies in its direction from the middle.
pub fn Point.nearest_post(self) -> Post {
  aim = if @is_on_rim() { self } else { @pushed_out(4.0) }
  var nearest: Post = 0
  for post in 1..shadow.post_count {
    if aim.distance(foot(post)) < aim.distance(foot(nearest)) { nearest = post }
  }

  nearest
}
