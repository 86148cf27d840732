// Helpers that find a point of the drawing on the canvas, and say what color it is. Every place and
// length is in tiles. The sizes and colors are written out here, apart from the page's own.
import test_tabs { BoundingBox, BrowserTab, TestColor, css }
import ./geometry { Point }

pub fn canvas() -> Text { css("#board") }

// Measuring the canvas is slow, so to read many points, make one ruler for them all.
pub data Ruler { tab: BrowserTab, board: BoundingBox }

pub fn Ruler.new(tab: BrowserTab) -> Ruler { Ruler { tab, board: tab.bounding_box(canvas()) } }

// The canvas has the floor's nine tiles, and this much on each side of them.
const margin = 0.6

// How many CSS pixels wide a tile is.
pub fn Ruler.tile_size(self) -> F64 { @board.width / (9.0 + 2.0 * margin) }

// Where a point is, in CSS pixels from the canvas's top left corner.
pub fn Ruler.pixel(self, point: Point) -> (F64, F64) {
  ((point.x + margin) * @tile_size(), (point.y + margin) * @tile_size())
}

// Where a square part of the drawing is in the window.
pub fn Ruler.box(self, center: Point, side: F64) -> BoundingBox {
  (x, y) = @pixel(center.shifted(-side / 2.0, -side / 2.0))
  width = side * @tile_size()
  BoundingBox { x: @board.x + x, y: @board.y + y, width, height: width }
}

pub fn Ruler.color(self, point: Point) -> TestColor {
  (x, y) = @pixel(point)
  @tab.color_at(canvas(), x, y)
}

pub fn pixel(tab: BrowserTab, point: Point) -> (F64, F64) { Ruler(tab).pixel(point) }
pub fn color(tab: BrowserTab, point: Point) -> TestColor { Ruler(tab).color(point) }

// The offsets at which to scan a stretch of the drawing, up to and including `to`.
pub fn spaced(from: F64, to: F64, step: F64 = 0.01) -> List<F64> {
  steps = ((to - from) / step + 0.001).floor().to_int() else panic("the stretch has no end")
  List.filled_by(steps + 1, i => from + step * F64(i))
}

// The point that's this far from a center, in this direction.
pub fn around(center: Point, radius: F64, angle: F64) -> Point {
  center.shifted(radius * angle.cos(), radius * angle.sin())
}

pub const piece_gray = TestColor { r: 128, g: 128, b: 128, a: 255 }
pub const danger_red = TestColor { r: 0xf0, g: 0x45, b: 0x3a, a: 255 }

// Whether there's any of that red in a color, as in a faint circle or at a line's edge.
pub fn is_reddish(found: TestColor) -> Bool { found.r >= found.g + 40 }

// The shadow's edge is warmer than any tile or ink. So is red.
pub fn is_warm(found: TestColor) -> Bool { found.r > found.b + 14 }
