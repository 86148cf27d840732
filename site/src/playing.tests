// Helpers for the page's tests, which work the board as a person would.
import test_tabs { BrowserTab, TestColor, css }
import ./geometry { Point }

pub const piece_gray = TestColor { r: 128, g: 128, b: 128, a: 255 }

pub fn canvas() -> Text { css("#board") }

pub fn pixel(tab: BrowserTab, point: Point) -> (F64, F64) {
  scale = tab.bounding_box(canvas()).width / 10.2
  ((point.x + 0.6) * scale, (point.y + 0.6) * scale)
}

pub fn color(tab: BrowserTab, point: Point) -> TestColor {
  (x, y) = pixel(tab, point)
  tab.color_at(canvas(), x, y)
}
