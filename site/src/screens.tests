// Helpers for the tests of what's in view on each size of screen.
import test_tabs { BoundingBox, BrowserTab, css, open_blank_tab }
import ./geometry { Point }
import ./playing { canvas, pixel, saved_text }

pub data Screen { width: Int, height: Int, is_touch: Bool = true }

// Opens a game between friends on Vasarely, after these moves.
pub fn Screen.open(self, moves: Str) -> BrowserTab {
  tab = open_blank_tab(browser: "{@width} {@height} {@is_touch} {moves.size}")
  if @is_touch { tab.add_touch_screen() }
  tab.resize(@width, @height)
  tab.store(:local, "game", saved_text(:vasarely, none, moves))
  tab.visit("/")
  tab.set_frame_rate(10)
  tab
}

pub fn is_within(inner: BoundingBox, outer: BoundingBox) -> Bool {
  inner.x >= outer.x
    and inner.y >= outer.y
    and inner.x + inner.width <= outer.x + outer.width
    and inner.y + inner.height <= outer.y + outer.height
}

pub fn Screen.holds(self, box: BoundingBox) -> Bool {
  is_within(box, BoundingBox { x: 0.0, y: 0.0, width: F64(@width), height: F64(@height) })
}

// Whether all of every match is in view, as the page is scrolled now.
pub fn Screen.shows(self, tab: BrowserTab, target: Str) -> Bool {
  tab.bounding_boxes(target).all(box => @holds(box))
}

// Drags a finger up from the screen's bottom right corner, by a third of its height.
pub fn Screen.swipe(self, tab: BrowserTab) {
  (x, y) = (F64(@width - 18), F64(@height - 4) - tab.bounding_box(css("main")).y)
  tab.finger_down(css("main"), x, y)
  tab.finger_move(css("main"), x, y - F64(@height / 3))
  tab.finger_up()
}

// Returns false if the target never comes wholly into view.
pub fn Screen.swipe_to(self, tab: BrowserTab, target: Str) -> Bool {
  for _ in 0..12 {
    if @shows(tab, target) { return true }
    @swipe(tab)
  }

  false
}

pub fn drag_by_finger(tab: BrowserTab, from: Point, to: Point) {
  (start, end) = (pixel(tab, from), pixel(tab, to))
  tab.finger_down(canvas(), start.0, start.1)
  tab.finger_move(canvas(), end.0, end.1)
  tab.finger_up()
}
