// The screens that tests open the page on, and helpers for finding what's in view on one.
import test_tabs { BoundingBox, BrowserTab, css }

pub data Screen {
  width: Int,
  height: Int,
  is_touch: Bool = true,
  pixel_ratio: F64 = 1.0,
  // Motion is reduced, so a change is all there by the next frame.
  is_still: Bool = false,
}

pub const desktop = Screen { width: 1280, height: 800, is_touch: false }
pub const phone = Screen { width: 390, height: 800 }

// These two have enough pixels for the canvas's figures and marks to be read.
pub const sharp_desktop = Screen { ..desktop, pixel_ratio: 2.0, is_still: true }
pub const sharp_phone = Screen { ..phone, is_touch: false, pixel_ratio: 3.0, is_still: true }

// This is what README.md means by every screen.
pub const screens = [
  Screen { width: 320, height: 568 },
  Screen { width: 390, height: 664 },
  phone,
  Screen { width: 768, height: 1024 },
  Screen { width: 640, height: 360 },
  Screen { width: 667, height: 375 },
  Screen { width: 844, height: 390 },
  Screen { width: 700, height: 600, is_touch: false },
  desktop,
]

pub fn is_within(inner: BoundingBox, outer: BoundingBox) -> Bool {
  inner.x >= outer.x
    and inner.y >= outer.y
    and inner.x + inner.width <= outer.x + outer.width
    and inner.y + inner.height <= outer.y + outer.height
}

pub fn Screen.holds(self, box: BoundingBox) -> Bool {
  is_within(box, BoundingBox { x: 0.0, y: 0.0, width: F64(@width), height: F64(@height) })
}

// Whether all of every match is in view, as the page is scrolled now.
pub fn Screen.shows(self, tab: BrowserTab, target: Str) -> Bool {
  tab.bounding_boxes(target).all(box => @holds(box))
}

// Drags a finger up from the screen's bottom right corner, by half of its height. A finger on the
// strip button holds that, so if it's there, the swipe starts above it.
pub fn Screen.swipe(self, tab: BrowserTab) {
  (strip, bottom) = (tab.bounding_box(css(".strip")), F64(@height - 4))
  start = if (bottom - strip.y - strip.height / 2.0).abs() < 40.0 { strip.y - 20.0 } else { bottom }
  (x, y) = (F64(@width - 18), min(start, bottom) - tab.bounding_box(css("main")).y)
  tab.finger_down(css("main"), x, y)
  tab.finger_move(css("main"), x, y - F64(@height / 2))
  tab.finger_up()
}

// Returns false if the target never comes wholly into view.
pub fn Screen.swipe_to(self, tab: BrowserTab, target: Str) -> Bool {
  for _ in 0..12 {
    if @shows(tab, target) { return true }
    @swipe(tab)
  }

  false
}
