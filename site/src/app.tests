import test_tabs { css }
import ./playing { canvas, open_page }

with test_tabs

test "the page fits a small phone, either way up, and a tablet" {
  tab = open_page()
  tab.click("Puzzles")
  for (width, height) in [(320, 640), (740, 360), (800, 1100)] {
    tab.resize(width, height)
    expect not tab.overflows_horizontally(css("html"))
    expect not tab.bounding_box(canvas()).overlaps(tab.bounding_box(css("aside")))
  }
}

test "random clicks, keys and reloads never break the page" {
  set_time_limit(120s)
  open_page().run_random_steps(60)
}
