// What's in view, and what can be reached, on each size of screen.
import test_tabs { css }
import ./helpers { spot }
import ./playing { canvas, entries, news }
import ./screens { Screen, drag_by_finger }

with test_tabs

test "on a small phone held sideways, a finger can move a piece, and swipe to Undo" {
  screen = each(Screen { width: 667, height: 375 }, Screen { width: 640, height: 360 })
  tab = screen.open("")
  expect screen.shows(tab, canvas())
  top = tab.bounding_box(css("main")).y
  drag_by_finger(tab, spot("d2"), spot("d3"))
  expect tab.bounding_box(css("main")).y == top
  expect news(tab)[1] == "Rings moved d2 to d3." and screen.shows(tab, css(".news p"))
  expect screen.swipe_to(tab, "Undo")
  tab.tap("Undo")
  expect entries(tab).is_empty()
}

test "New game fits a phone that's 320 px wide" {
  tab = Screen { width: 320, height: 568 }.open("")
  button = tab.bounding_box("New game")
  expect button.x + button.width <= 320.0 and not tab.overflows_horizontally(css("html"))
}
