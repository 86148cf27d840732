import test_tabs { BrowserTab, css, wait }
import ./geometry { foot }
import ./grid
import ./helpers { spot }
import ./pixels { color }
import ./playing { carry, has_piece, news, open_page, open_saved, point_at, start_game, steps }
import ./rules

with test_tabs

fn is_stripped(tab: BrowserTab) -> Bool {
  wait(1.5s)
  color(tab, spot("b4")).a == 0
}

test "holding B leaves nothing of the floor, and the pieces as they were" {
  tab = open_page()
  tab.key_down("b")
  tab.key_repeat("b")
  expect is_stripped(tab)
  for tile in 0..grid.tile_count by 4 {
    if 3 <= grid.row(tile) <= 5 { expect color(tab, geometry.center(tile)).a == 0 }
  }

  for square in rules.opening(:vasarely).board.occupied() {
    expect has_piece(tab, geometry.center(square))
  }

  tab.key_up("b")
  expect not is_stripped(tab) and color(tab, spot("b4")).a == 255
}

test "a capital B strips the background too, as with Caps Lock on" {
  tab = open_page()
  tab.key_down("B")
  expect is_stripped(tab)
  tab.key_up("B")
  expect not is_stripped(tab)
}

test "B is left to the browser while Ctrl or Meta is down" {
  tab = open_page()
  tab.key_down(each("ctrl", "meta"))
  tab.key_down("b")
  expect not is_stripped(tab)
}

test "the background stays away until both the key and the button are let go" {
  tab = open_page()
  tab.key_down("b")
  tab.click("Hold to strip the background")
  tab.press("s")
  expect is_stripped(tab)
  tab.key_up("b")
  expect not is_stripped(tab)
}

test "the button strips the background until it's let go, even somewhere else" {
  tab = open_page()
  tab.hover("Hold to strip the background")
  tab.pointer_down()
  expect is_stripped(tab)
  point_at(tab, spot("d4"))
  tab.pointer_up()
  expect not is_stripped(tab)

  tab.key_down("space")
  expect is_stripped(tab)
  tab.key_up("space")
  expect not is_stripped(tab)
}

test "the floor comes back if B is let go in a dialog or in another tab" {
  tab = open_page()
  tab.key_down("b")
  tab.click("New game")
  tab.key_up("b")
  tab.click("Cancel")
  expect not is_stripped(tab)

  tab.key_down("b")
  expect is_stripped(tab)
  tab.hide()
  tab.show()
  expect not is_stripped(tab)
}

// Whether any ink crosses the place where a piece's strength is written, on a lit tile.
fn has_figure(tab: BrowserTab, name: Str) -> Bool {
  wait(200ms)
  [0.1, 0.13, 0.16, 0.22, 0.25, 0.28].any(x => color(tab, spot(name).shifted(x, 0.37)).g < 128)
}

test "the switch takes the figures off the board" {
  tab = open_page()
  expect has_figure(tab, "d2")
  tab.click("Show strengths")
  expect not has_figure(tab, "d2")
}

test "with strengths off, nothing gives away who would fall" {
  tab = open_page()
  start_game(tab, "A friend", "Adelson")
  steps(tab, "d2-d3 d6-c5 d3-d4")
  point_at(tab, spot("c5"))
  expect news(tab).has("In danger: c5.") and tab.count(css(".total")) == 1
  tab.click("Show strengths")
  point_at(tab, spot("d4"))
  expect not news(tab).has("In danger: c5.") and tab.count(css(".total")) == 0
  carry(tab, foot(28), foot(27))
  wait(600ms)
  expect tab.count(css(".effects")) == 0 and color(tab, spot("c5").shifted(-0.37, 0.0)).r < 128
}

test "with strengths off, a refused capture doesn't say how the two compare" {
  tab = open_page()
  for button in ["Show strengths", "Puzzles"] { tab.click(button) }
  for weaker_or_equal in ["e2-e3", "c4-d4"] {
    steps(tab, weaker_or_equal)
    expect news(tab)[1] == "Only a stronger piece captures."
  }
}

// A strength is written with its sign, and nothing else beside the board has one.
fn writes_a_strength(tab: BrowserTab, place: Str) -> Bool {
  ["+", "−"].any(sign => tab.has_text(css(place), sign))
}

test "the switch decides whether any strength is written beside the board" {
  set_time_limit(120s)
  tab = open_saved(:adelson, none, "d2-d3 d6-c5 d3-d4")
  for doing in ["point", "be refused", "take", "hold the pillar", "let it go", "look back"] {
    match doing {
      "point" => point_at(tab, spot("d4"))
      "be refused" => steps(tab, "c5-d4")
      "take" => steps(tab, "f6-f5 d4-c5")
      "hold the pillar" => carry(tab, foot(28), foot(30))
      "let it go" => tab.pointer_up()
      else => tab.click("Back")
    }

    expect writes_a_strength(tab, ".news, .inspector")
    tab.press("s")
    expect not writes_a_strength(tab, "aside")
    tab.press("s")
  }
}
