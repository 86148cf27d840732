import test_tabs { BrowserTab, TestColor, wait }
import ./geometry { foot }
import ./grid
import ./helpers { spot }
import ./pixels { canvas, color, piece_gray, pixel }
import ./playing { carry, click, drag, has_piece, news, open_page, start_game, tone }
import ./rules

with test_tabs

test "all twenty pieces are painted exactly the same gray" {
  tab = open_page()
  wait(200ms)
  for square in rules.opening(:vasarely).board.occupied() {
    expect color(tab, geometry.center(square).shifted(-0.2, 0.0)) == piece_gray
  }
}

test "a gold ring marks the near side's pieces, and a violet cross the far side's" {
  tab = open_page()
  wait(200ms)
  expect color(tab, spot("d2")) == piece_gray and color(tab, spot("d2").shifted(0.07, 0.0)).r > 220
  expect color(tab, spot("d6")) == TestColor { r: 0x2b, g: 0x10, b: 0x65, a: 255 }
}

test "each tile is drawn in the tone that the rules count" {
  tab = open_page()
  wait(200ms)
  light = rules.opening(:vasarely).board.light
  for tile in 0..grid.tile_count {
    expect color(tab, geometry.center(tile).shifted(-0.42, -0.42)).g == 3 + 25 * light.tone(tile)
  }
}

test "a piece is moved by a drag" {
  tab = open_page()
  drag(tab, spot("d2"), spot("c3"))
  expect news(tab) == ["The page is thinking…", "You moved d2 to c3."]
  wait(500ms)
  expect has_piece(tab, spot("c3")) and not has_piece(tab, spot("d2"))
}

test "a click marks where a piece can go, and a wrong move is explained" {
  tab = open_page()
  click(tab, spot("a1"))
  wait(200ms)
  expect color(tab, spot("a2")).g == 0xd3 and color(tab, spot("c2")).g == 203
  click(tab, spot("a3"))
  expect news(tab)[1] == "A piece steps to an empty square, straight or diagonally forward."
}

test "the shadow follows the pillar anywhere, but goes back if it's let go too far away" {
  tab = open_page()
  carry(tab, foot(28), foot(4))
  wait(600ms)
  expect tone(tab, spot("c6")) == 3.0 and tone(tab, spot("a4")) == 8.0
  tab.pointer_up()
  wait(600ms)
  expect tone(tab, spot("c6")) == 8.0 and tone(tab, spot("a4")) == 3.0
  expect news(tab) == ["Your move.", "The pillar goes at most 4 tiles in a turn."]
}

fn figure_pixels(tab: BrowserTab) -> List<TestColor> {
  wait(1s)
  [0.05, 0.12, 0.2, 0.28, 0.35].map(x => color(tab, spot("b1").shifted(x, 0.36)))
}

test "the figures under a held shadow are those that it will leave" {
  tab = open_page()
  start_game(tab, "A friend", "Vasarely")
  carry(tab, foot(28), foot(25))
  previewed = figure_pixels(tab)
  tab.pointer_up()
  expect figure_pixels(tab) == previewed
}

test "a touch that's interrupted moves nothing, and a second finger is ignored" {
  tab = open_page()
  (from, to, other) = (pixel(tab, spot("d2")), pixel(tab, spot("d3")), pixel(tab, spot("e3")))
  tab.finger_down(canvas(), from.0, from.1)
  tab.finger_move(canvas(), to.0, to.1)
  tab.cancel_touch()
  wait(600ms)
  expect has_piece(tab, spot("d2")) and not has_piece(tab, spot("d3"))

  tab.finger_down(canvas(), from.0, from.1)
  tab.finger_down(canvas(), other.0, other.1, finger: 2)
  tab.finger_up(finger: 2)
  tab.finger_move(canvas(), to.0, to.1)
  tab.finger_up()
  expect news(tab)[1] == "You moved d2 to d3."
}
