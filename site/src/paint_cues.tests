import test_tabs { BrowserTab, TestColor, becomes_true, wait }
import ./geometry { Point, foot, middle }
import ./helpers {
  board_after, deep_trap, great_ambush, lost_to_watchful, small_ambush, spot, without_last,
}
import ./pixels { Ruler, color, danger_red, is_reddish, is_warm, spaced }
import ./playing { carry, news, open_page, open_saved, point_at, tone }
import ./reading { figure, figure_width, has_in_figure, learn_digits }
import ./screens { Screen, sharp_desktop, sharp_phone }
import ./shadow { Post }

with test_tabs

test "every piece has its exact figure, even a 0, an 8 or a 9" {
  set_time_limit(300s)
  tab = open_saved(:klee, none, "d2-d3", on: each(sharp_desktop, sharp_phone))
  wait(200ms)
  digits = learn_digits(tab, 28)
  expect ["d3", "a1", "c1", "g1"].map(name => figure(tab, digits, name))
    == ["0", "−29", "−18", "−10"]
  shown = board_after(:klee, "d2-d3")
  for square in shown.occupied() {
    expect figure(tab, digits, grid.name(square)) == words.signed(shown.light.strength(square))
  }
}

test "the figure by a piece is its strength, and follows a shadow that's held" {
  set_time_limit(300s)
  tab = open_saved(:adelson, none, "0 4", on: Screen { ..sharp_desktop, is_still: false })
  wait(200ms)
  digits = learn_digits(tab, 4)

  // A strength here is -16, plus 5 for each shaded tile around it. These have three, four and six.
  names = ["a1", "b2", "d6"]
  expect names.map(name => figure(tab, digits, name)) == ["−1", "+4", "+14"]

  // From the west, they have none, two and three.
  carry(tab, foot(4), foot(28))
  wait(1s)
  expect names.map(name => figure(tab, digits, name)) == ["−16", "−6", "−1"]
}

// Looks at the corner square g1, whose figure has the frame's line both under it and beside it.
fn expect_clear_figure(tab: BrowserTab) {
  wait(200ms)
  ruler = Ruler(tab)
  var ink = List<Point>(), piece = List<Point>(), frame = List<Point>()
  for x in spaced(-0.16, 0.53) {
    for y in spaced(0.2, 0.53) {
      (at, found) = (Point { x, y }, ruler.color(spot("g1").shifted(x, y)))
      match (found.r, found.g, found.b) {
        (0x14, 0x15, 0x19) | (0xf7, 0xf5, 0xef) => if max(x, y) < 0.495 { ink.push(at) }
        (128, 128, 128) => piece.push(at)
        (0x11, 0x12, 0x16) => frame.push(at)
        else => {}
      }
    }
  }

  // A figure's plate can rub the frame out, so its lines are found away from the figure.
  below = frame.first_where(dot => dot.x < -0.005) else panic("there's no line below")
  beside = frame.min_by(dot => (dot.y, dot.x)) else panic("there's no line beside")

  // The room is counted in CSS pixels. A figure mustn't get clear by shrinking.
  px = 1.0 / ruler.tile_size()
  expect ink.all(dot => below.y - dot.y >= 1.2 * px and beside.x - dot.x >= 1.2 * px)
  expect not piece.is_empty() and ink.all(dot => piece.all(gray => dot.distance(gray) >= 1.4 * px))
  expect ink.any(top => ink.any(bottom => bottom.y - top.y >= min(6.0 * px, 0.16)))
}

test "on a phone, a figure is clear of its piece and of the frame" {
  set_time_limit(120s)
  expect_clear_figure(open_page(on: sharp_phone))
}

test "the widest figures are clear too, with either sign, on every size of screen" {
  set_time_limit(240s)

  // On Klee, g1 is −10 in the opening's light, and +15 in a shadow from the far corner.
  tab = open_saved(:klee, none, each("", "0"))
  for (width, pixel_ratio) in [(320, 3.0), (390, 3.0), (480, 3.0), (1280, 2.0)] {
    tab.resize(width, 800, pixel_ratio: pixel_ratio)
    expect_clear_figure(tab)
  }
}

fn has_warning(tab: BrowserTab, name: Str) -> Bool {
  wait(200ms)
  color(tab, spot(name).shifted(0.41, -0.33)) == danger_red
}

test "a piece that's in danger has a badge, unless the game is played by eye" {
  tab = open_saved(:adelson, none, "d2-d3 d6-c5 d3-d4")
  expect has_warning(tab, "c5") and not has_warning(tab, "d4") and not has_warning(tab, "b6")
  tab.click("Show strengths")
  expect not has_warning(tab, "c5")
}

fn has_hint_circle(tab: BrowserTab, center: Point) -> Bool {
  wait(200ms)
  color(tab, center.shifted(-0.42, 0.0)) == TestColor { r: 0x2f, g: 0x8c, b: 0xff, a: 255 }
}

test "a hint circles both ends of its move" {
  tab = open_saved(:vasarely, none, deep_trap)
  tab.click("Hint")
  expect becomes_true(10s, () => news(tab)[1] == "Try d6 to c5.")
  expect ["d6", "c5", "d5"].map(name => has_hint_circle(tab, spot(name))) == [true, true, false]
}

test "a hint to move the pillar circles the tile of the rim that it should go to" {
  tab = open_page()
  for button in ["Puzzles", "The ambush"] { tab.click(button) }
  below_d1 = spot("d1").shifted(0.0, 1.0)
  expect not has_hint_circle(tab, below_d1)
  tab.click("Hint")
  expect becomes_true(10s, () => news(tab)[1] == "Try moving the pillar to the circled tile.")
  expect has_hint_circle(tab, below_d1)
}

// Which of e6's neighbors a red line joins it to.
fn joined_to_e6(tab: BrowserTab) -> List<Text> {
  wait(200ms)
  grid.around(grid.at("e6"))
    .filter(tile => color(tab, spot("e6").toward(geometry.center(tile), 0.48)) == danger_red)
    .map(tile => grid.name(tile))
}

test "the board joins the same pairs under a held pillar and after the ambush, but not by eye" {
  set_time_limit(120s)
  tab = open_saved(:vasarely, none, without_last(small_ambush))
  tab.set_reduced_motion(true)
  expect joined_to_e6(tab).is_empty()
  carry(tab, foot(28), foot(27))
  for is_held in [true, false] {
    if not is_held { tab.pointer_up() }
    expect joined_to_e6(tab) == ["d7", "e7", "f6"]
    tab.press("s")
    expect joined_to_e6(tab).is_empty()
    tab.press("s")
  }

  // They'd be taken for the pairs of the shadow that's held.
  carry(tab, foot(27), foot(26))
  expect joined_to_e6(tab).is_empty()
  point_at(tab, foot(27))
  expect joined_to_e6(tab) == ["d7", "e7", "f6"]
}

test "a struck piece's figure keeps its minus sign, clear of the ring and the line" {
  set_time_limit(300s)
  screen = each(sharp_desktop, sharp_phone)
  tab = open_saved(:vasarely, none, without_last(small_ambush), on: screen)
  carry(tab, foot(28), foot(27))
  wait(200ms)
  digits = learn_digits(tab, 27)
  for (name, written) in [("e7", "−8"), ("d7", "−13"), ("e6", "−2")] {
    expect not has_in_figure(tab, name, figure_width(screen, written), is_reddish)
    expect color(tab, spot(name).shifted(-0.37, 0.0)) == danger_red
    expect figure(tab, digits, name) == written
  }
}

test "the shadow's edge splits no minus sign, on a phone or a desktop" {
  set_time_limit(180s)
  (moves, pillar, screen, name, written) =
    each((lost_to_watchful, 22, sharp_phone, "b3", "−2"), ("", 28, sharp_desktop, "d6", "−9"))
  tab = open_saved(:vasarely, none, moves, on: screen)
  wait(200ms)
  expect not has_in_figure(tab, name, figure_width(screen, written), is_warm)
  expect figure(tab, learn_digits(tab, pillar), name) == written
}

// Points on one of the shadow's edges, which starts half a tile aside and spreads by a quarter.
fn along_edge(post: Post, side: F64) -> List<Point> {
  angle = foot(post).angle_to(middle)
  List.filled_by(240, i => {
    ahead = F64(i) / 20.0
    aside = side * (0.5 + ahead / 4.0)
    foot(post)
      .shifted(ahead * angle.cos() - aside * angle.sin(), ahead * angle.sin() + aside * angle.cos())
  })
}

fn expect_edges_behind_figures(tab: BrowserTab, screen: Screen, shown: board.Board) {
  wait(200ms)
  ruler = Ruler(tab)
  for side in [-1.0, 1.0] {
    var shows = 0
    for point in along_edge(shown.light.pillar, side) {
      square = point.square() else continue
      at = point.shifted(-geometry.center(square).x, -geometry.center(square).y)
      width = figure_width(screen, words.signed(shown.light.strength(square)))
      is_in_figure = shown.pieces[square] is not none
        and (at.x - 0.17).abs() < width / 2.0
        and 0.32 < at.y < 0.46
      if not is_in_figure and (shows == 3 or at.x.hypot(at.y) < 0.45) { continue }
      found = ruler.color(point)
      if is_in_figure { expect not is_warm(found) }
      if is_warm(found) and not is_reddish(found) { shows += 1 }
    }

    expect shows == 3
  }
}

test "wherever the pillar is, both edges show, and neither crosses a figure, even a fallen one" {
  set_time_limit(300s)
  screen = each(sharp_desktop, sharp_phone)

  // All twenty pieces are spread over the board, until the last move takes 19.
  crowded = without_last(great_ambush)
  tab = open_saved(:vasarely, none, crowded, on: screen)
  shown = board_after(:vasarely, crowded)
  carry(tab, foot(shown.light.pillar), foot(0))
  for post in 0..shadow.post_count {
    point_at(tab, foot(post))
    expect_edges_behind_figures(tab, screen, shown.relit(post))
  }

  point_at(tab, foot(2))
  tab.pointer_up()
  expect news(tab)[0] == "Crosses won on captures."
  expect_edges_behind_figures(tab, screen, shown.relit(2))
}
