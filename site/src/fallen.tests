// The pieces that an ambush took, as the board shows them.
import math
import test_tabs { BrowserTab, css, wait }
import ./board { Side }
import ./colors
import ./geometry { foot }
import ./grid { Square }
import ./helpers { board_after, great_ambush, lost_to_watchful, small_ambush, spot, without_last }
import ./light { Light }
import ./pixels { Ruler, around, color, is_reddish }
import ./playing {
  carry, click, drag, has_piece, news, open_page, open_saved, point_at, steps, tone,
}
import ./reading { fallen_on, figure, figure_width, glyphs, has_in_figure, learn_digits }
import ./screens { sharp_desktop, sharp_phone }
import ./shadow { Post }

with test_tabs

fn squares_where(is_wanted: fn(Square) -> Bool) -> Text {
  var names = List<Text>()
  for tile in 0..grid.tile_count {
    if grid.is_square(tile) and is_wanted(tile) { names.push(grid.name(tile)) }
  }

  names.join(" ")
}

// Where the board shows fallen rings, and where it shows fallen crosses.
fn fallen(tab: BrowserTab) -> List<Text> {
  wait(200ms)
  shown = List.filled_by(grid.tile_count, tile => if grid.is_square(tile) {
    fallen_on(tab, tile)
  } else {
    none
  })

  Side.all.map(side => squares_where(square => shown[square] == side))
}

fn circled(tab: BrowserTab) -> Text {
  squares_where(square => is_reddish(color(tab, geometry.center(square).shifted(-0.268, -0.111))))
}

test "an ambush's circles show which side each piece was on, after a reload and by eye too" {
  set_time_limit(180s)
  screen = each(sharp_desktop, sharp_phone)
  tab = open_saved(:vasarely, none, without_last(small_ambush), on: screen)
  expect fallen(tab) == ["", ""]
  drag(tab, foot(28), foot(27))
  expect fallen(tab) == ["e6", "d7 e7"]
  tab.reload()
  expect fallen(tab) == ["e6", "d7 e7"]
  tab.press("s")
  expect fallen(tab) == ["e6", "d7 e7"]

  // They're part of the background, as their circles are.
  tab.key_down("b")
  wait(200ms)
  expect color(tab, spot("d7")).a == 0 and color(tab, spot("e6").shifted(0.07, 0.0)).a == 0
}

test "the circles are empty while the pillar is held elsewhere, and go with the next turn" {
  set_time_limit(180s)
  tab = open_saved(:vasarely, none, small_ambush, on: sharp_desktop)
  carry(tab, foot(27), foot(28))
  expect fallen(tab) == ["", ""] and circled(tab) == "d7 e7 e6"
  point_at(tab, foot(27))
  expect fallen(tab) == ["e6", "d7 e7"]
  tab.pointer_up()
  expect fallen(tab) == ["e6", "d7 e7"]
  steps(tab, "b2-b3")
  expect fallen(tab) == ["", ""] and circled(tab) == ""
  tab.click("Undo")
  expect fallen(tab) == ["e6", "d7 e7"] and circled(tab) == "d7 e7 e6"
}

test "looking back shows the fallen pieces of the turn on the board, and no others" {
  set_time_limit(180s)
  tab = open_saved(:vasarely, none, lost_to_watchful, on: sharp_desktop)
  expect fallen(tab) == ["f5 e1 f1", ""]
  for _ in 0..4 { tab.press("j") }
  expect fallen(tab) == ["c2 d2", ""]
  tab.press("k")
  expect news(tab)[0] == "Looking back: turn 11 of 14." and fallen(tab) == ["", ""]
}

test "a piece that's taken by a step leaves nothing" {
  set_time_limit(120s)
  tab = open_saved(:vasarely, none, small_ambush, on: sharp_desktop)
  for _ in 0..3 { tab.press("j") }
  expect news(tab)[1] == "Rings took e5 with f4, +16 against +6."
  expect fallen(tab) == ["", ""] and circled(tab) == ""
}

test "a fallen piece can't be inspected or picked up, and a piece may step onto its square" {
  set_time_limit(180s)
  tab = open_saved(:vasarely, none, without_last(lost_to_watchful, count: 4), on: sharp_desktop)
  said = news(tab)
  point_at(tab, spot("c2"))
  expect tab.is_visible("Rechecked for that shadow") and tab.count(css(".can-grab")) == 0
  steps(tab, "c2-c3")
  expect news(tab) == said and fallen(tab) == ["c2 d2", ""]

  click(tab, spot("c1"))
  wait(200ms)
  expect squares_where(square => color(tab, geometry.center(square)).g == 0xd3) == "b2 c2 d2"
  click(tab, spot("c2"))
  expect news(tab)[1] == "Rings moved c1 to c2."
  expect tab.texts(css(".score small:not(.pillar)")) == ["0 of 4 captures", "2 of 4 captures"]
  expect fallen(tab) == ["", ""] and circled(tab) == "" and has_piece(tab, spot("c2"))
}

test "a puzzle shows its fallen pieces until it's tried again" {
  set_time_limit(120s)
  tab = open_saved(:vasarely, none, "", on: sharp_desktop)
  for button in ["Puzzles", "Friendly fire"] { tab.click(button) }
  drag(tab, foot(24), foot(25))
  expect fallen(tab) == ["c4", "d4"]
  tab.click("Try again")
  expect fallen(tab) == ["", ""] and circled(tab) == ""
}

test "of 19 fallen pieces each has its own side, and only the one in play has a gray body" {
  set_time_limit(180s)
  screen = each(sharp_desktop, sharp_phone)
  tab = open_saved(:vasarely, none, great_ambush, on: screen)
  expect fallen(tab) == ["b6 f6 d5 e5 b4 e4 a3 c3 d3 f2", "e6 g6 b5 c5 d4 e3 f3 g3 b2"]
  expect squares_where(square => has_piece(tab, geometry.center(square))) == "e2"
}

// Whether a square has its tile's own color all the way from a mark out to a circle. The shadow's
// edge and the red lines may cross it, so a quarter of the points at each distance may differ.
fn is_bare(tab: BrowserTab, lit: Light, square: Square) -> Bool {
  shade = if shadow.covers(lit.pillar, square) { 1.0 } else { 0.0 }
  own = colors.tile(F64(lit.tone(square)), shade).css()
  ruler = Ruler(tab)
  [0.13, 0.17, 0.21].all(radius => {
    angles = List.filled_by(8, eighth => math.tau * (F64(eighth) + 0.5) / 8.0)
    found = angles.map(angle => ruler.color(around(geometry.center(square), radius, angle)))
    found.count(dot => "rgb({dot.r} {dot.g} {dot.b})" == own) >= 6
  })
}

test "a fallen piece has no body, not even a faint one, on either side and by eye too" {
  set_time_limit(180s)
  (moves, screen, names) = each(
    (lost_to_watchful, sharp_phone, "f5 e1 f1"),
    (great_ambush, sharp_desktop, "b6 f6 d5 e5 b4 e4 a3 c3 d3 f2 e6 g6 b5 c5 d4 e3 f3 g3 b2"),
  )

  tab = open_saved(:vasarely, none, moves, on: screen)
  lit = board_after(:vasarely, moves).light
  for is_by_eye in [false, true] {
    if is_by_eye { tab.press("s") }
    expect fallen(tab).join(" ").trim() == names
    for name in names.words() { expect is_bare(tab, lit, grid.at(name)) }
  }
}

fn figures(tab: BrowserTab, pillar: Post, names: Str) -> Text {
  wait(200ms)
  digits = learn_digits(tab, pillar)
  names.words().list().map(name => figure(tab, digits, name)).join(" ")
}

test "a fallen piece's figure is its strength under the shadow that took it, clear of any red" {
  set_time_limit(300s)
  screen = each(sharp_desktop, sharp_phone)
  tab = open_saved(:vasarely, none, small_ambush, on: screen)
  expect figures(tab, 27, "d7 e7 e6 f6") == "−13 −8 −2 +12"
  for (name, written) in [("d7", "−13"), ("e7", "−8"), ("e6", "−2")] {
    expect not has_in_figure(tab, name, figure_width(screen, written), is_reddish)
  }
}

test "a figure can be read where four red lines meet, and where one passes behind its digits" {
  set_time_limit(300s)
  screen = each(sharp_desktop, sharp_phone)
  tab = open_saved(:vasarely, none, great_ambush, on: screen)
  expect figures(tab, 2, "d4 a3 e3 e2") == "+12 −18 +16 +18"
  for (name, written) in [("d4", "+12"), ("a3", "−18"), ("e3", "+16")] {
    expect not has_in_figure(tab, name, figure_width(screen, written), is_reddish)
  }
}

test "fallen pieces have their own turn's figures while looking back, and in a puzzle" {
  set_time_limit(300s)
  tab = open_saved(:vasarely, none, lost_to_watchful, on: sharp_desktop)
  expect figures(tab, 22, "f5 e1 f1") == "+8 −13 −16"
  for _ in 0..4 { tab.press("j") }
  expect figures(tab, 24, "c2 d2") == "+8 −4"
  for button in ["Puzzles", "Friendly fire"] { tab.click(button) }
  drag(tab, foot(24), foot(25))
  expect figures(tab, 25, "c4 d4") == "+15 +20"
}

// Whether each of the small ambush's fallen pieces has any ink where its figure goes.
fn have_figures(tab: BrowserTab) -> List<Bool> {
  wait(200ms)
  ["d7", "e7", "e6"].map(name => {
    is_lit = tone(tab, spot(name)) > 5.0
    not glyphs(tab, spot(name).shifted(0.17, 0.39), (0.22, 0.01), is_lit).is_empty()
  })
}

test "a fallen piece has no figure by eye, or while the pillar is held elsewhere" {
  set_time_limit(180s)
  tab = open_saved(:vasarely, none, small_ambush, on: sharp_desktop)
  expect have_figures(tab) == [true, true, true]
  tab.press("s")
  expect have_figures(tab) == [false, false, false]
  tab.press("s")
  carry(tab, foot(27), foot(28))
  expect have_figures(tab) == [false, false, false]
  point_at(tab, foot(27))
  expect have_figures(tab) == [true, true, true]
}

test "the Rules explain fallen pieces" {
  tab = open_page()
  tab.click("Rules")
  expect tab.is_visible("Fallen pieces") and tab.has_text(css(".help"), "its square is empty")
}
