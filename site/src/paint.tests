import test_tabs { BrowserTab, becomes_true, css, wait }
import ./geometry { foot }
import ./helpers { board_after, deep_trap, spot, won_game }
import ./pixels { Ruler, around, canvas, color, piece_gray }
import ./playing { carry, click, drag, has_piece, news, open_page, open_saved, point_at, steps }
import ./reading { Glyph, difference, label_on, on_pillar }
import ./screens { sharp_desktop, sharp_phone }
import ./shadow { Post }

with test_tabs

const frame_time = 100ms

// Watches a piece for a second with the background stripped, and expects its gray in each frame
// that shows anything there. Returns how many different sizes that gray had.
fn count_gray_sizes(tab: BrowserTab, name: Str) -> Int {
  var sizes = Set<Int>()
  for _ in 0..10 {
    wait(frame_time)
    if color(tab, spot(name)).a == 0 { continue }
    reach = [0.29, 0.26, 0.2, 0.13, 0.05].find_where(
      out => color(tab, spot(name).shifted(-out, 0.0)) == piece_gray
    )

    sizes.add(reach else panic("the piece on {name} isn't gray"))
  }

  sizes.size
}

test "a piece keeps its gray as it shrinks away, and as Undo grows it back" {
  (moves, prey, post) =
    each(("d2-d3 d6-c5 d3-d4 b6-a5", "c5", 27), ("d2-c3 d6-d5 b2-a3 d5-d4 g1-g2", "c3", 29))
  tab = open_saved(:adelson, none, moves)
  tab.key_down("b")
  wait(1s)
  drag(tab, foot(28), foot(post))
  expect count_gray_sizes(tab, prey) >= 3 and color(tab, spot(prey)).a == 0
  tab.click("Undo")
  expect count_gray_sizes(tab, prey) >= 2 and has_piece(tab, spot(prey))
}

fn stays_gray(tab: BrowserTab, places: [Point]) -> Bool {
  for _ in 0..6 {
    wait(frame_time)
    if not places.all(place => has_piece(tab, place)) { return false }
  }

  true
}

test "pieces keep their gray under a moving shadow, in the hand, and as the floor is wiped away" {
  tab = open_saved(:vasarely, none, "30")
  wait(200ms)
  watched = ["b6", "d6", "f6", "b2", "f2", "g1"].map(name => spot(name))
  drag(tab, foot(30), foot(2))
  expect stays_gray(tab, watched)
  carry(tab, spot("d2"), spot("d4"))
  expect stays_gray(tab, [spot("d4")])
  tab.key_down("b")
  expect stays_gray(tab, watched)
  tab.key_up("b")
  expect stays_gray(tab, watched)
}

test "a piece is gray all over as it's carried across a figure, a target, a mark and the pillar" {
  set_time_limit(120s)
  tab = open_saved(:adelson, none, "d2-d3 d6-c5 d3-d4 b6-b5")
  carry(tab, spot("d4"), spot("e4"))
  (figure, target, strike) =
    (spot("f2").shifted(0.3, 0.5), spot("e5").shifted(0.2, 0.0), spot("c5").shifted(0.4, -0.4))
  for over in [figure, target, strike, foot(28)] {
    point_at(tab, over)
    wait(200ms)
    for radius in [0.15, 0.27] {
      for eighth in 0..8 {
        expect color(tab, around(over, radius, math.tau * F64(eighth) / 8.0)) == piece_gray
      }
    }
  }
}

fn is_near_mark(side: Side, x: F64, y: F64) -> Bool {
  match side {
    :rings => (x.hypot(y) - 0.07).abs() < 0.045
    :crosses => x.hypot(y) < 0.13 and (x.abs() - y.abs()).abs() < 0.065
  }
}

// The points lie like a sunflower's seeds, so that a thin line or circle crosses some of them.
fn expect_gray(tab: BrowserTab, side: Side, at: Point, points: Int) {
  ruler = Ruler(tab)
  for seed in 0..points {
    point = around(at, 0.29 * (F64(seed) / F64(points)).sqrt(), 2.39996 * F64(seed))
    if is_near_mark(side, point.x - at.x, point.y - at.y) { continue }
    expect ruler.color(point) == piece_gray
  }
}

fn expect_all_gray(tab: BrowserTab, shown: board.Board) {
  wait(1s)
  for tile, piece in shown.pieces {
    if piece is some(side) { expect_gray(tab, side, geometry.center(tile), 100) }
  }
}

test "a hinted piece is gray all over, apart from its mark, and so are the others" {
  set_time_limit(120s)
  tab = open_saved(:vasarely, none, deep_trap)
  tab.click("Hint")
  expect becomes_true(10s, () => news(tab)[1] == "Try d6 to c5.")
  expect_all_gray(tab, board_after(:vasarely, deep_trap))
  expect_gray(tab, :crosses, spot("d6"), 2000)
}

test "every piece is gray all over, whichever cues are showing" {
  set_time_limit(180s)
  moves = "d2-d3 d6-c5 d3-d4"
  tab = open_saved(:adelson, none, moves)
  var shown = board_after(:adelson, moves)
  match each("warning and lens", "cursor", "held piece", "held pillar", "ambush", "by eye") {
    "warning and lens" => {
      point_at(tab, spot("c5"))
      expect news(tab).has("In danger: c5.") and tab.is_visible("Strength on c5")
    }
    "cursor" => {
      for _ in 0..3 { tab.press_in(canvas(), "up") }
      expect tab.has_text(css("#cursor"), "d4: rings")
    }
    "held piece" => {
      // It has a strike on c5.
      steps(tab, "b6-b5")
      click(tab, spot("d4"))
      shown = board_after(:adelson, "{moves} b6-b5")
    }
    "held pillar" => {
      carry(tab, foot(28), foot(27))
      expect tab.count(css(".falls")) == 1
    }
    "ambush" => {
      // The piece is carried over the circle that's left where c5 fell.
      drag(tab, foot(28), foot(27))
      carry(tab, spot("d4"), spot("c5").shifted(0.2, 0.0))
      wait(1s)
      expect_gray(tab, :rings, spot("c5").shifted(0.2, 0.0), 500)
      shown = board_after(:adelson, "{moves} 27")
      shown.pieces[grid.at("d4")] = none
    }
    else => tab.click("Show strengths")
  }

  expect_all_gray(tab, shown)
}

test "every piece is gray all over once the game is won" {
  set_time_limit(120s)
  expect_all_gray(open_saved(:vasarely, none, won_game), board_after(:vasarely, won_game))
}

test "the pieces beside the board are that gray too" {
  tab = open_page()

  // In CSS, gray is 128 of each color.
  expect tab.count(css(".score .token circle[r='10'][fill='gray']")) == 2
}

test "one shrinking piece's ripple passes under another" {
  tab = open_page()
  carry(tab, spot("a1"), spot("g7").shifted(-0.65, 0.0))
  wait(300ms)
  tab.press_in("Puzzles", "enter")
  for _ in 0..4 {
    wait(frame_time)
    expect has_piece(tab, spot("g7"))
  }

  wait(1s)
  expect not has_piece(tab, spot("g7"))
}

// The posts whose tiles have the labels g to a, and then 1 to 7.
const labeled: List<Post> = [17, 18, 19, 20, 21, 22, 23, 25, 26, 27, 28, 29, 30, 31]

// What each of those posts' labels looks like, while the pillar is held away from them all.
fn learn_labels(tab: BrowserTab) -> List<(Post, Glyph)> {
  carry(tab, foot(28), foot(0))
  wait(200ms)
  labeled.map(post => (post, label_on(tab, shadow.tile_of(post))))
}

fn is_label_of(post: Post, glyph: Glyph, labels: [(Post, Glyph)]) -> Bool {
  closest = labels.min_by(known => difference(known.1, glyph)) else panic("there are no labels")
  closest.0 == post and 2 * difference(closest.1, glyph) < closest.1.size
}

fn pillar_has_label(tab: BrowserTab, post: Post, labels: [(Post, Glyph)]) -> Bool {
  wait(200ms)
  on_pillar(tab, post) is [only] and is_label_of(post, only, labels)
}

test "row 1's label can be read once the pillar is let go beside it, and row 4's before" {
  set_time_limit(120s)
  tab = open_saved(:vasarely, none, "d2-d3 d6-c5 d3-d4", on: sharp_desktop)
  labels = learn_labels(tab)
  point_at(tab, foot(25))
  tab.pointer_up()
  expect pillar_has_label(tab, 25, labels)
  tab.click("Undo")
  expect pillar_has_label(tab, 28, labels)
}

test "on a phone, the pillar hides no label, whether it stands on it or beside it" {
  set_time_limit(300s)
  tab = open_page(on: sharp_phone)
  labels = learn_labels(tab)
  for post in labeled + [16, 24, 0] {
    point_at(tab, foot(post))
    expect pillar_has_label(tab, post, labels) == labeled.has(post)
    for beside in labeled.filter(other => shadow.distance(post, other) == 1) {
      expect is_label_of(beside, label_on(tab, shadow.tile_of(beside)), labels)
    }
  }
}
