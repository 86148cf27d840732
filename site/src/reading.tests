// Helpers that read text and marks off the canvas. They compare one character with another, so they
// don't depend on the font.
import test_tabs { BrowserTab, TestColor }
import ./board { Side }
import ./colors { Rgb }
import ./geometry { Point }
import ./grid { Square, Tile }
import ./helpers { contrast, spot }
import ./pixels { Ruler, spaced }
import ./playing { tone }
import ./screens { Screen, sharp_desktop, sharp_phone }
import ./shadow { Post }

// The dots that have ink on them, counted across and down from the top left one.
pub type Glyph = List<(Int, Int)>

// The characters round a point, as far as `reach` across and down, each way.
pub fn glyphs(tab: BrowserTab, middle: Point, reach: (F64, F64), is_lit: Bool) -> List<Glyph> {
  ruler = Ruler(tab)
  var found = List<Glyph>(), ink = List<(Int, Int)>()
  for across, x in spaced(-reach.0, reach.0) {
    size_before = ink.size
    for down, y in spaced(-reach.1, reach.1) {
      dot = ruler.color(middle.shifted(x, y))
      if (if is_lit { max(dot.r, dot.g) < 100 } else { dot.g > 155 }) { ink.push((across, down)) }
    }

    if ink.size == size_before and not ink.is_empty() { found.push(cropped(replace(edit ink, []))) }
  }

  found
}

fn cropped(ink: Glyph) -> Glyph {
  top = ink.map(dot => dot.1).min() else panic("there's no ink")
  ink.map(dot => (dot.0 - ink[0].0, dot.1 - top))
}

// How many points have ink in only one of two glyphs, when they're best lined up.
pub fn difference(a: Glyph, b: Glyph) -> Int {
  dots = Set.of(b)
  var most_shared = 0
  for x in -1..=1 {
    for y in -1..=1 {
      most_shared = max(most_shared, a.count(dot => dots.has((dot.0 + x, dot.1 + y))))
    }
  }

  a.size + b.size - 2 * most_shared
}

// The label on a tile of the rim that the pillar isn't on.
pub fn label_on(tab: BrowserTab, tile: Tile) -> Glyph {
  middle = geometry.center(tile)
  at = if grid.column(tile) == 0 { middle.shifted(0.32, 0.0) } else { middle.shifted(0.0, -0.27) }
  reach = if grid.column(tile) == 0 { (0.1, 0.12) } else { (0.11, 0.15) }
  [only] = glyphs(tab, at, reach, tone(tab, middle) > 5.0) else panic("a label is missing")
  only
}

pub fn on_pillar(tab: BrowserTab, post: Post) -> List<Glyph> {
  glyphs(tab, geometry.foot(post).shifted(0.0, 0.02), (0.11, 0.14), true)
}

// The rim's labels give the digits 1 to 7, and a 9 is a 6 upside down.
pub fn learn_digits(tab: BrowserTab, pillar: Post) -> List<(Int, Glyph)> {
  var digits = List<(Int, Glyph)>()
  for rank in 1..=7 {
    post = 24 + rank
    glyph = if post == pillar {
      on_pillar(tab, post)[0]
    } else {
      label_on(tab, shadow.tile_of(post))
    }

    digits.push((rank, glyph))
    if rank == 6 {
      digits.push((9, cropped(glyph.reversed().map(((x, y)) => (-x, -y)))))
    }
  }

  digits
}

// For each row of a glyph, whether it crosses a hole. That's a blank that the ink shuts in.
fn rows_with_holes(glyph: Glyph) -> List<Bool> {
  height = 1 + (glyph.map(dot => dot.1).max() else panic("there's no ink"))
  var blanks = Set<(Int, Int)>()
  for x in -1..=glyph[glyph.size - 1].0 + 1 {
    for y in -1..=height { blanks.add((x, y)) }
  }

  for dot in glyph { blanks.swap_remove(dot) }
  var outside: List<(Int, Int)> = [(-1, -1)]
  while outside.pop() is some((x, y)) {
    if not blanks.has((x, y)) { continue }
    blanks.swap_remove((x, y))
    for across in x - 1..=x + 1 {
      outside.extend([(across, y - 1), (across, y), (across, y + 1)])
    }
  }

  List.filled_by(height, y => blanks.any(blank => blank.1 == y))
}

// An 8 has two holes, and a 0 has one that runs most of its height. The rest are matched.
fn digit(glyph: Glyph, digits: [(Int, Glyph)]) -> Text {
  rows = rows_with_holes(glyph)
  holes = List.filled_by(rows.size - 1, y => rows[y + 1] and not rows[y]).count(starts => starts)
  if holes == 2 { return "8" }
  if 2 * rows.count(has_hole => has_hole) > rows.size { return "0" }
  (number, known) = digits
      .filter(other => (other.0 is 4 | 6 | 9) == (holes > 0))
      .min_by(other => difference(other.1, glyph))
    else panic("there are no digits")
  if 2 * difference(known, glyph) < known.size { "{number}" } else { "?" }
}

// A piece's figure. If it has several characters, the first is taken for its sign.
pub fn figure(tab: BrowserTab, digits: [(Int, Glyph)], name: Str) -> Text {
  written = glyphs(tab, spot(name).shifted(0.17, 0.37), (0.3, 0.1), tone(tab, spot(name)) > 5.0)
  if written.size < 2 { return written.map(glyph => digit(glyph, digits)).join("") }
  sign = if written[0].all(dot => dot.1 < 5) { "−" } else { "+" }
  sign + written[1..].map(glyph => digit(glyph, digits)).join("")
}

// Text takes more of a tile on a phone.
pub fn figure_width(screen: Screen, written: Str) -> F64 {
  require screen == sharp_desktop or screen == sharp_phone

  F64(written.char_count()) * (if screen == sharp_phone { 0.19 } else { 0.14 })
}

// Whether a color lies in or just before a figure that's this wide.
pub fn has_in_figure(tab: BrowserTab, name: Str, width: F64, is_it: fn(TestColor) -> Bool) -> Bool {
  ruler = Ruler(tab)
  for x in spaced(0.12 - width / 2.0, 0.17 + width / 2.0, step: 0.02) {
    for y in spaced(0.33, 0.45, step: 0.02) {
      if is_it(ruler.color(spot(name).shifted(x, y))) { return true }
    }
  }

  false
}

// The side whose mark stands out from a square's bare tile. The shadow's edge may cross any one
// point, so the tile and the mark are each read at several.
pub fn fallen_on(tab: BrowserTab, square: Square) -> Side? {
  (ruler, middle) = (Ruler(tab), geometry.center(square))
  grounds = [(-0.2, 0.0), (0.2, 0.0), (0.0, -0.2)].map(to => color_near(ruler, middle, to))
  ground = grounds.sorted_by(found => found.green)[1]
  if ground == (Rgb { red: 128.0, green: 128.0, blue: 128.0 }) { return none }
  for (side, x, y) in [(Side.rings, 0.07, 0.0), (Side.crosses, 0.025, 0.025)] {
    var misses = 0
    for to in [(x, y), (-y, x), (-x, -y), (y, -x)] {
      if misses < 2 and contrast(color_near(ruler, middle, to), ground) < 2.0 { misses += 1 }
    }

    if misses < 2 { return side }
  }

  none
}

fn color_near(ruler: Ruler, middle: Point, to: (F64, F64)) -> Rgb {
  found = ruler.color(middle.shifted(to.0, to.1))
  Rgb { red: F64(found.r), green: F64(found.g), blue: F64(found.b) }
}
