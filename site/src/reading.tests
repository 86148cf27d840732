// Helpers that read text off the canvas. They compare one character with another, so they don't
// depend on the font.
import test_tabs { BrowserTab }
import ./geometry { Point }
import ./grid { Tile }
import ./playing { canvas, pixel, tone }

// The points that have ink on them, in hundredths of a tile from the top left corner.
pub type Glyph = List<(Int, Int)>

// The characters round a point, as far as `reach` hundredths of a tile across and down, each way.
pub fn glyphs(tab: BrowserTab, middle: Point, reach: (Int, Int), is_lit: Bool) -> List<Glyph> {
  (x, y) = pixel(tab, middle)
  unit = pixel(tab, middle.shifted(0.01, 0.0)).0 - x
  var found = List<Glyph>(), ink = List<(Int, Int)>()
  for across in -reach.0..=reach.0 {
    size_before = ink.size
    for down in -reach.1..=reach.1 {
      level = tab.color_at(canvas(), x + unit * F64(across), y + unit * F64(down)).g
      if (if is_lit { level < 100 } else { level > 165 }) { ink.push((across, down)) }
    }

    if ink.size == size_before and not ink.is_empty() { found.push(cropped(replace(edit ink, []))) }
  }

  found
}

fn cropped(ink: Glyph) -> Glyph {
  top = ink.map(dot => dot.1).min() else panic("there's no ink")
  ink.map(dot => (dot.0 - ink[0].0, dot.1 - top))
}

// How many points have ink in only one of two glyphs, when they're best lined up.
pub fn difference(a: Glyph, b: Glyph) -> Int {
  var most_shared = 0
  for x in -1..=1 {
    for y in -1..=1 {
      most_shared = max(most_shared, a.count(dot => b.has((dot.0 + x, dot.1 + y))))
    }
  }

  a.size + b.size - 2 * most_shared
}

// The label on a tile of the rim that the pillar isn't on.
pub fn label_on(tab: BrowserTab, tile: Tile) -> Glyph {
  middle = geometry.center(tile)
  at = if grid.column(tile) == 0 { middle.shifted(0.32, 0.0) } else { middle.shifted(0.0, -0.27) }
  reach = if grid.column(tile) == 0 { (10, 12) } else { (11, 15) }
  [only] = glyphs(tab, at, reach, tone(tab, middle) > 5.0) else panic("a label is missing")
  only
}
