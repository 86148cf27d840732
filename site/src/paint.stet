// Draws the floor, the pillar and the pieces.
import browser
import math
import ./board { Side }
import ./colors
import ./cues { Cues }
import ./geometry { Point, canvas_span, margin, middle }
import ./grid { Tile }
import ./paint_cues
import ./scene { Scene, Sprite }
import ./shapes { Pen, circle, digit_height, disc, label, line, mark }

// The pillar's center, for a pen that `turn_with_pillar` has put there.
const origin = Point { x: 0.0, y: 0.0 }

// Both are in tiles.
data Sizes { text_height: F64, piece_radius: F64 }

// Text takes more of a tile on a small screen, so that it can still be read. A piece gives up the
// room that its figure gains.
fn sizes_for(pixels: F64) -> Sizes {
  text_height = (9.5 * window.device_pixel_ratio * canvas_span / pixels).clamp(0.18, 0.26)
  Sizes { text_height, piece_radius: 0.31 - digit_height * (text_height - 0.18) }
}

pub fn draw(pen: Pen, pixels: F64, scene: Scene, cues: Cues) {
  // The pieces come last, so that nothing is ever laid over their gray.
  claim before draw_under_pieces(_, _, _, _, _) { not draw_piece called }

  // Every frame has all of its figures.
  claim every figure in cues.strengths {
    paint_cues.draw_strength(square: figure.0, strength: figure.1) called
  }

  // And it has all of its fallen pieces.
  claim if cues.fallen_detail.has_marks {
    every piece in cues.fallen {
      paint_cues.draw_fallen(square: piece.square, side: piece.side) called
    }
  }

  claim if cues.fallen_detail.has_strengths {
    every piece in cues.fallen {
      paint_cues.draw_strength(square: piece.square, strength: piece.strength) called
    }
  }

  sizes = sizes_for(pixels)
  draw_under_pieces(pen, pixels, sizes, scene, cues)

  // A piece holds its size for a moment before it shrinks, while the shadow that took it arrives.
  for sprite in scene.shrinking {
    draw_piece(pen, sprite.side, sprite.at, sizes.piece_radius, min(1.0, 2.0 * sprite.size))
  }

  for sprite in scene.sprites {
    draw_piece(pen, sprite.side, sprite.at, sizes.piece_radius, sprite.size)
  }
}

// From the bottom up, these are the floor, the shadow's edges, the cues with their figures, the
// pillar, the labels and the ripples.
fn draw_under_pieces(pen: Pen, pixels: F64, sizes: Sizes, scene: Scene, cues: Cues) {
  // A figure's plate can only hide what was drawn before it.
  claim before draw_shadow_edges(_, _) { not paint_cues.draw_strength called }

  draw_floor(pen, pixels, scene)
  pillar = geometry.along_rim(scene.pillar)
  draw_shadow_edges(pen, pillar)
  paint_cues.draw(pen, scene, cues, sizes.text_height, sizes.piece_radius)

  // The pillar stands over the cues, and carries its tile's label on its top.
  draw_pillar(pen, pillar)
  draw_labels(pen, scene, sizes.text_height)

  // All of that is the background that B strips away. A ripple stays, with its piece.
  if scene.bareness > 0.0 { strip(pen, scene.bareness) }
  for sprite in scene.shrinking { draw_ripple(pen, sprite, sizes.piece_radius) }
}

// Starts the canvas afresh, and leaves the pen measuring in tiles from the floor's top left corner.
fn draw_floor(pen: Pen, pixels: F64, scene: Scene) {
  pen.reset()
  scale = pixels / canvas_span
  draw_tiles(pen, scale, scene)
  pen.scale(scale, scale)
  pen.translate(margin, margin)
  draw_rim(pen)
}

// The tiles' edges are put on whole pixels, or seams would show between them.
fn draw_tiles(pen: Pen, scale: F64, scene: Scene) {
  edges = List.filled_by(grid.width + 1, i => ((F64(i) + margin) * scale).round())
  for tile in 0..grid.tile_count {
    (x, y) = (grid.column(tile), grid.row(tile))
    pen.fill_style = colors.tile(scene.tone(tile), scene.shade[tile]).css()
    pen.fill_rect(edges[x], edges[y], edges[x + 1] - edges[x], edges[y + 1] - edges[y])
  }
}

// The frame round the squares lies wholly on the rim, which keeps it clear of their figures.
fn draw_rim(pen: Pen) {
  pen.stroke_style = "#111216"
  pen.line_width = 0.04
  pen.stroke_rect(0.98, 0.98, 7.04, 7.04)
  pen.stroke_style = "#3a3c45"
  pen.line_width = 0.02
  pen.stroke_rect(0, 0, 9, 9)
}

fn draw_labels(pen: Pen, scene: Scene, height: F64) {
  for i in 1..=7 {
    (square, below, beside) = (grid.tile_at(i, i), grid.tile_at(i, 8), grid.tile_at(0, i))
    draw_label(pen, scene, "{grid.letter(square)}", below, (0.0, -0.3), height)
    draw_label(pen, scene, "{grid.rank(square)}", beside, (0.32, 0.0), height)
  }
}

// As the pillar comes onto a label's tile, the label slides onto the pillar's top.
fn draw_label(pen: Pen, scene: Scene, text: Str, tile: Tile, offset: (F64, F64), height: F64) {
  center = geometry.center(tile)
  share = min(1.0, center.distance(geometry.along_rim(scene.pillar)))
  at = center.shifted(offset.0 * share, offset.1 * share)
  label(pen, text, at, height, colors.ink(scene.tone(tile)))
}

// Puts the pen's origin on the pillar, with x running along the shadow and y across it.
fn turn_with_pillar(pen: Pen, at: Point) {
  pen.translate(at.x, at.y)
  pen.rotate(at.angle_to(middle))
}

fn draw_shadow_edges(pen: Pen, at: Point) {
  pen.save()
  pen.begin_path()
  pen.rect(0, 0, 9, 9)
  pen.clip()
  turn_with_pillar(pen, at)
  for edge in [-1.0, 1.0] {
    line(pen, origin.shifted(0.0, 0.5 * edge), origin.shifted(12.0, 3.5 * edge), "#ffe2a866", 0.015)
  }

  pen.restore()
}

// It's a green cylinder, after the one in Adelson's checker shadow illusion.
fn draw_pillar(pen: Pen, at: Point) {
  draw_lamp(pen, at.pushed_out(4.78))
  pen.save()
  turn_with_pillar(pen, at)
  body = pen.create_linear_gradient(-0.4, 0, 0.4, 0)
  body.add_color_stop(0, "#c4ffd9")
  body.add_color_stop(0.45, "#2f9c68")
  body.add_color_stop(1, colors.pillar_edge)
  pen.fill_style = body
  pen.begin_path()
  pen.arc(0, 0, 0.44, 0, math.tau)
  pen.fill()
  disc(pen, origin, 0.33, colors.pillar)
  for edge in [-1.0, 1.0] {
    tip = origin.shifted(0.0, 0.28 * edge)
    for wing in [-0.08, 0.08] {
      line(pen, tip, tip.shifted(wing, -0.07 * edge), colors.pillar_edge, 0.04)
    }
  }

  pen.restore()
}

fn draw_lamp(pen: Pen, at: Point) {
  glow = pen.create_radial_gradient(at.x, at.y, 0.05, at.x, at.y, 0.32)
  glow.add_color_stop(0, "#ffd98acc")
  glow.add_color_stop(1, "#ffd98a00")
  pen.fill_style = glow
  pen.fill_rect(at.x - 0.4, at.y - 0.4, 0.8, 0.8)
  disc(pen, at, 0.1, "#fff6dc")
}

// Wipes away what has been drawn so far, from left to right.
fn strip(pen: Pen, bareness: F64) {
  pen.clear_rect(-margin, -margin, canvas_span * bareness, canvas_span)
  if bareness == 1.0 {
    label(
      pen,
      "Every piece is this gray, and always was.",
      middle.shifted(0.0, 4.0),
      0.3,
      colors.piece,
    )
  }
}

// A piece's color depends on nothing: not its side, its square or the shadow.
fn draw_piece(pen: Pen, side: Side, at: Point, radius: F64, size: F64) {
  claim disc.calls.size == 1
  claim before disc(_, _, _, fill) { fill == "rgb(128 128 128)" }

  disc(pen, at, radius * size, colors.piece)
  mark(pen, side, at, size, colors.mark(side))
}

fn draw_ripple(pen: Pen, sprite: Sprite, piece_radius: F64) {
  ripple = piece_radius + 0.6 * (1.0 - sprite.size)
  circle(pen, sprite.at, ripple, "rgb(255 92 80 / {sprite.size})", 0.08 * sprite.size)
}
