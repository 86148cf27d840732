// Draws the cues. They lie under the pieces, whose gray is never covered or tinted.
import browser
import ./board { Side }
import ./colors
import ./cues { Arrow, Cues }
import ./geometry { center }
import ./grid { Square, Tile }
import ./scene { Scene }
import ./shapes { Pen, circle, corners, digit_height, disc, frame, label, line, mark }
import ./words

// Each of the four layers lies over those before it.
pub fn draw(pen: Pen, scene: Scene, cues: Cues, text_height: F64, piece_radius: F64) {
  claim before draw_strength(square: place, strength: figure) {
    cues.strengths.has((place, figure))
      or (cues.fallen_detail.has_strengths
        and cues.fallen.any(piece => piece.square == place and piece.strength == figure))
  }

  // No figure is left out, whatever it is and whatever else is showing.
  claim every figure in cues.strengths {
    draw_strength(square: figure.0, strength: figure.1) called
  }

  // Each fallen piece is drawn on its own square, with its own side and figure, and no other is.
  claim before draw_fallen(square: place, side: owner) {
    cues.fallen_detail.has_marks
      and cues.fallen.any(piece => piece.square == place and piece.side == owner)
  }

  claim if cues.fallen_detail.has_marks {
    every piece in cues.fallen { draw_fallen(square: piece.square, side: piece.side) called }
  }

  claim if cues.fallen_detail.has_strengths {
    every piece in cues.fallen {
      draw_strength(square: piece.square, strength: piece.strength) called
    }
  }

  draw_last_turn(pen, scene, cues, piece_radius)

  // A green dot covers a fallen piece's mark, since that square is free.
  for tile in cues.targets { draw_target(pen, tile) }

  // What's happening now matters more than what the last turn left.
  draw_highlights(pen, cues)

  // A figure's plate hides any circle or line behind it, so no cue may come after these.
  draw_figures(pen, scene, cues, text_height)
}

// The corners of the tiles that it went between, and the pieces that it took by ambush.
fn draw_last_turn(pen: Pen, scene: Scene, cues: Cues, piece_radius: F64) {
  if cues.last_move is some(move) {
    for tile in [move.from, move.to] {
      has_figure = cues.strengths.any(figure => figure.0 == tile)
      corners(pen, center(tile), "{colors.ink(scene.tone(tile))}88", has_figure)
    }
  }

  // A circle is no larger than its piece was, which leaves room for the figure.
  radius = piece_radius - 0.02
  for piece in cues.fallen {
    circle(pen, center(piece.square), radius, "{colors.danger}99", 0.02)
  }

  if cues.fallen_detail.has_marks {
    for piece in cues.fallen { draw_fallen(pen, scene, piece.square, piece.side) }
  }

  if cues.fallen_detail.has_strengths {
    for piece in cues.fallen {
      draw_join(pen, Arrow { from: piece.hunter, to: piece.square }, radius, 0.05)
    }
  }
}

fn draw_target(pen: Pen, tile: Tile) {
  disc(pen, center(tile), 0.12, colors.pillar_edge)
  disc(pen, center(tile), 0.095, colors.pillar)
}

// These cross only at their edges, where the later one shows. No rule depends on their order.
fn draw_highlights(pen: Pen, cues: Cues) {
  if cues.hint is some(move) {
    for tile in [move.from, move.to] { circle(pen, center(tile), 0.42, colors.hint, 0.06) }
  }

  if cues.inspected is some(square) { frame(pen, center(square), 3.0, colors.lens, 0.035) }
  for square in cues.endangered { draw_warning(pen, square) }
  if cues.cursor is some(tile) { frame(pen, center(tile), 0.94, colors.hint, 0.06) }
  for strike in cues.strikes { draw_strike(pen, strike) }
  if cues.held is some(square) { circle(pen, center(square), 0.37, colors.selection, 0.05) }
}

fn draw_figures(pen: Pen, scene: Scene, cues: Cues, height: F64) {
  for (square, strength) in cues.strengths {
    draw_strength(pen, scene, square, strength, height, colors.ink(scene.tone(square)))
  }

  if cues.fallen_detail.has_strengths {
    for piece in cues.fallen {
      ink = colors.faded_ink(scene.tone(piece.square))
      draw_strength(pen, scene, piece.square, piece.strength, height, ink)
    }
  }
}

// It has no body, since a faded gray would be a second gray.
fn draw_fallen(pen: Pen, scene: Scene, square: Square, side: Side) {
  claim mark.calls.size == 1 and disc never called

  mark(pen, side, center(square), 1.0, colors.faded_mark(side, scene.tone(square)).css())
}

fn draw_strike(pen: Pen, strike: Arrow) {
  draw_join(pen, strike, 0.39, 0.07)
  circle(pen, center(strike.to), 0.37, colors.danger, 0.06)
}

// The line stops `gap` short of each square's center.
fn draw_join(pen: Pen, pair: Arrow, gap: F64, thickness: F64) {
  (hunter, prey) = (center(pair.from), center(pair.to))
  share = gap / hunter.distance(prey)
  line(pen, hunter.toward(prey, share), prey.toward(hunter, share), colors.danger, thickness)
}

// The figure is on a plate of its tile's own color, which hides any circle or line that passes
// behind it. An outline wouldn't do, since a minus sign is thinner than those are.
fn draw_strength(pen: Pen, scene: Scene, square: Square, strength: Int, height: F64, ink: Str) {
  claim label.calls.size == 1
  claim before label(text: written) { written == words.signed(strength) }

  // At any height, it stands just clear of its tile's lower edge.
  at = center(square).shifted(0.17, 0.46 - digit_height * height / 2.0)
  plate = colors.tile(scene.tone(square), scene.shade[square]).css()
  label(pen, words.signed(strength), at, height, ink, plate: plate)
}

fn draw_warning(pen: Pen, square: Square) {
  at = center(square).shifted(0.33, -0.33)
  disc(pen, at, 0.12, colors.danger)
  label(pen, "!", at, 0.19, "white")
}
