// Draws the cues. They stay clear of the pieces, whose gray is never covered or tinted.
import browser
import ./colors
import ./cues { Arrow, Cues }
import ./geometry { center }
import ./scene { Scene }
import ./shapes { Pen, circle, corners, disc, line }

pub fn draw(pen: Pen, scene: Scene, cues: Cues) {
  if cues.last_move is some(move) {
    for tile in [move.from, move.to] {
      corners(pen, center(tile), "{colors.ink(scene.tone(tile))}88")
    }
  }

  for tile in cues.targets {
    disc(pen, center(tile), 0.12, colors.pillar_edge)
    disc(pen, center(tile), 0.095, colors.pillar)
  }

  if cues.hint is some(move) {
    for tile in [move.from, move.to] { circle(pen, center(tile), 0.42, colors.hint, 0.06) }
  }

  for strike in cues.strikes { draw_strike(pen, strike) }
  if cues.held is some(square) { circle(pen, center(square), 0.37, colors.selection, 0.05) }
}

fn draw_strike(pen: Pen, strike: Arrow) {
  (hunter, prey) = (center(strike.from), center(strike.to))
  gap = 0.39 / hunter.distance(prey)
  line(pen, hunter.toward(prey, gap), prey.toward(hunter, gap), colors.danger, 0.07)
  circle(pen, prey, 0.37, colors.danger, 0.06)
}
