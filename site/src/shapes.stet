// Simple shapes on a canvas whose unit is one tile.
import browser
import math { tau }
import ./board { Side }
import ./geometry { Point }

pub type Pen = CanvasRenderingContext2D

// How much of its text's height a digit takes up.
pub const digit_height = 0.73

pub fn disc(pen: Pen, at: Point, radius: F64, color: Str) {
  pen.fill_style = color
  pen.begin_path()
  pen.arc(at.x, at.y, radius, 0, tau)
  pen.fill()
}

pub fn circle(pen: Pen, at: Point, radius: F64, color: Str, thickness: F64) {
  pen.stroke_style = color
  pen.line_width = thickness
  pen.begin_path()
  pen.arc(at.x, at.y, radius, 0, tau)
  pen.stroke()
}

pub fn frame(pen: Pen, at: Point, side: F64, color: Str, thickness: F64) {
  pen.stroke_style = color
  pen.line_width = thickness
  pen.stroke_rect(at.x - side / 2.0, at.y - side / 2.0, side, side)
}

pub fn line(pen: Pen, from: Point, to: Point, color: Str, thickness: F64) {
  pen.stroke_style = color
  pen.line_width = thickness
  pen.line_cap = :round
  pen.begin_path()
  pen.move_to(from.x, from.y)
  pen.line_to(to.x, to.y)
  pen.stroke()
}

// A side's ring or cross. At a size of 1, it's as large as a piece's.
pub fn mark(pen: Pen, side: Side, at: Point, size: F64, color: Str) {
  (arm, thickness) = (0.06 * size, 0.042 * size)
  match side {
    :rings => circle(pen, at, 0.07 * size, color, thickness)
    :crosses => {
      line(pen, at.shifted(-arm, -arm), at.shifted(arm, arm), color, thickness)
      line(pen, at.shifted(-arm, arm), at.shifted(arm, -arm), color, thickness)
    }
  }
}

// Digits are centered on `at`. That's measured from the baseline, since browsers and fonts differ
// on where a line's middle is. `plate` is the color of a box behind the text.
pub fn label(pen: Pen, text: Str, at: Point, height: F64, color: Str, plate: Str? = none) {
  // Browsers round very small fonts, so the text is set large and scaled down.
  pen.save()
  pen.translate(at.x, at.y + digit_height * height / 2.0)
  pen.scale(height / 20.0, height / 20.0)
  pen.font = "600 20px system-ui, sans-serif"
  pen.text_align = :center
  pen.text_baseline = :alphabetic
  if plate is some(ground) {
    (wide, tall) = (pen.measure_text(text).width, 20.0 * digit_height)
    pen.fill_style = ground

    // There's more room before the sign, which would look like the end of a line that met it.
    pen.fill_rect(-wide / 2.0 - 8.0, -tall - 2.0, wide + 11.0, tall + 4.0)
  }

  pen.fill_style = color
  pen.fill_text(text, 0, 0)
  pen.restore()
}

// Brackets in the corners of the tile that's centered here, apart from one that has a figure in it.
pub fn corners(pen: Pen, at: Point, color: Str, has_figure: Bool) {
  for x in [-1.0, 1.0] {
    for y in [-1.0, 1.0] {
      if has_figure and x > 0.0 and y > 0.0 { continue }
      corner = at.shifted(0.46 * x, 0.46 * y)
      line(pen, corner, corner.shifted(-0.13 * x, 0.0), color, 0.02)
      line(pen, corner, corner.shifted(0.0, -0.13 * y), color, 0.02)
    }
  }
}
