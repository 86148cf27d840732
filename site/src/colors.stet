// The drawing's colors.
import ./board { Side }
import ./light

pub data Rgb { red: F64, green: F64, blue: F64 }

pub fn Rgb.css(self) -> Text { "rgb({@red.round()} {@green.round()} {@blue.round()})" }

fn gray_level(tone: F64) -> F64 { 3.0 + 25.0 * tone }

const piece_level = gray_level(F64(light.piece_tone))

// The one gray that every piece is painted.
pub const piece = Rgb { red: piece_level, green: piece_level, blue: piece_level }.css()

pub const pillar = "#5fd39a"
pub const pillar_edge = "#0b3a27"
pub const selection = "#1fae6c"
pub const hint = "#2f8cff"
pub const lens = "#e8a627"
pub const danger = "#f0453a"

// Lamplight is a little warm and the shadow a little cool, so that a shaded tile can be told from
// a dark one. `shade` goes from 0 in the light to 1 in the shadow.
pub fn tile(tone: F64, shade: F64) -> Rgb {
  level = gray_level(tone)
  Rgb { red: level + 4.0 - 8.0 * shade, green: level, blue: level - 7.0 + 19.0 * shade }
}

// A color that can be read on a tile of this tone.
pub fn ink(tone: F64) -> Literal {
  if tone < 5.0 { "#f7f5ef" } else { "#141519" }
}

pub fn faded_ink(tone: F64) -> Text { "{ink(tone)}cc" }

pub table mark(side: Side) -> Literal {
  :rings   => "#ffd257"
  :crosses => "#2b1065"
}

// A fallen piece's mark lies on the bare tile, where gold would be lost in the light and violet in
// the shadow. So it keeps a trace of its hue, and is just far enough from the tile's tone to show.
pub fn faded_mark(side: Side, tone: F64) -> Rgb {
  level = if tone < 5.0 { 125.0 + 19.0 * tone } else { 16.0 * tone - 28.0 }
  match side {
    :rings => Rgb { red: level + 16.0, green: level, blue: level - 48.0 }
    :crosses => Rgb { red: level + 4.0, green: level - 6.0, blue: level + 32.0 }
  }
}
