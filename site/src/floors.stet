// The patterns that a game can be played on. Each is named after someone who worked with contrast.
import ./grid { Tile }

// A tone is how light something is, from 0 for black to 10 for white.
pub type Tone = Int where 0 <= it <= 10

// In the light every tile is lighter than a piece, and in the shadow every tile is darker.
pub type Paint = Tone where 6 <= it <= 9

pub table Floor | title: Str | description: Str {
  vasarely      | "Vasarely" | "Diamonds that ripple out from the middle."
  adelson       | "Adelson"  | "A checkerboard, where only the shadow breaks a tie."
  mach          | "Mach"     | "Bands that brighten, and then fall off a cliff."
  albers        | "Albers"   | "Squares within squares, with a dark well in the middle."
  klee          | "Klee"     | "A patchwork of hiding places."
}

// The rows from the top to the middle. The rest mirror them, so neither side has the better half.
type Pattern = [[Paint; 9]; 5]

const diamond: Pattern = [
  [9, 8, 7, 6, 7, 6, 7, 8, 9],
  [8, 7, 6, 7, 8, 7, 6, 7, 8],
  [7, 6, 7, 8, 9, 8, 7, 6, 7],
  [6, 7, 8, 9, 8, 9, 8, 7, 6],
  [7, 8, 9, 8, 7, 8, 9, 8, 7],
]

const checkers: Pattern = [
  [6, 8, 6, 8, 6, 8, 6, 8, 6],
  [8, 6, 8, 6, 8, 6, 8, 6, 8],
  [6, 8, 6, 8, 6, 8, 6, 8, 6],
  [8, 6, 8, 6, 8, 6, 8, 6, 8],
  [6, 8, 6, 8, 6, 8, 6, 8, 6],
]

const bands: Pattern = [
  [6, 7, 8, 9, 6, 7, 8, 9, 6],
  [6, 7, 8, 9, 6, 7, 8, 9, 6],
  [6, 7, 8, 9, 6, 7, 8, 9, 6],
  [6, 7, 8, 9, 6, 7, 8, 9, 6],
  [6, 7, 8, 9, 6, 7, 8, 9, 6],
]

const well: Pattern = [
  [6, 6, 6, 6, 6, 6, 6, 6, 6],
  [6, 9, 9, 9, 9, 9, 9, 9, 6],
  [6, 9, 8, 8, 8, 8, 8, 9, 6],
  [6, 9, 8, 7, 7, 7, 8, 9, 6],
  [6, 9, 8, 7, 6, 7, 8, 9, 6],
]

const patchwork: Pattern = [
  [9, 8, 9, 6, 7, 6, 8, 9, 9],
  [9, 9, 8, 6, 6, 7, 9, 8, 9],
  [8, 9, 9, 7, 6, 8, 8, 7, 6],
  [7, 6, 8, 9, 8, 9, 7, 6, 7],
  [6, 7, 7, 9, 9, 8, 6, 6, 6],
]

// The tone of a tile in full light.
pub fn Floor.paint(self, tile: Tile) -> Paint {
  (across, down) = (grid.column(tile), min(grid.row(tile), 8 - grid.row(tile)))
  match self {
    :vasarely => diamond[down][across]
    :adelson => checkers[down][across]
    :mach => bands[down][across]
    :albers => well[down][across]
    :klee => patchwork[down][across]
  }
}
