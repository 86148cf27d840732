// The patterns that a game can be played on. Each is named after someone who worked with contrast.
import ./grid { Tile }

// A tone is how light something is, from 0 for black to 10 for white.
pub type Tone = Int where 0 <= it <= 10

// No tile is painted 5, which is the pieces' tone, or 8, which the shadow would turn into 5. A
// piece would vanish on such a tile.
pub type Paint = Tone where it is 3 | 4 | 6 | 7 | 9 | 10

pub table Floor | title: Str | description: Str {
  vasarely      | "Vasarely" | "A bright diamond, with dark corners to lurk in."
  adelson       | "Adelson"  | "A checkerboard, where only the shadow breaks a tie."
  mach          | "Mach"     | "Bands that run from dusk to noon."
  albers        | "Albers"   | "Squares within squares, with a dark well in the middle."
  klee          | "Klee"     | "A patchwork of hiding places."
}

// The rows from the top to the middle. The rest mirror them, so neither side has the better half.
type Pattern = [[Paint; 9]; 5]

const diamond: Pattern = [
  [3, 3, 4, 6, 7, 6, 4, 3, 3],
  [3, 4, 6, 7, 9, 7, 6, 4, 3],
  [4, 6, 7, 9, 10, 9, 7, 6, 4],
  [6, 7, 9, 10, 9, 10, 9, 7, 6],
  [7, 9, 10, 9, 10, 9, 10, 9, 7],
]

const checkers: Pattern = [
  [4, 7, 4, 7, 4, 7, 4, 7, 4],
  [7, 4, 7, 4, 7, 4, 7, 4, 7],
  [4, 7, 4, 7, 4, 7, 4, 7, 4],
  [7, 4, 7, 4, 7, 4, 7, 4, 7],
  [4, 7, 4, 7, 4, 7, 4, 7, 4],
]

const bands: Pattern = [
  [3, 3, 4, 6, 7, 9, 9, 10, 10],
  [3, 3, 4, 6, 7, 9, 9, 10, 10],
  [3, 3, 4, 6, 7, 9, 9, 10, 10],
  [3, 3, 4, 6, 7, 9, 9, 10, 10],
  [3, 3, 4, 6, 7, 9, 9, 10, 10],
]

const well: Pattern = [
  [10, 10, 10, 10, 10, 10, 10, 10, 10],
  [10, 9, 9, 9, 9, 9, 9, 9, 10],
  [10, 9, 7, 7, 7, 7, 7, 9, 10],
  [10, 9, 7, 4, 4, 4, 7, 9, 10],
  [10, 9, 7, 4, 3, 4, 7, 9, 10],
]

const patchwork: Pattern = [
  [9, 10, 9, 4, 3, 4, 7, 10, 9],
  [10, 9, 7, 3, 4, 3, 9, 9, 10],
  [7, 10, 9, 6, 3, 6, 10, 7, 6],
  [4, 3, 6, 9, 10, 9, 7, 4, 3],
  [3, 4, 4, 10, 9, 10, 6, 3, 4],
]

// The tone of a tile in full light.
pub fn Floor.paint(self, tile: Tile) -> Paint {
  (across, down) = (grid.column(tile), min(grid.row(tile), 8 - grid.row(tile)))
  match self {
    :vasarely => diamond[down][across]
    :adelson => checkers[down][across]
    :mach => bands[down][across]
    :albers => well[down][across]
    :klee => patchwork[down][across]
  }
}
