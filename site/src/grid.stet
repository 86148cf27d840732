// The floor is nine tiles by nine. Pieces keep to the seven by seven squares in the middle, so
// every piece has eight tiles around it. The outer tiles are the rim, where the pillar stands.

pub const width = 9
pub const tile_count = 81

// Tiles are numbered in reading order, from the top left corner.
pub type Tile = Int where 0 <= it < tile_count
pub type Square = Tile where is_square(it)
pub type Line = Int where 0 <= it < width

pub fn column(tile: Tile) -> Line { tile % width }
pub fn row(tile: Tile) -> Line { tile / width }
pub fn tile_at(across: Line, down: Line) -> Tile { down * width + across }

pub fn is_square(tile: Tile) -> Bool { 1 <= column(tile) <= 7 and 1 <= row(tile) <= 7 }

// Whether two tiles share an edge or a corner.
pub fn touches(a: Tile, b: Tile) -> Bool {
  a != b and (column(a) - column(b)).abs() <= 1 and (row(a) - row(b)).abs() <= 1
}

// The eight tiles around a square, in reading order.
pub fn around(square: Square) -> [Tile; 8] {
  claim every tile: Tile { result.has(tile) == touches(square, tile) }
  claim every i in 1..8 { result[i - 1] < result[i] }

  (above, below) = (square - width, square + width)
  [above - 1, above, above + 1, square - 1, square + 1, below - 1, below, below + 1]
}

// Squares are named as in chess, from a1 at the bottom left to g7 at the top right.
pub fn name(square: Square) -> Text { "{letter(square)}{rank(square)}" }
pub fn letter(square: Square) -> Char { Char("abcdefg"[column(square) - 1]) }
pub fn rank(square: Square) -> Int { 8 - row(square) }

// The square with a name such as "c2".
pub fn at(text: Str) -> Square { tile_at(Int(text[0] - 'a') + 1, 8 - Int(text[1] - '0')) }
