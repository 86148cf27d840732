import ./board { Board }
import ./colors { Rgb }
import ./floors { Floor }
import ./geometry { Point }
import ./grid { at }
import ./light { Light }
import ./rules { Move }
import ./shadow { Post }

// On the checkerboard, a piece's strength is -16, plus 5 for each shaded tile around it.
pub fn board_with(rings: Str, crosses: Str, pillar: Post = shadow.west) -> Board {
  var made = Board { light: Light { floor: :adelson, pillar } }
  for name in rings.split(' ') { made.pieces[at(name)] = :rings }
  for name in crosses.split(' ') { made.pieces[at(name)] = :crosses }
  made
}

pub fn step(from: Str, to: Str) -> Move { :step(at(from), at(to)) }
pub fn spot(name: Str) -> Point { geometry.center(at(name)) }

// Reads a game such as "d2-d3 30", in which a number is a post for the pillar.
pub fn moves_in(text: Str) -> List<Move> {
  text.words().list().map(word => match word.to_int() {
    some(post) => Move.pillar(post)
    none => step(word[..2], word[3..])
  })
}

pub fn without_last(moves: Str, count: Int = 1) -> Text {
  written = moves.words().list()
  written[..written.size - count].join(" ")
}

pub fn board_after(floor: Floor, moves: Str) -> Board {
  var position = rules.opening(floor)
  for move in moves_in(moves) { position = position.after(move) }
  position.board
}

// The ratio that WCAG uses, from 1 to 21. It asks for 3 between a symbol and its ground.
pub fn contrast(a: Rgb, b: Rgb) -> F64 {
  (max(luminance(a), luminance(b)) + 0.05) / (min(luminance(a), luminance(b)) + 0.05)
}

fn luminance(color: Rgb) -> F64 {
  0.2126 * linear(color.red) + 0.7152 * linear(color.green) + 0.0722 * linear(color.blue)
}

fn linear(level: F64) -> F64 { ((level / 255.0 + 0.055) / 1.055).pow(2.4) }

// With these moves on Vasarely, the rings win by reaching the far row.
pub const won_game = "d2-d3 d6-c5 d3-d4 d7-c6 d4-d5 b6-a5 d5-d6 a5-a4 d6-d7"

// After these moves on Vasarely, every reply but one lets the rings win in two.
pub const deep_trap = "b2-c3 d6-c5 d1-c2 d7-d6 c3-c4 b6-b5 29 30 c4-b5"

// On Vasarely, the crosses end this with an ambush in which d7, e7 and e6 fall.
pub const small_ambush = "d2-e3 d6-e5 e3-f4 c7-c6 f4-e5 c6-c5 e5-e6 27"

// A search of games on Vasarely found these. One lasts 117 turns, and the other ends with an ambush
// that takes 19 pieces.
pub const long_game = """
  31 27 b1-c2 e7-e6 31 3 f1-e2 f6-f5 6 2 b2-a3 g7-g6 1 3 a1-a2 b7-a6 1 3 c2-b3 b6-a5 6 5 d1-c2
  e6-d5 9 12 a3-a4 f5-g4 13 12 d2-e3 d7-c6 13 12 c2-c3 g6-g5 13 12 c1-c2 d6-c5 13 12 a2-a3 a7-b6
  13 12 e3-d4 f7-e6 c3-b4 g4-g3 e1-d2 g3-g2 a4-b5 g5-g4 f2-f3 c5-c4 d2-d3 b6-c5 b5-b6 g4-g3 b3-a4
  c4-c3 e2-e3 c3-b2 g1-f2 c5-c4 f3-e4 a6-b5 e4-f5 c7-d6 f2-f3 c4-b3 f3-g4 b3-a2 c2-b3 d5-c4 f5-f6
  d6-d5 e3-e4 c4-c3 b4-c5 g3-f2 g4-f5 b5-c4 d4-e5 c3-c2 d3-d4 c4-c3 c5-d6 c3-d2 a4-b5 a5-a4 b3-b4
  d5-c4 b4-a5 c4-c3 e4-d5 a4-b3 d4-c5 e6-f6 f5-g6 f6-f5 d5-e6 f5-g4 a3-b4 c6-d5 b5-a6 g4-f3 b4-b5
  d5-d4 b5-c6 f3-e2 e5-f6 d4-d3 11 8 d6-c7
  """

pub const great_ambush = """
  26 27 f2-e3 f7-e6 30 31 g1-f2 f6-g5 27 29 b2-a3 g5-g4 28 0 a1-a2 b6-b5 3 5 a3-b4 a7-b6 a2-b3
  b7-c6 f1-g2 c6-d5 b4-a5 b5-b4 c1-b2 d5-e4 g2-f3 e6-f5 d1-c2 g7-g6 e3-f4 e4-e3 c2-c3 f5-e4 b1-c2
  d6-e5 c2-d3 e3-e2 b3-c4 e5-d4 f2-g3 b4-b3 f4-g5 c7-d6 g5-f6 b6-b5 c3-b4 d7-e6 b2-a3 e6-f5 a5-b6
  d6-c5 e1-f2 b3-b2 g3-f4 e4-e3 f3-e4 e7-e6 d2-c3 g4-f3 f4-e5 f5-g4 c4-d5 g4-g3 2
  """

// Watchful wins this on Vasarely.
pub const lost_to_watchful = "d1-c2 24 f2-g3 b6-b5 28 b5-c4 b2-b3 c4-d3 g3-g4 24 26 d3-e2 g4-f5 22"

// The rings win this on Vasarely, a move later than they could have.
pub const slow_win = "d2-d3 d6-c5 d3-d4 d7-c6 d4-d5 b6-a5 d5-d6 a5-a4 f2-f3 f6-f5 d6-d7"
