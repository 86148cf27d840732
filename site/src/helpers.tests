import ./board { Board }
import ./floors { Floor }
import ./geometry { Point }
import ./grid { at }
import ./light { Light }
import ./rules { Move }
import ./shadow { Post }

// On the checkerboard, a piece's strength is -16, plus 5 for each shaded tile around it.
pub fn board_with(rings: Str, crosses: Str, pillar: Post = shadow.west) -> Board {
  var made = Board { light: Light { floor: :adelson, pillar } }
  for name in rings.split(' ') { made.pieces[at(name)] = :rings }
  for name in crosses.split(' ') { made.pieces[at(name)] = :crosses }
  made
}

pub fn step(from: Str, to: Str) -> Move { :step(at(from), at(to)) }
pub fn spot(name: Str) -> Point { geometry.center(at(name)) }

// Reads a game such as "d2-d3 30", in which a number is a post for the pillar.
pub fn moves_in(text: Str) -> List<Move> {
  text.words().list().map(word => match word.to_int() {
    some(post) => Move.pillar(post)
    none => step(word[..2], word[3..])
  })
}

pub fn board_after(floor: Floor, moves: Str) -> Board {
  var position = rules.opening(floor)
  for move in moves_in(moves) { position = position.after(move) }
  position.board
}

// With these moves on Vasarely, the rings win by reaching the far row.
pub const won_game = "d2-d3 d6-c5 d3-d4 d7-c6 d4-d5 b6-a5 d5-d6 a5-a4 d6-d7"

// After these moves on Vasarely, every reply but one lets the rings win in two.
pub const deep_trap = "b2-c3 d6-c5 d1-c2 d7-d6 c3-c4 b6-b5 29 30 c4-b5"

// On Vasarely, the crosses end this with an ambush in which d7, e7 and e6 fall.
pub const game_a = "d2-e3 d6-e5 e3-f4 c7-c6 f4-e5 c6-c5 e5-e6 27"
