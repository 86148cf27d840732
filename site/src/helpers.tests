import ./board { Board }
import ./geometry { Point }
import ./grid { at }
import ./light { Light }
import ./rules { Move }
import ./shadow { Post }

// On the checkerboard, a piece's strength is -16, plus 5 for each shaded tile around it.
pub fn board_with(rings: Str, crosses: Str, pillar: Post = shadow.west) -> Board {
  var made = Board { light: Light { floor: :adelson, pillar } }
  for name in rings.split(' ') { made.pieces[at(name)] = :rings }
  for name in crosses.split(' ') { made.pieces[at(name)] = :crosses }
  made
}

pub fn step(from: Str, to: Str) -> Move { :step(at(from), at(to)) }
pub fn spot(name: Str) -> Point { geometry.center(at(name)) }
