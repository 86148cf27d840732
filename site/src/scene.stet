// What's on the screen at this moment. Each frame, it eases toward the board that it should show,
// so a move, an undo and a new game are all animated in the same way.
import ./board { Board, Side }
import ./geometry { Point }
import ./grid { Square, Tile }
import ./light
import ./shadow

pub data Sprite { square: Square, side: Side, at: Point, size: F64 }

pub data Scene {
  paint: [F64; grid.tile_count] = [0.0; grid.tile_count],
  shade: [F64; grid.tile_count] = [0.0; grid.tile_count],
  pillar: F64 = 0.0,
  // How much of the background has been stripped away, from 0 to 1.
  bareness: F64 = 0.0,
  sprites: List<Sprite> = [],
  // A piece that leaves the board, for whatever reason, shrinks away. It doesn't fade, since that
  // would change its gray.
  shrinking: List<Sprite> = [],
}

pub fn Scene.new(board: Board) -> Scene {
  var scene = Scene {}
  scene.advance(board, 60.0)
  scene
}

pub fn Scene.tone(self, tile: Tile) -> F64 { @paint[tile] - F64(light.shadow_depth) * @shade[tile] }

pub fn Scene.advance(edit self, board: Board, seconds: F64) {
  quickly = 1.0 - (-14.0 * seconds).exp()
  for tile in 0..grid.tile_count {
    is_shaded = shadow.covers(board.light.pillar, tile)
    ease(edit @shade[tile], if is_shaded { 1.0 } else { 0.0 }, quickly)
    ease(edit @paint[tile], F64(board.light.floor.paint(tile)), quickly)
  }

  ease(edit @pillar, nearest_lap(F64(board.light.pillar), @pillar), quickly)

  @match_sprites(board)
  for edit sprite in @sprites {
    goal = geometry.center(sprite.square)
    ease(edit sprite.at.x, goal.x, quickly)
    ease(edit sprite.at.y, goal.y, quickly)
    ease(edit sprite.size, 1.0, quickly)
  }

  for edit sprite in @shrinking { sprite.size -= seconds / 0.8 }
  @shrinking.retain(sprite => sprite.size > 0.0)
}

// This is slower than a move, so that the eye can see that the pieces don't change.
pub fn Scene.strip(edit self, is_bare: Bool, seconds: F64) {
  @bareness = (@bareness + (if is_bare { seconds } else { -seconds }) / 0.45).clamp(0.0, 1.0)
}

// Puts a piece that's being dragged under the pointer, and on top of the others.
pub fn Scene.carry(edit self, square: Square, at: Point) {
  index = @sprites.find_where(sprite => sprite.square == square) else return
  carried = @sprites.remove(index)
  @sprites.push(Sprite { ..carried, at })
}

// A value lands exactly on its goal, so that a scene comes to rest and needn't be drawn again.
fn ease(edit value: F64, goal: F64, share: F64) {
  value += (goal - value) * share
  if (goal - value).abs() < 0.002 { value = goal }
}

// The pillar takes the shorter way round, even past the corner where the posts' numbers start.
fn nearest_lap(post: F64, from: F64) -> F64 {
  lap = F64(shadow.post_count)
  post + lap * ((from - post) / lap).round()
}

// A sprite whose piece has gone moves to a neighboring square that has gained one, or shrinks.
fn Scene.match_sprites(edit self, board: Board) {
  var spare = @sprites.filter(sprite => board.pieces[sprite.square] != sprite.side)
  @sprites.retain(sprite => board.pieces[sprite.square] == sprite.side)
  for square in board.occupied() {
    side = board.pieces[square] else continue
    if @sprites.any(sprite => sprite.square == square) { continue }
    match spare.find_where(sprite => sprite.side == side and grid.touches(sprite.square, square)) {
      some(index) => @sprites.push(Sprite { ..spare.remove(index), square })
      none => @sprites.push(Sprite { square, side, at: geometry.center(square), size: 0.0 })
    }
  }

  @shrinking.append(spare)
}
