// How light each tile is, and how strong that makes a piece.
import ./floors { Floor, Tone }
import ./grid { Square, Tile }
import ./shadow { Post }

// Every piece has this tone, whoever owns it and wherever the shadow falls.
pub const piece_tone: Tone = 5
pub const shadow_depth = 5

pub data Light { floor: Floor, pillar: Post }

pub fn Light.tone(self, tile: Tile) -> Tone {
  // A piece would vanish on a tile of its own tone.
  claim result != piece_tone
  claim if shadow.covers(@pillar, tile) { 1 <= result <= 4 } else { result == @floor.paint(tile) }

  @floor.paint(tile) - (if shadow.covers(@pillar, tile) { shadow_depth } else { 0 })
}

// How much lighter a piece is than one tile. It's negative if the tile is the lighter.
pub fn Light.contrast(self, tile: Tile) -> Int { piece_tone - @tone(tile) }

pub fn Light.strength(self, square: Square) -> Int {
  claim result == 8 * piece_tone - grid.around(square).sum(tile => @tone(tile))

  grid.around(square).sum(tile => @contrast(tile))
}

// If no tile around a square gets lighter and one gets darker, a piece there grows stronger.
pub proof fn dark_company_strengthens(before: Light, after: Light, square: Square) {
  require every tile in grid.around(square) { after.tone(tile) <= before.tone(tile) }
  require any tile in grid.around(square) { after.tone(tile) < before.tone(tile) }
  claim after.strength(square) > before.strength(square)
}

// Wherever the pillar stands, a piece gains exactly five for each tile around it that's shaded.
pub proof fn each_shaded_tile_adds_five(light: Light, square: Square) {
  spec in_full_light = 40 - grid.around(square).sum(tile => light.floor.paint(tile))
  spec shaded = grid.around(square).count(tile => shadow.covers(light.pillar, tile))
  claim light.strength(square) == in_full_light + 5 * shaded
}
