// The pieces on their floor, and which of them can take which.
import ./grid { Square, Tile }
import ./light { Light }
import ./shadow { Post }

// A side is known by the mark on its pieces. Rings start at the bottom, and crosses at the top.
pub table Side | forward: Int | goal_row: Int {
  rings        | -1           | 1
  crosses      | 1            | 7
}

pub fn Side.other(self) -> Side {
  claim result != self

  if self == :rings { :crosses } else { :rings }
}

// Strengths aren't stored, so none can be out of date after the shadow has moved.
pub data Board { light: Light, pieces: [Side?; grid.tile_count] = [none; grid.tile_count] }

// The squares that have a piece on them, in reading order.
pub fn Board.occupied(self) -> List<Square> {
  claim every square: Square { result.has(square) == (@pieces[square] is not none) }
  claim every i in 1..result.size { result[i - 1] < result[i] }
  claim result.size <= grid.tile_count

  var found = List<Square>()
  for tile in 0..grid.tile_count {
    if @pieces[tile] is not none and grid.is_square(tile) { found.push(tile) }
  }

  found
}

pub fn Board.count(self, side: Side) -> Int {
  claim result == @pieces.filter(piece => piece == side).size

  @pieces.count(piece => piece == side)
}

pub fn Board.are_enemies(self, a: Tile, b: Tile) -> Bool {
  @pieces[a] is some(one) and @pieces[b] is some(other) and one != other
}

// This comparison decides every capture, whether it's made by a step or by an ambush.
pub fn Board.can_take(self, hunter: Square, prey: Square) -> Bool {
  claim if @light.strength(hunter) == @light.strength(prey) { not result }

  @are_enemies(hunter, prey)
    and grid.touches(hunter, prey)
    and @light.strength(hunter) > @light.strength(prey)
}

// The strongest enemy that could take the piece on this square, and the first in reading order if
// several are as strong.
pub fn Board.hunter_of(self, prey: Square) -> Square? {
  claim if result is some(hunter) { @can_take(hunter, prey) }
  claim every rival: Square {
    if @can_take(rival, prey) { result is some(hunter) and not @outranks(rival, hunter) }
  }

  var strongest: Square? = none
  for tile in grid.around(prey) {
    if not (@are_enemies(tile, prey) and grid.is_square(tile) and @can_take(tile, prey)) {
      continue
    }

    if strongest is some(rival) and @light.strength(rival) >= @light.strength(tile) { continue }
    strongest = tile
  }

  strongest
}

spec fn Board.outranks(self, a: Square, b: Square) -> Bool {
  @light.strength(a) > @light.strength(b) or (@light.strength(a) == @light.strength(b) and a < b)
}

pub data Fall { prey: Square, hunter: Square }

// The pieces that would fall in this light, in reading order, and whom each would fall to.
pub fn Board.falls(self) -> List<Fall> {
  claim every square: Square {
    result.any(fall => fall.prey == square) == (@after_ambush().pieces[square] != @pieces[square])
  }

  claim every i in 1..result.size { result[i - 1].prey < result[i].prey }
  claim every fall in result { @hunter_of(fall.prey) == fall.hunter }

  @occupied().filter_map(prey => @hunter_of(prey).map(hunter => Fall { prey, hunter }))
}

// The same pieces, with the shadow cast from another post.
pub fn Board.relit(self, pillar: Post) -> Board {
  claim result.pieces == @pieces and result.light == Light { floor: @light.floor, pillar }

  Board { ..self, light: Light { ..@light, pillar } }
}

// Every piece that's beside a stronger enemy falls, on both sides. They all fall at once, so a
// piece that falls still takes its own weaker neighbors with it.
pub fn Board.after_ambush(self) -> Board {
  claim result.light == @light
  claim every side: Side { result.count(side) <= @count(side) }
  claim every tile: Tile { grid.is_square(tile) or result.pieces[tile] == @pieces[tile] }
  claim every prey: Square {
    result.pieces[prey] == (if @hunter_of(prey) is none { @pieces[prey] } else { none })
  }

  var pieces = @pieces
  squares = @occupied()
  for i, prey in squares {
    invariant every square: Square {
      has_fallen = squares[..i].has(square) and @hunter_of(square) is not none
      pieces[square] == (if has_fallen { none } else { @pieces[square] })
    }

    if @hunter_of(prey) is not none { pieces[prey] = none }
  }

  Board { light: @light, pieces }
}
