// Endings in which the rings can force a win. Each teaches one idea, and has one solution.
import json { Json }
import ./board { Board }
import ./floors { Floor }
import ./grid
import ./light { Light }
import ./rules { Player, Position, Score }
import ./shadow { Post }

pub table Puzzle | title: Str          | moves: Int {
  dark_company   | "Dark company"      | 1
  ambush         | "The ambush"        | 1
  friendly_fire  | "Friendly fire"     | 1
  triple         | "Three at a stroke" | 1
  lying_in_wait  | "Lying in wait"     | 2
  well           | "Down the well"     | 2
}

pub Puzzle is Json

pub table brief(puzzle: Puzzle) -> Str {
  :dark_company  => "One cross is weaker than a ring beside it. Step onto it."
  :ambush        => "No step wins here. Drag the pillar until a ring outshines a cross."
  :friendly_fire => "An ambush cuts both ways. Take a cross without losing a ring."
  :triple        => "You're three captures short, and one shadow can make them all."
  :lying_in_wait => "Take nothing yet. Find the step that leaves the page no defense."
  :well          => "You need two captures. Set the trap, and then spring it."
}

pub fn Puzzle.start(self) -> Position {
  match self {
    :dark_company => with_pillar_resting(ending(:adelson, 28, "c4 e2", "b5 d4 e3", (3, 0)))
    :ambush => ending(:vasarely, 17, "c3 d3", "e5 d4", (3, 1))
    :friendly_fire => ending(:mach, 24, "c4 e4 g3", "d6 f6 d4", (3, 3))
    :triple => ending(:klee, 4, "d4 g4 g3 g2", "d6 c5 c4 f4", (1, 1))
    :lying_in_wait => ending(:vasarely, 1, "g4 a2 e2", "g6 c5 d4", (3, 2))
    :well => ending(:albers, 6, "d4 c3 b2 g2", "f6 b5 e5 a4", (2, 2))
  }
}

pub fn Puzzle.next(self) -> Puzzle? { Puzzle.all.get(Int(self) + 1) }

fn ending(floor: Floor, pillar: Post, rings: Str, crosses: Str, score: (Score, Score)) -> Position {
  var made = Board { light: Light { floor, pillar } }
  for name in rings.split(' ') { made.pieces[grid.at(name)] = :rings }
  for name in crosses.split(' ') { made.pieces[grid.at(name)] = :crosses }
  Position { board: made, players: [Player { captures: score.0 }, Player { captures: score.1 }] }
}

fn with_pillar_resting(take position: Position) -> Position {
  position.players[Int(position.turn)].is_resting = true
  position
}
