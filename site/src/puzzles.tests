import ./rules { Move }

// Tries every line, without the opponent's search.
fn forces_win(position: Position, move: Move, moves_left: Int) -> Bool {
  next = position.after(move)
  if next.outcome() is some(outcome) { return outcome is :won(:rings, _) }
  if next.turn == :rings {
    return next.moves().any(own => forces_win(next, own, moves_left))
  }

  moves_left > 1 and next.moves().all(reply => forces_win(next, reply, moves_left - 1))
}

test "each puzzle has exactly one solution, and none that's shorter" {
  puzzle = each(Puzzle.all)
  start = puzzle.start()
  expect start.outcome() is none
  expect start.moves().count(move => forces_win(start, move, puzzle.moves)) == 1
  expect start.moves().any(move => forces_win(start, move, 1)) == (puzzle.moves == 1)
}
