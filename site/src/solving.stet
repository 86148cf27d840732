// The puzzle that's open, the game that waits behind it, and the puzzles that have been solved.
import storage
import ./game { Game }
import ./puzzles { Puzzle }

pub var puzzle: Puzzle? = none
pub var set_aside: Game? = none

live progress = storage.slot("solved", List<Puzzle>())
pub live solved = @progress.value

// What's on the screen is set aside if it's the game, and dropped if it's another puzzle.
pub fn open(next: Puzzle, on_screen: Game) {
  if @puzzle is none { @set_aside = on_screen }
  @puzzle = next
}

// Returns the game that was waiting, if a puzzle was open.
pub fn close() -> Game? {
  @puzzle = none
  @set_aside.take()
}

pub fn tick(done: Puzzle) {
  if not @solved.has(done) { @progress.change(it => it.push(done)) }
}
