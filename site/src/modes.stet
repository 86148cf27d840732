// The choice between a whole game and the puzzles.
import widgets/tabs
import ./puzzles { Puzzle }
import ./scoreboard { Scores, Status }
import ./session
import ./solving
import ./turns { Steps, Turns }

table Mode | title: Str {
  game     | "Game"
  puzzles  | "Puzzles"
}

live mode = if solving.puzzle is none { Mode.game } else { Mode.puzzles }

fn select(next: Mode) {
  if next == @mode { return }
  unsolved = Puzzle.all.first_where(puzzle => not solving.solved.has(puzzle))
  match next {
    :game => session.resume_game()
    :puzzles => session.start_puzzle(unsolved else :dark_company)
  }
}

pub view Modes() {
  <tabs.Tabs
    id="modes"
    aria-label="Mode"
    items={Mode.all}
    selected={@mode}
    on.select={select(value)}
  >
    view label(tab) { {tab.title} }
  </tabs.Tabs>
  <tabs.Panel id="modes">
    if @mode == :puzzles { <PuzzleList/> }
    <Scores/>
    <Status/>
    if @mode == :game {
      <Turns/>
      <Steps/>
    }
  </tabs.Panel>
}

view PuzzleList() {
  <div class="choices">
    for index, puzzle in Puzzle.all key index {
      is_solved = solving.solved.has(puzzle)
      <button
        aria-label={if is_solved { "{puzzle.title}, solved" } else { puzzle.title }}
        aria-pressed={solving.puzzle == puzzle}
        on.click={session.start_puzzle(puzzle)}
      >
        <span>
          "{index + 1}" if is_solved { " ✓" }
        </span>
      </button>
    }
  </div>
}
