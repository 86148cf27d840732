// The page's turn: it thinks, shows where the pillar is going if it moves that, and plays.
import worker
import ./opponent { Level }
import ./rules { Move, Position }
import ./session

// A pillar move that the page is showing before it makes it.
pub var intent: Move? = none

pub fn let_go() { @intent = none }

task take_turn {
  run while session.is_pages_turn
  restart on session.position

  level = session.page_level else return
  await sleep(500ms)
  move = await think(session.position, level) else return

  // The page holds the pillar for a moment, so that a person can see the ambush before it's over.
  if move is :pillar(_) {
    @intent = move
    await sleep(1200ms)
  }

  // The opponent picks only moves that the rules allow.
  _ = session.play(move)
}

// If no worker can be started, the page thinks on its own thread.
pub fn think(from: Position, level: Level) -> Move? {
  seed = Random.below(1_000_000)
  await worker.run(() => opponent.choose(from, level, seed)) else opponent.choose(from, level, seed)
}
