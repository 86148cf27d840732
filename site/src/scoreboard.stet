// The score, and what has just happened.
import ./board { Side }
import ./colors
import ./display
import ./grid
import ./hints
import ./holding
import ./puzzles
import ./session
import ./shadow
import ./solving
import ./words

fn headline() -> Text {
  if session.is_looking_back {
    return words.looking_back(session.shown_count, session.current.turns.size)
  }

  if session.is_pages_turn {
    return if holding.aim is none {
      "The page is thinking…"
    } else {
      "The page is moving the shadow…"
    }
  }

  if solving.puzzle is some(puzzle) and session.moves_left is some(left) {
    if session.is_solved { return "Solved!" }
    if session.is_over { return "Not quite." }
    return "{puzzle.title}: win in {left.with_noun("move", "moves")}."
  }

  if session.outcome is some(outcome) { return words.verdict(outcome, session.is_against_page) }
  if session.is_against_page { return "Your move." }
  "{words.player(session.position.turn, false)} to move."
}

live detail: Text? = match session.shown_turn {
  some(turn) => words.report(turn, session.is_against_page, display.shows_strengths)
  none if session.is_looking_back => none
  none => solving.puzzle.map(puzzles.brief) else "Step a ring forward, or drag the green pillar."
}

// A pillar that's held out of bounds is complained of before it's let go.
live refused = if holding.aim is some(:pillar(to)) and not session.position.can_move_pillar(to) {
  holding.aim
} else {
  holding.refused
}

live complaint =
  @refused.map(move => words.refusal(session.position, move, display.shows_strengths))

live reasons: List<Text> =
  session.shown_turn.map(turn => words.why_they_fell(turn, display.shows_strengths)) else []

pub view Status() {
  <div class="report" role="status">
    <div class="news">
      <h2>{headline()}</h2>
      if (@complaint else hints.suggested.map(words.advice) else @detail) is some(line) {
        <p class.warning={@complaint is not none}>{line}</p>
      }
      if display.shows_strengths and not session.endangered.is_empty() {
        <p class="danger">"In danger: {words.listed(session.endangered)}."</p>
      }
    </div>
    if not @reasons.is_empty() {
      <ul class="reasons" aria-label="Why they fell">
        for reason in @reasons { <li>{reason}</li> }
      </ul>
    }
  </div>
}

pub view Scores() {
  <div class="scores">
    for side in Side.all {
      player = session.position.player(side)
      <div class="score" class.to-move={not session.is_over and session.position.turn == side}>
        <Token side={side}/>
        <strong>{words.player(side, session.is_against_page)}</strong>
        <small>{words.score(player.captures)}</small>
        if not session.is_over {
          <small class="pillar" class.resting={player.is_resting}>
            if player.is_resting { "Must move a piece" } else { "May move the pillar" }
          </small>
        }
      </div>
    }
  </div>
}

// A piece, for use beside text.
pub view Token(side: Side) {
  <svg class="token" viewBox="-10 -10 20 20" role="img" aria-label={side.name}>
    <circle r="10" fill="gray"/>
    match side {
      :rings => <circle r="3" fill="none" stroke={colors.mark(side)} stroke-width="1.7"/>
      :crosses => <path d="M-3-3 3 3M-3 3 3-3" stroke={colors.mark(side)} stroke-width="1.8"/>
    }
  </svg>
}

// Lies over an edge of the board that the pillar isn't on once play has stopped, and offers what to
// do next.
pub view Ending() {
  live is_pillar_on_top = grid.row(shadow.tile_of(session.position.board.light.pillar)) == 0

  <div class="ending" class.below={@is_pillar_on_top}>
    <strong>{headline()}</strong>
    match solving.puzzle {
      none => <button class="primary" on.click={session.start(session.choices)}>
        "Play again"
      </button>
      some(puzzle) if not session.is_solved => <button
        class="primary"
        on.click={session.start_puzzle(puzzle)}
      >
        "Try again"
      </button>
      some(puzzle) => if puzzle.next() is some(next) {
        <button class="primary" on.click={session.start_puzzle(next)}>"Next puzzle"</button>
      } else {
        <button class="primary" on.click={session.resume_game()}>"Play a game"</button>
      }
    }
  </div>
}
