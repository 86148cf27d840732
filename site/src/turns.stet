// The list of a game's turns, and the buttons that step through it.
import browser
import page
import worker
import widgets/dialog
import ./display
import ./game { Game }
import ./holding
import ./looking_back { Step, can_look_at, goal, look_at }
import ./marks { Mark }
import ./session
import ./words

// A finger that last touched the board isn't pointing at it any more.
fn choose(count: Int) {
  holding.hover(none)
  look_at(count)
}

action ask_to_drop() {
  skip if running

  question = words.drop_question(session.current.turns.size - session.shown_count)
  if await dialog.confirm(question, accept: "Drop", is_destructive: true) {
    session.play_from_here()
  }
}

pub view Steps() {
  <div class="steps">
    for step in Step.all {
      <button disabled={not can_look_at(goal(step))} on.click={choose(goal(step))}>
        {step.title}
      </button>
    }
    if session.is_looking_back {
      <button class="primary" on.click={ask_to_drop()}>"Play from here"</button>
    }
  </div>
}

// A game, and a mark or none for each of its turns.
data Judged { game: Game, marks: List<Mark?> }

// If no worker can be started, the page judges a turn at a time, and is free in between.
fn judge(game: Game) -> Judged {
  if await worker.run(() => game.turns.map(turn => marks.mark_of(turn))) is some(found) {
    return Judged { game, marks: found }
  }

  var judged = Judged { game, marks: [] }
  for turn in game.turns {
    await sleep(1ms)
    judged.marks.push(marks.mark_of(turn))
  }

  judged
}

pub view Turns() {
  var judged: Judged? = none

  // Marks are shown only for the very game that they were found in.
  live shown_marks: List<Mark?> = if @judged is some(found) and found.game == session.current {
    found.marks
  } else {
    []
  }

  live entries = session.current.turns.map(
    turn => words.report(turn, session.is_against_page, display.shows_strengths)
  )

  task find_marks {
    run while session.current.position.outcome() is not none
    restart on session.current

    @judged = await judge(session.current)
  }

  task follow_board {
    restart on session.shown_count, @entries, @shown_marks

    await next_draw()
    scroll_to_shown(document.element("ol#turns"))
  }

  <ol
    id="turns"
    aria-label="Turns"
    on.mount={ResizeObserver(_ => scroll_to_shown(element)).observe(element)}
  >
    for index, entry in @entries key index {
      number = index + 1
      <li>
        <button
          class="plain"
          aria-current={number == session.shown_count}
          on.click={choose(number)}
        >
          <span class="count">"{number} "</span>
          <span class="deed">{entry}</span>
          if @shown_marks.get(index) is some(some(mark)) {
            <span class="verdict {mark.name}">" {mark.title}"</span>
          }
        </button>
      </li>
    }
  </ol>
}

// Only the list moves. The browser's own way would scroll a phone's page off the board too.
fn scroll_to_shown(list: HTMLElement) {
  some(entry) = page.rect("#turns [aria-current=true]") else {
    list.scroll_top = 0
    return
  }

  top = list.get_bounding_client_rect().top + F64(list.client_top)
  (above, below) = (top - entry.y, entry.y + entry.height - top - F64(list.client_height))
  if above > 0.0 {
    list.scroll_top -= above.ceil()
  } else if below > 0.0 {
    list.scroll_top += below.ceil()
  }
}
