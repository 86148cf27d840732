// The list of a game's turns, and the buttons that step through it.
import browser
import page
import widgets/dialog
import ./display
import ./session
import ./words

table Step | title: Str {
  first    | "First"
  back     | "Back"
  forward  | "Forward"
  latest   | "Latest"
}

// How many turns a step would leave on the board.
fn goal(step: Step) -> Int {
  match step {
    :first => 0
    :back => session.shown_count - 1
    :forward => session.shown_count + 1
    :latest => session.current.turns.size
  }
}

// A finger that last touched the board isn't pointing at it any more.
fn choose(count: Int) {
  session.hover(none)
  session.look_at(count)
}

action ask_to_drop() {
  skip if running

  question = words.drop_question(session.current.turns.size - session.shown_count)
  if await dialog.confirm(question, accept: "Drop", is_destructive: true) {
    session.play_from_here()
  }
}

pub view Steps() {
  <div class="steps">
    for step in Step.all {
      <button disabled={not session.can_look_at(goal(step))} on.click={choose(goal(step))}>
        {step.title}
      </button>
    }
    if session.is_looking_back {
      <button class="primary" on.click={ask_to_drop()}>"Play from here"</button>
    }
  </div>
}

pub view Turns() {
  live entries = session.current.turns.map(
    turn => words.report(turn, session.is_against_page, display.shows_strengths)
  )

  task follow_board {
    restart on session.shown_count, @entries

    await next_draw()
    scroll_to_shown(document.element("ol#turns"))
  }

  <ol
    id="turns"
    aria-label="Turns"
    on.mount={ResizeObserver(_ => scroll_to_shown(element)).observe(element)}
  >
    for index, entry in @entries key index {
      number = index + 1
      <li>
        <button
          class="plain"
          aria-current={number == session.shown_count}
          on.click={choose(number)}
        >
          <span class="count">"{number} "</span>
          <span class="deed">{entry}</span>
        </button>
      </li>
    }
  </ol>
}

// Only the list moves. The browser's own way would scroll a phone's page off the board too.
fn scroll_to_shown(list: HTMLElement) {
  some(entry) = page.rect("#turns [aria-current=true]") else {
    list.scroll_top = 0
    return
  }

  top = list.get_bounding_client_rect().top + F64(list.client_top)
  (above, below) = (top - entry.y, entry.y + entry.height - top - F64(list.client_height))
  if above > 0.0 {
    list.scroll_top -= above.ceil()
  } else if below > 0.0 {
    list.scroll_top += below.ceil()
  }
}
