// The dialog that starts a game.
import widgets/dialog
import ./colors
import ./floors { Floor }
import ./grid
import ./opponent { Level }
import ./session

pub view NewGame(on.close) {
  var draft = session.choices

  // This is settled as the dialog opens, so the focus won't jump if the page's reply ends the game.
  var opens_on_cancel = session.is_game_unfinished

  fn begin() {
    session.start(@draft)
    on.close()

    // The board and the news are at the top, and the button that opened this may be far below.
    Window.scroll("html", 0, 0)
  }

  <dialog.Dialog aria-label="Set up a game" aria-describedby="ends-game" on.close={on.close()}>
    <form on.submit={begin()}>
      <h2>"Set up a game"</h2>
      <fieldset>
        <legend>"Opponent"</legend>
        <div class="choices">
          for level in Level.all {
            <button
              type="button"
              aria-pressed={@draft.level == level}
              on.click={@draft.level = level}
            >
              {level.title}
            </button>
          }
          <button type="button" aria-pressed={@draft.level is none} on.click={@draft.level = none}>
            "A friend"
          </button>
        </div>
        <small>
          match @draft.level {
            some(level) => "The page looks {level.depth.with_noun("move", "moves")} ahead."
            none => "Two people take turns on this device."
          }
        </small>
      </fieldset>
      <fieldset>
        <legend>"Floor"</legend>
        <div class="choices">
          for floor in Floor.all {
            <button
              type="button"
              aria-pressed={@draft.floor == floor}
              on.click={@draft.floor = floor}
            >
              <Swatch floor={floor}/>
              {floor.title}
            </button>
          }
        </div>
        <small>{@draft.floor.description}</small>
      </fieldset>
      if session.is_game_unfinished {
        <p id="ends-game" class="warning">"Starting ends the game in progress."</p>
      }
      <footer>
        <button type="button" autofocus={@opens_on_cancel} on.click={on.close()}>"Cancel"</button>
        <button class="primary" autofocus={not @opens_on_cancel}>"Start"</button>
      </footer>
    </form>
  </dialog.Dialog>
}

view Swatch(floor: Floor) {
  <svg viewBox="0 0 9 9" shape-rendering="crispEdges" aria-hidden="true">
    for tile in 0..grid.tile_count {
      color = colors.tile(F64(floor.paint(tile)), 0.0)
      <rect
        x={grid.column(tile)}
        y={grid.row(tile)}
        width="1"
        height="1"
        fill="rgb({color.red} {color.green} {color.blue})"
      />
    }
  </svg>
}
