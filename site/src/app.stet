import icons { Icon }
import ./controls { StripButton, Switches }
import ./display
import ./inspector { Inspector }
import ./new_game { NewGame }
import ./scoreboard { Scores, Status }
import ./session
import ./stage { Stage }

var is_setting_up = false

fn is_strip_key(event: KeyEvent) -> Bool { event.key is "b" | "B" }

view Page() {
  <main
    class="dark"
    on.keydown={if is_strip_key(event) and not (event.ctrl or event.meta) { display.hold(:key) }}
    on.keyup={if is_strip_key(event) { display.release(:key) }}
  >
    <header>
      <h1>"Lighter " <em>"by"</em> " Comparison"</h1>
      <p>"All the same gray, and stronger in dark company."</p>
    </header>
    <Stage/>
    <aside>
      <Scores/>
      <Status/>
      <StripButton/>
      <Inspector/>
      <div class="commands">
        <button disabled={not session.can_undo} on.click={session.undo()}>
          <Icon name={icons.undo_2}/>"Undo"
        </button>
        <button disabled={not session.can_play} on.click={session.find_hint()}>
          <Icon name={icons.lightbulb}/>"Hint"
        </button>
        <button class.primary={session.outcome is not none} on.click={@is_setting_up = true}>
          "New game"
        </button>
      </div>
      <div class="row"><Switches/></div>
    </aside>
    if @is_setting_up { <NewGame on.close={@is_setting_up = false}/> }
  </main>
}
