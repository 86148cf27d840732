import icons { Icon }
import ./inspector { Inspector }
import ./new_game { NewGame }
import ./scoreboard { Scores, Status }
import ./session
import ./stage { Stage }

var is_setting_up = false

view Page() {
  <main class="dark">
    <header>
      <h1>"Lighter " <em>"by"</em> " Comparison"</h1>
      <p>"All the same gray, and stronger in dark company."</p>
    </header>
    <Stage/>
    <aside>
      <Scores/>
      <Status/>
      <Inspector/>
      <div class="commands">
        <button disabled={not session.can_undo} on.click={session.undo()}>
          <Icon name={icons.undo_2}/>"Undo"
        </button>
        <button disabled={not session.can_play} on.click={session.find_hint()}>
          <Icon name={icons.lightbulb}/>"Hint"
        </button>
        <button class.primary={session.outcome is not none} on.click={@is_setting_up = true}>
          "New game"
        </button>
      </div>
    </aside>
    if @is_setting_up { <NewGame on.close={@is_setting_up = false}/> }
  </main>
}
