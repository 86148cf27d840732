// The buttons and switches beside the board.
import icons { Icon }
import ./commands
import ./display
import ./session

pub view StripButton() {
  <button
    class="strip"
    aria-label="Hold to strip the background"
    aria-pressed={display.is_bare}
    on.pointerdown={if event.button == 0 { display.hold(:button) }}
    on.pointerup={display.release(:button)}
    on.pointerleave={display.release(:button)}
    on.pointercancel={display.release(:button)}
    on.keydown={if event.key is " " | "Enter" { display.hold(:button) }}
    on.keyup={if event.key is " " | "Enter" { display.release(:button) }}
    on.blur={display.release(:button)}
    on.contextmenu={event.prevent_default()}
  >
    <Icon name={icons.eye}/>
    <span>"Hold " <kbd class="wide-only">"B"</kbd> " to strip the background"</span>
  </button>
}

pub view Switches() {
  <label>
    <input
      type="checkbox"
      role="switch"
      checked={display.shows_strengths}
      on.change={display.toggle_strengths()}
    />
    "Show strengths"
  </label>
  <label>
    <input
      type="checkbox"
      role="switch"
      checked={display.has_sound}
      on.change={display.toggle_sound()}
    />
    "Sound"
  </label>
}

pub view Buttons() {
  <div class="commands">
    <button disabled={not session.can_undo} on.click={commands.run(:undo)}>
      <Icon name={icons.undo_2}/>
      "Undo"
    </button>
    <button disabled={not session.can_play} on.click={commands.run(:hint)}>
      <Icon name={icons.lightbulb}/>
      "Hint"
    </button>
    <button on.click={commands.run(:help)}>"Rules"</button>
    <button on.click={commands.run(:new_game)}>"New game"</button>
  </div>
}
