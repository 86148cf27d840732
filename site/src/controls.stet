// The controls for how the board is shown.
import icons { Icon }
import ./display

pub view StripButton() {
  <button
    class="strip"
    aria-label="Hold to strip the background"
    aria-pressed={display.is_bare}
    on.pointerdown={if event.button == 0 { display.hold(:button) }}
    on.pointerup={display.release(:button)}
    on.pointerleave={display.release(:button)}
    on.pointercancel={display.release(:button)}
    on.keydown={if event.key is " " | "Enter" { display.hold(:button) }}
    on.keyup={if event.key is " " | "Enter" { display.release(:button) }}
    on.blur={display.release(:button)}
    on.contextmenu={event.prevent_default()}
  >
    <Icon name={icons.eye}/>
    "Hold to strip the background"
    <kbd class="wide-only">"B"</kbd>
  </button>
}

pub view Switches() {
  <label>
    <input
      type="checkbox"
      role="switch"
      checked={display.shows_strengths}
      on.change={display.toggle_strengths()}
    />
    "Show strengths"
  </label>
}
