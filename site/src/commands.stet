// The page's shortcuts, and the dialogs that they open.
import unicode
import widgets/shortcuts { Command }
import ./display
import ./hints
import ./holding
import ./looking_back { goal, look_at }
import ./session

pub type Action = undo | hint | back | forward | new_game | strengths | help | put_down
pub type Popup = new_game | help

pub var popup: Popup? = none
var listener = shortcuts.Listener()

pub live all = [
  Command { id: Action.undo, label: "Undo", keys: "u" },
  Command { id: Action.hint, label: "Hint", keys: "h" },
  Command { id: Action.back, label: "Back a turn", keys: "j" },
  Command { id: Action.forward, label: "Forward a turn", keys: "k" },
  Command { id: Action.new_game, label: "New game", keys: "n" },
  Command { id: Action.strengths, label: "Show or hide strengths", keys: "s" },
  Command { id: Action.put_down, label: "Put back, or stop looking back", keys: "escape" },
  Command { id: Action.help, label: "Rules", keys: "?" },
]

pub fn run(action: Action) {
  match action {
    :undo => session.undo()
    :hint => hints.find()
    :back => look_at(goal(:back))
    :forward => look_at(goal(:forward))
    :new_game => open(:new_game)
    :strengths => display.toggle_strengths()
    :help => open(:help)
    :put_down => {
      holding.let_go()
      look_at(goal(:latest))
    }
  }
}

fn open(next: Popup) {
  holding.let_go()
  @popup = next
}

pub fn close() { @popup = none }

pub fn key_down(event: KeyEvent) {
  if is_strip_key(event) and not (event.ctrl or event.meta) { display.hold(:key(event.code)) }
  if @listener.press(in_latin(event), @all) is some(action) and not event.repeat { run(action) }
}

pub fn key_up(event: KeyEvent) { display.release(:key(event.code)) }

// A shortcut goes by its key's place only if that spells a letter of another script, such as г.
// A Latin letter such as ç or ğ stands for itself, and runs no shortcut.
fn in_latin(event: KeyEvent) -> KeyEvent {
  letter = event.code.strip_prefix("Key") else return event
  is_latin = event.key.chars.all(c => unicode.script(c) is :latin | :common | :inherited)
  if is_latin { event } else { KeyEvent { ..event, key: letter } }
}

// This is looser than `in_latin`: the key in B's place counts if it spells anything outside ASCII.
// That takes in other scripts, but also a Mac's ∫ with Option down, and Ç on a Turkish F keyboard.
fn is_strip_key(event: KeyEvent) -> Bool {
  event.key is "b" | "B" or (event.code == "KeyB" and not event.key.bytes.is_ascii())
}
