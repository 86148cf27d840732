// What a person has chosen to see and hear.
import json { Json }
import storage

data Preferences { shows_strengths: Bool = true, has_sound: Bool = true }
Preferences is Json

live preferences = storage.slot("preferences", Preferences {})

// With this off there are no figures or warnings, and strength has to be judged by eye.
pub live shows_strengths = @preferences.value.shows_strengths
pub live has_sound = @preferences.value.has_sound

// The background is stripped away for as long as any of these is held. A key is known by its
// place, since it may spell something else by the time it's let go.
pub type Hold = key(code: Text) | button
var holds = Set<Hold>()
pub live is_bare = not @holds.is_empty()

pub fn toggle_strengths() {
  @preferences.change(it => it.shows_strengths = not it.shows_strengths)
}

pub fn toggle_sound() { @preferences.change(it => it.has_sound = not it.has_sound) }

pub fn hold(what: Hold) { @holds.add(what) }
pub fn release(what: Hold) { @holds.swap_remove(what) }
pub fn release_all() { @holds = Set<Hold>() }

// A key that's let go in another window is never reported.
task release_on_blur {
  loop {
    await Window.wait_for(["blur"])
    release_all()
  }
}
