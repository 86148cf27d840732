// What a person has chosen to see.

// With this off there are no figures or warnings, and strength has to be judged by eye.
pub var shows_strengths = true

// The background is stripped away for as long as any of these is held.
pub type Hold = key | button
var holds = Set<Hold>()
pub live is_bare = not @holds.is_empty()

pub fn toggle_strengths() { @shows_strengths = not @shows_strengths }

pub fn hold(what: Hold) { @holds.add(what) }
pub fn release(what: Hold) { @holds.swap_remove(what) }
pub fn release_all() { @holds = Set<Hold>() }

// A key that's let go in another window is never reported.
task release_on_blur {
  loop {
    await Window.wait_for(["blur"])
    release_all()
  }
}
