// Where the game is kept in the browser's storage.
import storage
import ./game { Game }
import ./saving
import ./setup { Setup }

live latest_game = storage.slot("game", saving.fresh)
live own_game = storage.slot("own game", saving.fresh, area: :tab, shows_notice: false)

// This is used only when the page opens, so two tabs don't play in each other's games.
pub live resumed = saving.to_resume(@own_game.value, @latest_game.value)

// Keeps a game for this tab, and as the latest that any tab has changed.
pub fn save(choices: Setup, played: Game) {
  @latest_game.set(saving.record(choices, played))
  keep_in_tab(choices, played)
}

pub fn keep_in_tab(choices: Setup, played: Game) { @own_game.set(saving.record(choices, played)) }
