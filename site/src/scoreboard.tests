import test_tabs { BrowserTab, css }
import ./helpers { won_game }
import ./playing { open_saved }

with test_tabs

fn offers_a_move(tab: BrowserTab) -> Bool {
  ["pillar", "move"].any(word => tab.has_text(css(".score"), word))
}

test "the cards offer no move once a game is won, until Undo" {
  tab = open_saved(:vasarely, none, won_game)
  expect not offers_a_move(tab)
  tab.click("Undo")
  expect tab.texts(css(".pillar")) == ["May move the pillar", "May move the pillar"]
}
