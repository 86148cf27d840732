import test_tabs { BrowserTab, css }
import ./geometry { foot }
import ./helpers { spot, won_game }
import ./playing { drag, news, open_page, open_saved }

with test_tabs

fn offers_a_move(tab: BrowserTab) -> Bool {
  ["pillar", "move"].any(word => tab.has_text(css(".score"), word))
}

test "the cards offer no move once a game is won, until Undo" {
  tab = open_saved(:vasarely, none, won_game)
  expect not offers_a_move(tab)
  tab.click("Undo")
  expect tab.texts(css(".pillar")) == ["May move the pillar", "May move the pillar"]
}

test "however a puzzle ends, the cards offer no move, and Undo brings back what they said" {
  // A puzzle that has run out of moves is over, though its position has no outcome.
  (puzzle, from, to, ending) = each(
    ("Dark company", spot("c4"), spot("b5"), "Solved!"),
    ("The ambush", foot(17), foot(20), "Solved!"),
    ("The ambush", spot("c3"), spot("c4"), "Not quite."),
    ("The ambush", foot(17), foot(16), "Not quite."),
  )

  tab = open_page()
  for button in ["Puzzles", puzzle] { tab.click(button) }
  (said, card) = (tab.texts(css(".pillar")), tab.bounding_box(css(".scores")))
  drag(tab, from, to)
  expect news(tab)[0] == ending and not offers_a_move(tab)

  // Otherwise Undo would move under the pointer as it's pressed.
  expect tab.bounding_box(css(".scores")).height == card.height
  tab.click("Undo")
  expect offers_a_move(tab) and tab.texts(css(".pillar")) == said
}
