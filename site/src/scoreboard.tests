import test_tabs { BrowserTab, css }
import ./geometry { foot }
import ./helpers { small_ambush, spot, won_game }
import ./playing { drag, news, open_page, open_saved, reasons, steps }

with test_tabs

fn offers_a_move(tab: BrowserTab) -> Bool {
  ["pillar", "move"].any(word => tab.has_text(css(".score"), word))
}

test "the cards offer no move once a game is won, until Undo" {
  tab = open_saved(:vasarely, none, won_game)
  expect not offers_a_move(tab)
  tab.click("Undo")
  expect tab.texts(css(".pillar")) == ["May move the pillar", "May move the pillar"]
}

test "however a puzzle ends, the cards offer no move, and Undo brings back what they said" {
  // A puzzle that has run out of moves is over, though its position has no outcome.
  (puzzle, from, to, ending) = each(
    ("Dark company", spot("c4"), spot("b5"), "Solved!"),
    ("The ambush", foot(17), foot(20), "Solved!"),
    ("The ambush", spot("c3"), spot("c4"), "Not quite."),
    ("The ambush", foot(17), foot(16), "Not quite."),
  )

  tab = open_page()
  for button in ["Puzzles", puzzle] { tab.click(button) }
  (said, card) = (tab.texts(css(".pillar")), tab.bounding_box(css(".scores")))
  drag(tab, from, to)
  expect news(tab)[0] == ending and not offers_a_move(tab)

  // Otherwise Undo would move under the pointer as it's pressed.
  expect tab.bounding_box(css(".scores")).height == card.height
  tab.click("Undo")
  expect offers_a_move(tab) and tab.texts(css(".pillar")) == said
}

test "each piece that an ambush took has a line, until the next turn" {
  tab = open_saved(:vasarely, none, small_ambush)
  expect reasons(tab) == [
    "d7 fell to e6, −13 against −2.",
    "e7 fell to e6, −8 against −2.",
    "e6 fell to f6, −2 against +12.",
  ]

  tab.press("s")
  expect reasons(tab) == ["d7 fell to e6.", "e7 fell to e6.", "e6 fell to f6."]
  steps(tab, "a1-a2")
  expect reasons(tab).is_empty()
}

test "of two enemies that are as strong, the line names the first in reading order" {
  tab = open_saved(:vasarely, none, "d2-e3 d6-e5 e3-e4 b6-c5 e4-e5 c5-d4 27")
  expect reasons(tab) == ["e5 fell to f6, +11 against +12."]
}

test "an ambush in a puzzle has its lines too" {
  tab = open_page()
  for button in ["Puzzles", "The ambush"] { tab.click(button) }
  drag(tab, foot(17), foot(20))
  expect reasons(tab) == ["d4 fell to d3, +12 against +14.", "c3 fell to d4, +1 against +12."]
}
