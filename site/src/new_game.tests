import test_tabs { wait }
import ./helpers { spot, won_game }
import ./playing { has_piece, news, open_saved, steps }

with test_tabs

const warning = "Starting ends the game in progress."

test "N and Enter leave an unfinished game alone, and Start still takes one press" {
  tab = open_saved(:vasarely, none, "d2-d3 d6-d5 b2-b3")
  tab.press("n")
  expect tab.is_visible(warning)
  tab.press("enter")
  expect not tab.is_visible("Start")
  expect news(tab) == ["Crosses to move.", "Rings moved b2 to b3."]

  tab.press("n")
  tab.click("Start")
  wait(1s)
  expect news(tab)[0] == "Rings to move." and tab.is_disabled("Undo")
  expect ["d2", "d6", "b2"].all(name => has_piece(tab, spot(name)))
  expect not ["d3", "d5", "b3"].any(name => has_piece(tab, spot(name)))
}

test "N and Enter leave alone a game that's waiting behind the puzzles" {
  tab = open_saved(:vasarely, none, "d2-d3 d6-d5 b2-b3")
  tab.click("Puzzles")
  tab.press("n")
  expect tab.is_visible(warning)
  tab.press("enter")
  expect news(tab)[0] == "Dark company: win in 1 move."

  tab.click("Game")
  for report in ["Rings moved b2 to b3.", "Crosses moved d6 to d5.", "Rings moved d2 to d3."] {
    expect news(tab)[1] == report
    tab.click("Undo")
  }
}

test "a game that's been won has no warning, until its last move is undone" {
  tab = open_saved(:vasarely, none, won_game)
  expect news(tab)[0] == "Rings won by reaching the far row."
  tab.press("n")
  expect not tab.is_visible(warning)
  for button in ["Cancel", "Undo", "New game"] { tab.click(button) }
  expect tab.is_visible(warning)
}
