import test_tabs { css, wait }
import ./helpers { deep_trap, spot, won_game }
import ./playing { has_piece, news, open_page, open_saved, steps }

with test_tabs

const warning = "Starting ends the game in progress."

test "N and Enter leave an unfinished game alone, and Start still takes one press" {
  tab = open_saved(:vasarely, none, "d2-d3 d6-d5 b2-b3")
  tab.press("n")
  expect tab.is_visible(warning)
  tab.press("enter")
  expect not tab.is_visible("Start")
  expect news(tab) == ["Crosses to move.", "Rings moved b2 to b3."]

  tab.press("n")
  tab.click("Start")
  wait(1s)
  expect news(tab)[0] == "Rings to move." and tab.is_disabled("Undo")
  expect ["d2", "d6", "b2"].all(name => has_piece(tab, spot(name)))
  expect not ["d3", "d5", "b3"].any(name => has_piece(tab, spot(name)))
}

test "N and Enter leave alone a game that's waiting behind the puzzles" {
  tab = open_saved(:vasarely, none, "d2-d3 d6-d5 b2-b3")
  tab.click("Puzzles")
  tab.press("n")
  expect tab.is_visible(warning)
  tab.press("enter")
  expect news(tab)[0] == "Dark company: win in 1 move."

  tab.click("Game")
  for report in ["Rings moved b2 to b3.", "Crosses moved d6 to d5.", "Rings moved d2 to d3."] {
    expect news(tab)[1] == report
    tab.click("Undo")
  }
}

test "a game that's been won has no warning, until its last move is undone" {
  tab = open_saved(:vasarely, none, won_game)
  expect news(tab)[0] == "Rings won by reaching the far row."
  tab.press("n")
  expect not tab.is_visible(warning)
  for button in ["Cancel", "Undo", "New game"] { tab.click(button) }
  expect tab.is_visible(warning)
}

test "whatever is on screen, the dialog warns and Enter cancels just if the game is unfinished" {
  set_time_limit(120s)
  (moves, is_unfinished) = each(("", false), ("30", true), (deep_trap, true), (won_game, false))
  tab = open_saved(:vasarely, none, moves)
  saved = tab.stored(:local, "game")
  for screen in ["game", "puzzle", "solved", "failed", "game", "puzzle", "half done"] {
    match screen {
      "game" => tab.click("Game")
      "puzzle" => tab.click("Puzzles")
      "solved" => steps(tab, "c4-b5")
      "failed" => {
        tab.click("The ambush")
        steps(tab, "c3-c4")
      }
      else => {
        tab.click("Lying in wait")
        steps(tab, "g4-f5")
      }
    }

    for is_by_key in [true, false] {
      if is_by_key { tab.press("n") } else { tab.click("New game") }
      expect tab.is_visible(warning) == is_unfinished
      expect tab.is_focused(if is_unfinished { "Cancel" } else { "Start" })
      tab.press("escape")
    }
  }

  for key in ["n", "enter"] { tab.press(key) }
  expect not tab.is_visible("Start")
  if is_unfinished {
    expect tab.stored(:local, "game") == saved
  } else {
    expect news(tab) == ["Rings to move.", "Step a ring forward, or drag the green pillar."]
  }
}

test "the warning stays while the setup is chosen, and goes when every move is undone" {
  tab = open_saved(:vasarely, none, "d2-d3")
  for button in ["New game", "Drowsy", "Klee"] {
    tab.click(button)
    expect tab.is_visible(warning)
  }

  for button in ["Cancel", "Undo", "New game"] { tab.click(button) }
  expect not tab.is_visible(warning)
}

test "if the page wins behind the dialog, the warning goes and the focus stays put" {
  tab = open_saved(:vasarely, :drowsy, "g1-g2 d6-d5 d2-c3 d5-d4 d1-c2 d4-d3 b2-a3 d3-d2 a3-a4")
  tab.press("n")
  expect tab.is_visible(warning)
  wait(3s)
  expect not tab.is_visible(warning) and tab.is_focused("Cancel")
}

test "the dialog describes the opponent and the floor that are chosen" {
  tab = open_page()
  tab.click("New game")
  for (opponent, description) in [
    ("Drowsy", "The page looks 1 move ahead."),
    ("Watchful", "The page looks 3 moves ahead."),
    ("Unblinking", "The page looks 4 moves ahead."),
    ("A friend", "Two people take turns on this device."),
  ] {
    tab.click(opponent)
    expect tab.texts(css("fieldset small"))[0] == description
  }

  tab.click("Mach")
  expect tab.texts(css("fieldset small"))[1] == "Bands that brighten, and then fall off a cliff."
}
