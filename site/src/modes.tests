import test_tabs { becomes_true, css, wait }
import ./geometry { foot }
import ./playing { drag, entries, news, open_page, open_saved, start_game, steps }

with test_tabs

test "a tie is refused, a solved puzzle stays ticked, and the game waits meanwhile" {
  set_time_limit(120s)
  tab = open_page()
  start_game(tab, "A friend", "Klee")
  steps(tab, "d2-d3")
  tab.click("Puzzles")
  expect news(tab)[0] == "Dark company: win in 1 move."
  steps(tab, "c4-d4")
  expect news(tab)[1] == "Equal strengths never capture: it's +24 against +24."
  steps(tab, "c4-b5")
  expect news(tab) == ["Solved!", "You took b5 with c4, +24 against +4."]
  tab.click("Next puzzle")
  expect news(tab)[0] == "The ambush: win in 1 move."

  tab.click("Game")
  expect news(tab) == ["Crosses to move.", "Rings moved d2 to d3."]
  tab.click("Puzzles")
  tab.reload()
  expect news(tab) == ["Crosses to move.", "Rings moved d2 to d3."]
  tab.click("Puzzles")
  expect tab.is_visible("Dark company, solved") and news(tab)[0] == "The ambush: win in 1 move."
}

test "a wrong answer stops the puzzle until it's undone" {
  tab = open_page()
  for button in ["Puzzles", "The ambush"] { tab.click(button) }
  steps(tab, "c3-c4")
  wait(2s)
  expect news(tab) == ["Not quite.", "You moved c3 to c4."]
  tab.click("Undo")
  drag(tab, foot(17), foot(20))
  expect news(tab)[0] == "Solved!"
}

test "the page defends in a longer puzzle" {
  tab = open_page()
  for button in ["Puzzles", "Lying in wait"] { tab.click(button) }
  steps(tab, "g4-f5")
  expect becomes_true(10s, () => news(tab)[0] == "Lying in wait: win in 1 move.")
}

test "solving the last puzzle ticks just that one, and its banner leads back to the game" {
  set_time_limit(120s)
  tab = open_saved(:vasarely, none, "")
  steps(tab, "d2-d3")
  for button in ["Puzzles", "Down the well"] { tab.click(button) }
  steps(tab, "c3-b4")
  expect becomes_true(10s, () => news(tab)[0] == "Down the well: win in 1 move.")
  drag(tab, foot(6), foot(5))
  expect tab.texts(css(".ending > *")) == ["Solved!", "Play a game"]

  tab.click("Play a game")
  expect tab.texts(css("[role=tab][aria-selected=true]")) == ["Game"]
  expect news(tab) == ["Crosses to move.", "Rings moved d2 to d3."] and entries(tab).size == 1
  tab.click("Puzzles")
  expect news(tab)[0] == "Dark company: win in 1 move."
  expect tab.texts(css(".choices button")) == ["1", "2", "3", "4", "5", "6 ✓"]
}

test "a puzzle that's lost or drawn isn't ticked" {
  tab = open_page()
  for button in ["Puzzles", "Friendly fire"] { tab.click(button) }
  start = Puzzle.friendly_fire.start()
  some(:pillar(to)) = start.moves()
      .first_where(move => start.after(move).outcome() is some(:drawn | :won(:crosses, _)))
    else panic("no ambush backfires")
  drag(tab, foot(24), foot(to))
  expect news(tab)[0] == "Not quite." and tab.is_visible("Friendly fire")
}
