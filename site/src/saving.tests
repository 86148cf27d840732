import test_tabs { becomes_true, css, wait }
import ./helpers { spot, step }
import ./playing { has_piece, news, open_page, open_saved, start_game, steps, tone }

test "a replay stops at the first move that isn't allowed" {
  saved = Saved { ..fresh, moves: [step("d2", "d3"), step("d6", "d1"), step("d6", "d5")] }
  expect saved.replay().turns.size == 1
}

test "a reload keeps the game, its floor, its history and the switches" with test_tabs {
  tab = open_page()
  start_game(tab, "A friend", "Albers")
  steps(tab, "d2-d3 b6-b5")
  tab.click("Show strengths")
  tab.reload()
  wait(200ms)
  expect has_piece(tab, spot("b5")) and tone(tab, spot("a1")) == 9.0
  expect not tab.is_checked("Show strengths") and tab.is_checked("Sound")
  tab.click("Undo")
  tab.reload()
  expect news(tab) == ["Crosses to move.", "Rings moved d2 to d3."]
}

test "two tabs play separate games, and a third opens the last to change" with test_tabs {
  (first, second) = (open_page(), open_page())
  start_game(first, "A friend", "Mach")
  start_game(second, "A friend", "Klee")
  steps(first, "b2-b3")
  steps(second, "f2-f3")
  expect news(first) == ["Crosses to move.", "Rings moved b2 to b3."]
  steps(first, "b6-b5")
  expect news(second) == ["Crosses to move.", "Rings moved f2 to f3."]
  second.reload()
  expect news(open_page()) == ["Rings to move.", "Crosses moved b6 to b5."]
}

test "a reload keeps a tab's game, though another tab has moved since" with test_tabs {
  stale = open_saved(:vasarely, none, "d2-d3")
  busy = open_page()
  steps(busy, "d6-d5 b2-b3 b6-b5")
  steps(stale, "f6-f5")
  busy.reload()
  expect news(busy) == ["Rings to move.", "Crosses moved b6 to b5."]
}

test "however two tabs' games come to differ, a reload changes neither" with test_tabs {
  set_time_limit(240s)
  first = open_saved(:vasarely, none, "d2-d3 d6-d5")
  second = open_page()
  match each("move", "new game", "nothing") {
    "move" => steps(first, "b2-b3")
    "new game" => start_game(first, "Drowsy", "Mach")
    else => {}
  }

  if each(true, false) {
    second.press("u")
    steps(second, "f6-f5")
  } else {
    start_game(second, "A friend", "Klee")
  }

  for tab in [first, second] {
    shown = tab.texts(css(".score, .news"))
    tab.reload()
    expect tab.texts(css(".score, .news")) == shown
  }
}

test "a reload catches up with a tab that has carried the same game on" with test_tabs {
  behind = open_saved(:vasarely, none, "d2-d3")
  ahead = open_page()
  steps(ahead, "d6-d5")
  ahead.close()
  behind.reload()
  expect news(behind)[1] == "Crosses moved d6 to d5."
}

test "a tab whose game hasn't changed doesn't save over another's" with test_tabs {
  (idle, busy) = (open_page(), open_page())
  start_game(busy, "A friend", "Mach")
  steps(busy, "b2-b3")
  if each(true, false) {
    idle.press("u")
  } else {
    for mode in ["Puzzles", "Game"] { idle.click(mode) }
  }

  expect news(open_page()) == ["Crosses to move.", "Rings moved b2 to b3."]
}

test "the page still answers after a reload in its turn" with test_tabs {
  tab = open_page()
  steps(tab, "d2-d3")
  tab.reload()
  expect becomes_true(10s, () => news(tab)[1].starts_with("The page moved"))
}

test "a save that names a square on the rim, or no post at all, gives a new game" with test_tabs {
  tab = open_page()
  friends = Setup { floor: :mach, level: none }
  text = json.encode(Saved { choices: friends, moves: [:step(58, 49), :pillar(30)] })
  tab.store(:local, "game", text)
  tab.reload()
  expect news(tab)[1] == "Crosses moved the shadow."

  tab.store(:local, "game", each(text.replace("49", "0"), text.replace("30", "32")))
  next = open_page()
  expect news(next)[0] == "Your move." and next.is_disabled("Undo")
}

test "a save that can't be read gives a new game" with test_tabs {
  tab = open_page()
  steps(tab, "d2-d3")
  tab.store(:local, "game", "\{nonsense")
  next = open_page()
  expect news(next)[0] == "Your move." and next.is_disabled("Undo")
}
