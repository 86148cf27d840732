// Looking back over a game, by the keys.
import test_tabs { BrowserTab, becomes_true, css, wait }
import ./geometry { foot }
import ./grid { at }
import ./helpers { deep_trap, small_ambush, spot }
import ./pixels { color }
import ./playing {
  carry, click, drag, entries, news, open_page, open_saved, piece_on, point_at, reasons, saves,
  steps,
}

with test_tabs

fn back(tab: BrowserTab, turns: Int) {
  for _ in 0..turns { tab.press("j") }
}

test "an earlier turn has its own news, board and cards, and can't be played in" {
  set_time_limit(120s)
  tab = open_saved(:vasarely, none, small_ambush)
  tab.set_reduced_motion(true)
  saved = saves(tab)
  back(tab, 3)
  steps(tab, "c6-c5")
  drag(tab, foot(28), foot(27))
  for key in ["u", "h"] { tab.press(key) }
  wait(1s)
  expect news(tab)
    == ["Looking back: turn 5 of 8.", "Rings took e5 with f4, +16 against +6.", "In danger: f6."]

  expect tab.is_disabled("Undo") and tab.is_disabled("Hint") and reasons(tab).is_empty()
  expect tab.texts(css(".score small:not(.pillar)")) == ["1 of 4 captures", "0 of 4 captures"]
  expect piece_on(tab, at("e5")) == :rings and piece_on(tab, at("d7")) == :crosses
  for (name, strength) in [("d7", "−18"), ("e5", "+6")] {
    point_at(tab, spot(name))
    expect tab.texts(css(".total")) == [strength]
  }

  tab.key_down("j")
  for _ in 0..3 { tab.key_repeat("j") }
  tab.key_up("j")
  wait(200ms)
  expect news(tab)[0] == "Looking back: turn 4 of 8." and tab.is_visible("Strength on e5")
  expect piece_on(tab, at("e5")) == :crosses and piece_on(tab, at("f4")) == :rings

  tab.key_down("b")
  wait(200ms)
  expect color(tab, spot("b4")).a == 0 and saves(tab) == saved
}

test "Escape, a reload and a visit to Puzzles each return to the latest position" {
  tab = open_saved(:vasarely, none, small_ambush)
  latest = tab.screen()
  for way in ["escape", "reload", "puzzles"] {
    back(tab, 3)
    expect news(tab)[0] == "Looking back: turn 5 of 8."
    match way {
      "escape" => tab.press("escape")
      "reload" => tab.reload()
      else => for mode in ["Puzzles", "Game"] { tab.click(mode) }
    }

    expect tab.screen() == latest and news(tab)[0] == "Rings to move."
    expect tab.texts(css(".score small:not(.pillar)")) == ["3 of 4 captures", "1 of 4 captures"]
  }
}

test "Escape in a dialog only closes it, and the setup warns of the whole game" {
  tab = open_saved(:vasarely, none, "d2-d3")
  back(tab, 1)
  for (key, text) in [("n", "Starting ends the game in progress."), ("?", "Got it")] {
    tab.press(key)
    tab.press("k")
    expect tab.is_visible(text)
    tab.press("escape")
    expect not tab.is_visible(text) and news(tab) == ["Looking back: the opening."]
  }

  for button in ["New game", "Start"] { tab.click(button) }
  expect news(tab)[0] == "Rings to move."
}

test "looking back puts back what's held, and takes away a hint or a complaint" {
  set_time_limit(120s)
  tab = open_saved(:vasarely, none, deep_trap)
  (latest, saved) = (news(tab), saves(tab))
  for doing in ["drag", "pick up", "hold the pillar", "ask", "be told", "be refused"] {
    match doing {
      "drag" => carry(tab, spot("f6"), spot("f5"))
      "pick up" => click(tab, spot("f6"))
      "hold the pillar" => carry(tab, foot(30), foot(31))
      "ask" => tab.press("h")
      "be told" => {
        tab.press("h")
        expect becomes_true(10s, () => news(tab)[1] == "Try d6 to c5.")
      }
      else => steps(tab, "d6-d3")
    }

    back(tab, 1)
    wait(300ms)
    expect news(tab)[1] == "Crosses moved the shadow."
    tab.press("k")
    if doing is "drag" | "hold the pillar" { tab.pointer_up() } else { click(tab, spot("f5")) }
    expect news(tab) == latest and saves(tab) == saved
  }
}

test "with nowhere to go, K leaves a piece in the hand, and J does nothing in a puzzle" {
  tab = open_saved(:vasarely, none, "d2-d3")
  carry(tab, spot("d6"), spot("d5"))
  tab.press("k")
  tab.pointer_up()
  expect news(tab)[1] == "Crosses moved d6 to d5."

  tab.click("Puzzles")
  steps(tab, "c4-b5")
  back(tab, 1)
  expect news(tab)[0] == "Solved!"
}

test "the page waits while I look back, and then replies once" {
  tab = open_page()
  steps(tab, "d2-d3")
  saved = saves(tab)
  back(tab, 2)
  wait(10s)
  expect news(tab) == ["Looking back: the opening."] and saves(tab) == saved
  expect entries(tab).size == 1 and tab.is_disabled("First") and tab.is_disabled("Back")
  tab.press("k")
  expect news(tab) == ["The page is thinking…", "You moved d2 to d3."]
  wait(5s)
  expect entries(tab).size == 2
  back(tab, 1)
  wait(3s)
  expect news(tab) == ["Looking back: turn 1 of 2.", "You moved d2 to d3."]
}

test "the page lets go of the pillar, and starts its turn afresh when I return" {
  tab = open_saved(:adelson, :drowsy, "b2-c3 d6-d5 f2-e3 d5-d4")
  steps(tab, "a1-a2")
  wait(1s)
  expect news(tab)[0] == "The page is moving the shadow…"
  back(tab, 1)
  wait(each(0s, 3s))
  expect news(tab)
    == ["Looking back: turn 4 of 5.", "The page moved d5 to d4.", "In danger: c3 and e3."]
  expect tab.count(css(".falls")) == 0
  tab.press("k")
  expect news(tab)[0] == "The page is thinking…"
  wait(1.2s)
  expect news(tab)[0] == "The page is moving the shadow…"
  wait(1s)
  expect news(tab) == ["Your move.", "The page ambushed c3 and e3."]

  // Nothing was listed as in danger while it was the page's move.
  back(tab, 1)
  expect news(tab) == ["Looking back: turn 5 of 6.", "You moved a1 to a2."]
}
