import test_tabs { BrowserTab, becomes_true, css, wait }
import ./helpers { lost_to_watchful, slow_win, small_ambush, spot }
import ./playing { entries, news, open_page, open_saved, reasons, saved_text, saves, steps, tap_at }

with test_tabs

const buttons = ["First", "Back", "Forward", "Latest"]

fn enabled(tab: BrowserTab) -> Text { buttons.filter(button => tab.is_enabled(button)).join(" ") }
fn highlighted(tab: BrowserTab) -> List<Text> { tab.texts(css("#turns [aria-current=true]")) }

fn choose_entry(tab: BrowserTab, number: Int) {
  tab.click(css("#turns li:nth-child({number}) button"))
}

test "each turn is listed in the news's words, and choosing one shows it" {
  tab = open_saved(:vasarely, none, small_ambush)
  saved = saves(tab)
  expect tab.texts(css("#turns li")) == [
    "1 Rings moved d2 to e3.",
    "2 Crosses moved d6 to e5.",
    "3 Rings moved e3 to f4.",
    "4 Crosses moved c7 to c6.",
    "5 Rings took e5 with f4, +16 against +6.",
    "6 Crosses moved c6 to c5.",
    "7 Rings moved e5 to e6.",
    "8 Crosses ambushed e6, but lost d7 and e7.",
  ]

  expect highlighted(tab) == ["8 Crosses ambushed e6, but lost d7 and e7."]
  choose_entry(tab, 5)
  expect news(tab)[..2] == ["Looking back: turn 5 of 8.", entries(tab)[4]]
  expect highlighted(tab) == ["5 Rings took e5 with f4, +16 against +6."]

  tab.press("s")
  expect entries(tab)[4] == "Rings took e5 with f4." and news(tab)[1] == entries(tab)[4]
  choose_entry(tab, 8)
  expect news(tab)[0] == "Rings to move." and entries(tab).size == 8 and saves(tab) == saved
}

test "the four buttons step through a game, and are off when there's nowhere to go" {
  tab = open_saved(:vasarely, none, small_ambush)
  expect enabled(tab) == "First Back"
  for (button, headline, on) in [
    ("Back", "Looking back: turn 7 of 8.", "First Back Forward Latest"),
    ("First", "Looking back: the opening.", "Forward Latest"),
    ("Forward", "Looking back: turn 1 of 8.", "First Back Forward Latest"),
    ("Latest", "Rings to move.", "First Back"),
  ] {
    tab.click(button)
    expect news(tab)[0] == headline and enabled(tab) == on
    expect highlighted(tab).is_empty() == (button == "First")
  }

  // The button that has the focus is off by now.
  tab.press("j")
  expect news(tab)[0] == "Looking back: turn 7 of 8."
}

test "the list grows as a game is played, names the page, and isn't there in a puzzle" {
  tab = open_page()
  expect entries(tab).is_empty() and enabled(tab) == ""
  steps(tab, "d2-d3")
  wait(3s)
  expect entries(tab) == ["You moved d2 to d3.", news(tab)[1]]
  expect news(tab)[1].starts_with("The page moved")
  tab.click("Puzzles")
  steps(tab, "c4-b5")
  expect tab.count(css("#turns")) == 0 and not buttons.any(button => tab.is_visible(button))
}

test "a piece that was tapped doesn't keep the panel once a button steps back" {
  tab = open_saved(:vasarely, none, "{small_ambush} a1-a2")
  tap_at(tab, spot("f6"))
  expect tab.is_visible("Strength on f6")
  tab.tap("Back")
  expect tab.is_visible("Rechecked for that shadow") and reasons(tab).size == 3
}

test "Play from here asks first, and then drops just the later turns" {
  set_time_limit(120s)
  tab = open_saved(:vasarely, none, small_ambush)
  (saved, listed) = (saves(tab), entries(tab))
  expect not tab.is_visible("Play from here")
  choose_entry(tab, 5)
  for key in ["enter", "escape"] {
    tab.click("Play from here")
    expect tab.is_visible("Drop the last 3 turns?") and tab.is_focused("Cancel")
    for ignored in ["j", "k", "k"] { tab.press(ignored) }
    tab.press(key)
    expect not tab.is_visible("Drop") and news(tab)[0] == "Looking back: turn 5 of 8."
    expect saves(tab) == saved
  }

  for button in ["Play from here", "Drop"] { tab.click(button) }
  kept = saved_text(:vasarely, none, "d2-e3 d6-e5 e3-f4 c7-c6 f4-e5")
  expect saves(tab).all(save => save == kept) and not tab.is_visible("Play from here")
  for is_reloaded in [false, true] {
    if is_reloaded { tab.reload() }
    expect entries(tab) == listed[..5] and news(tab)[0] == "Crosses to move."
  }

  tab.click("Undo")
  expect entries(tab) == listed[..4]
}

test "one turn can be dropped, or all of them, and the floor and the opponent stay" {
  tab = open_saved(:klee, :drowsy, "d2-d3 d6-d5")
  for button in ["Back", "Play from here"] { tab.click(button) }
  expect tab.is_visible("Drop the last turn?")
  for button in ["Cancel", "First", "Play from here"] { tab.click(button) }
  expect tab.is_visible("Drop the last 2 turns?")
  tab.click("Drop")
  expect news(tab) == ["Your move.", "Step a ring forward, or drag the green pillar."]
  expect saves(tab).all(save => save == saved_text(:klee, :drowsy, ""))
}

test "a lost game goes on from here, and the page moves only if it's its turn" {
  (number, total) = each((10, 10), (11, 12))
  tab = open_saved(:vasarely, :watchful, lost_to_watchful)
  expect news(tab)[0].starts_with("The page won")
  choose_entry(tab, number)
  for button in ["Play from here", "Drop"] { tab.click(button) }
  expect entries(tab).size == number
  wait(4s)
  expect news(tab)[0] == "Your move." and entries(tab).size == total
}

// Each marked entry's number and mark.
fn marked(tab: BrowserTab) -> List<Text> {
  numbers = tab.texts(css("#turns button:has(.verdict) .count"))
  titles = tab.texts(css("#turns .verdict"))
  List.filled_by(numbers.size, i => "{numbers[i]} {titles[i]}")
}

test "a game's marks stay while it's looked back over, and go with its outcome" {
  set_time_limit(120s)
  tab = open_saved(:vasarely, none, slow_win)
  expected: List<Text> = ["8 Allowed a win", "9 Missed a win", "10 Allowed a win"]
  expect becomes_true(10s, () => marked(tab) == expected) and tab.is_visible("Play again")
  choose_entry(tab, 9)
  expect marked(tab) == expected and not tab.is_visible("Play again")
  expect tab.texts(css(".pillar")) == ["May move the pillar", "May move the pillar"]
  tab.click("New game")
  expect not tab.is_visible("Starting ends the game in progress.")
  for button in ["Cancel", "Latest", "Undo"] { tab.click(button) }
  expect entries(tab).size == 10 and marked(tab).is_empty()
  wait(1s)
  expect marked(tab).is_empty()

  // The same game, with another ending, gets marks of its own.
  for _ in 0..2 { tab.press("u") }
  steps(tab, "d6-d7")
  expect becomes_true(10s, () => marked(tab) == ["8 Allowed a win"])
  for mode in ["Puzzles", "Game"] { tab.click(mode) }
  expect becomes_true(10s, () => marked(tab) == ["8 Allowed a win"])
}

test "a game that the page won is marked where it could still have been saved, by eye too" {
  tab = open_saved(:vasarely, :watchful, lost_to_watchful)
  tab.press("s")
  expect becomes_true(10s, () => marked(tab) == ["11 Allowed a win"])
  expect entries(tab)[10] == "You moved the shadow."
}

test "a draw is announced and scored, and its turns are marked" {
  tab = open_saved(:vasarely, none, "f2-e3 b6-c5 e3-d4 c5-c4 d2-d3 c4-d3 d4-d5 d3-e2 d5-d6 27")
  verdict = "It's a draw, with the captures equal."
  expect news(tab) == [verdict, "Crosses ambushed d1, e1 and f1, but lost c7, d7 and e7."]
  expect tab.texts(css(".ending > *")) == [verdict, "Play again"]
  expect tab.texts(css(".score small")) == ["4 captures", "4 captures"]
  expect becomes_true(10s, () => marked(tab) == ["9 Allowed a win", "10 Missed a win"])
}
