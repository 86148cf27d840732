import random
import test_tabs { BrowserTab, becomes_true, css, wait }
import ./geometry { foot }
import ./helpers { deep_trap, lost_to_watchful, moves_in, spot, step }
import ./playing { carry, drag, entries, news, open_page, open_saved, piece_on, start_game, steps }
import ./rules { Position }
import ./words

with test_tabs

test "the page answers a move, and its pieces can't be moved for it meanwhile" {
  tab = open_page()
  steps(tab, "d2-d3 d6-d5")
  expect news(tab) == ["The page is thinking…", "You moved d2 to d3."]
  expect becomes_true(10s, () => news(tab)[0] == "Your move.")
  expect news(tab)[1].starts_with("The page moved")
}

test "the page shows its recheck before it springs an ambush" {
  tab = open_saved(:adelson, :drowsy, "b2-c3 d6-d5 f2-e3 d5-d4")
  expect news(tab)[2] == "In danger: c3 and e3."
  steps(tab, "a1-a2")
  wait(1s)
  expect news(tab)[0] == "The page is moving the shadow…" and tab.count(css(".falls")) == 2
  wait(1s)
  expect news(tab) == ["Your move.", "The page ambushed c3 and e3."]
  steps(tab, "a2-a3")
  expect news(tab)[0] == "The page is thinking…"
}

test "the page plays at the level that was chosen" {
  level = each(Level.watchful, Level.unblinking)
  tab = open_saved(:vasarely, level, deep_trap)
  expect becomes_true(10s, () => news(tab)[0] == "Your move.")
  expect (news(tab)[1] == "The page moved d6 to c5.") == (level == :unblinking)
}

test "a hint looks as far ahead as Unblinking" {
  tab = open_saved(:vasarely, none, deep_trap)
  tab.click("Hint")
  expect becomes_true(10s, () => news(tab)[1].starts_with("Try"))
  expect news(tab)[1] == "Try d6 to c5."
}

test "the news answers the latest hint or refused move, whichever came before it" {
  tab = open_saved(:vasarely, none, deep_trap)

  // Each of the three follows each of the others.
  for attempt in ["hint", "step", "pillar", "step", "hint", "pillar", "hint"] {
    answer = match attempt {
      "step" => {
        steps(tab, "d6-d3")
        "A piece steps to an empty square, straight or diagonally forward."
      }
      "pillar" => {
        drag(tab, foot(30), foot(31))
        "You moved the pillar last turn, so move a piece."
      }
      else => {
        tab.click("Hint")
        "Try d6 to c5."
      }
    }

    expect becomes_true(10s, () => news(tab)[1] == answer)
  }
}

test "Undo takes back a move at any point in the page's reply, which then never comes" {
  tab = open_page()
  expect tab.is_disabled("Undo")
  steps(tab, "d2-d3")
  wait(each(100ms, 505ms, 3s))
  tab.click("Undo")
  wait(3s)
  expect news(tab) == ["Your move.", "Step a ring forward, or drag the green pillar."]
  expect tab.is_disabled("Undo")
}

test "Undo drops a piece that's being dragged, and a hint that's on its way" {
  tab = open_page()
  steps(tab, "d2-d3")
  wait(2s)
  carry(tab, spot("b2"), spot("b3"))
  for key in ["h", "u"] { tab.press(key) }
  tab.pointer_up()
  wait(500ms)
  expect news(tab) == ["Your move.", "Step a ring forward, or drag the green pillar."]
}

test "a capture is reported and scored" {
  tab = open_page()
  start_game(tab, "A friend", "Adelson")
  steps(tab, "d2-d3 d6-d5 d3-d4 b6-a5")
  steps(tab, "d4-d5")
  expect news(tab)[1] == "Rings took d5 with d4, +24 against +9."
  expect tab.texts(css(".score > :not(.pillar, svg)"))
    == ["Rings", "1 of 4 captures", "Crosses", "0 of 4 captures"]
}

test "between friends, Undo takes back one move, and the pillar can't be moved twice running" {
  tab = open_page()
  start_game(tab, "A friend", "Mach")
  drag(tab, foot(28), foot(30))
  steps(tab, "d6-d5")
  expect tab.texts(css(".pillar")) == ["Must move a piece", "May move the pillar"]
  drag(tab, foot(30), foot(31))
  expect news(tab) == ["Rings to move.", "You moved the pillar last turn, so move a piece."]
  tab.click("Undo")
  expect news(tab) == ["Crosses to move.", "Rings moved the shadow."]
}

test "a hint finds a win at the far row, and nothing moves after that" {
  set_time_limit(120s)
  tab = open_page()
  start_game(tab, "A friend", "Adelson")
  steps(tab, "b2-a3 a7-a6 a3-a4 b6-c5 a4-a5 d6-d5 a5-b6 f6-f5")
  tab.click("Hint")
  wins = ["Try b6 to a7.", "Try b6 to b7.", "Try b6 to c7."]
  expect becomes_true(10s, () => wins.has(news(tab)[1]))
  steps(tab, "b6-a7 f5-f4")
  expect news(tab) == ["Rings won by reaching the far row.", "Rings moved b6 to a7."]
  tab.click("Play again")
  expect news(tab)[0] == "Rings to move." and tab.is_disabled("Undo")
}

test "canceling the setup leaves the game as it was" {
  tab = open_page()
  tab.click("New game")
  tab.click("A friend")
  tab.click("Cancel")
  expect tab.texts(css(".score strong")) == ["You", "The page"]
  tab.click("New game")
  expect tab.attribute("Watchful", "aria-pressed") == "true"
}

// The stack has the opening and the position after each turn, and `count` says which should show.
fn expect_shown(tab: BrowserTab, stack: [Position], count: Int) {
  (expected, total) = (stack[count], stack.size - 1)
  wait(200ms)
  for tile in 0..grid.tile_count {
    if grid.is_square(tile) { expect piece_on(tab, tile) == expected.board.pieces[tile] }
  }

  expect tab.texts(css(".score small:not(.pillar)"))
    == expected.players.map(player => words.score(player.captures))
  offers = expected.players.map(player => if player.is_resting {
    "Must move a piece"
  } else {
    "May move the pillar"
  })

  expect tab.texts(css(".pillar")).join(", ")
    == (if expected.outcome() is none { offers.join(", ") } else { "" })
  expect entries(tab).size == total
  expect news(tab)[0] == match expected.outcome() {
    _ if count < total => words.looking_back(count, total)
    some(ending) => words.verdict(ending, false)
    none => "{words.player(expected.turn, false)} to move."
  }
}

test "through Undo, reloads and puzzles, a whole game agrees with a plain stack of positions" {
  set_time_limit(300s)
  var rng = random.new(3)
  var stack: List<Position> = [rules.opening(:klee)]
  tab = open_page()
  tab.set_reduced_motion(true)
  start_game(tab, "A friend", "Klee")
  while stack.last() is some(now) and now.outcome() is none {
    match rng.below(12) {
      0 | 1 => {
        tab.press("u")
        if stack.size > 1 { stack.pop() }
      }
      2 => tab.reload()
      3 => for button in ["Puzzles", "The ambush", "Game"] { tab.click(button) }
      else => {
        move = opponent.choose(now, :drowsy, rng.below(1000)) else panic("there's no move")
        match move {
          :step(from, to) => drag(tab, geometry.center(from), geometry.center(to))
          :pillar(to) => drag(tab, foot(now.board.light.pillar), foot(to))
        }

        stack.push(now.after(move))
      }
    }

    expect_shown(tab, stack, stack.size - 1)
  }
}

test "looking back over a whole game, and playing on from its middle, agrees with that stack too" {
  set_time_limit(300s)
  var stack: List<Position> = [rules.opening(:vasarely)]
  for move in moves_in(lost_to_watchful) { stack.push(stack[stack.size - 1].after(move)) }
  tab = open_saved(:vasarely, none, lost_to_watchful)
  tab.set_reduced_motion(true)
  for count in reverse 0..stack.size {
    expect_shown(tab, stack, count)
    tab.press("j")
  }

  for _ in 0..10 { tab.press("k") }
  for button in ["Play from here", "Drop"] { tab.click(button) }
  steps(tab, "e1-f2")
  stack = stack[..11] + [stack[10].after(step("e1", "f2"))]
  expect_shown(tab, stack, 11)
}
