// The banner that ends a game or a puzzle: where it lies, and what presses its button.
import test_tabs { BrowserTab, css, wait }
import ./geometry { foot, middle }
import ./grid
import ./helpers { great_ambush, spot, won_game }
import ./pixels { Ruler }
import ./playing {
  drag_by_finger, entries, news, open_page, open_saved, point_at, saved_text, saves, steps, tap_at,
}
import ./rules
import ./screens { Screen, desktop, is_within, phone, screens }
import ./shadow { Post }

with test_tabs

test "Play again keeps the floor and the opponent" {
  tab = open_saved(:klee, :drowsy, won_game)
  expect news(tab)[0] == "You won by reaching the far row."
  tab.click("Play again")
  point_at(tab, spot("d2"))
  expect news(tab)[0] == "Your move." and tab.texts(css(".total")) == ["−5"]
  expect saves(tab).all(save => save == saved_text(:klee, :drowsy, ""))
}

// The pillar is walked to this post, and otherwise the first piece that can step does.
fn game_ending_at(post: Post) -> Text {
  var position = rules.opening(:vasarely), written = List<Text>()
  while position.outcome() is none {
    gap = shadow.distance(position.board.light.pillar, post)
    move = position.moves().min_by(move => match move {
      :step(_, _) => gap
      :pillar(to) => shadow.distance(to, post)
    }) else panic("there's no move")

    written.push(match move {
      :step(from, to) => "{grid.name(from)}-{grid.name(to)}"
      :pillar(to) => "{to}"
    })

    position = position.after(move)
  }

  expect position.board.light.pillar == post
  written.join(" ")
}

fn expect_clear_banner(tab: BrowserTab, screen: Screen, pillar: Post) {
  (banner, ruler) = (tab.bounding_box(css(".ending")), Ruler(tab))
  expect screen.shows(tab, css("#board, .ending, .ending > *"))
  expect not banner.overlaps(ruler.box(foot(pillar), 1.0))
  expect not banner.overlaps(ruler.box(middle, 7.0))
  expect not tab.bounding_boxes(css("main > header, aside")).any(box => banner.overlaps(box))
}

// A tab can't gain or lose its touch screen, so it's resized to each screen of its own kind. A
// mouse is tried at a phone's size too.
fn expect_clear_banner_at_each_size(tab: BrowserTab, is_touch: Bool, pillar: Post) {
  for screen in screens[..] + [Screen { ..phone, is_touch: false }] {
    if screen.is_touch != is_touch { continue }
    tab.resize(screen.width, screen.height)
    expect_clear_banner(tab, screen, pillar)
  }
}

test "wherever the pillar ends, every screen has the banner in view, and clear of all else" {
  set_time_limit(600s)
  is_touch = each(false, true)
  var games: List<(Post, Text)> = [(2, great_ambush)]
  for post in 0..shadow.post_count { games.push((post, game_ending_at(post))) }
  for (post, moves) in games {
    tab = open_saved(:vasarely, none, moves, on: Screen { ..desktop, is_touch })
    expect tab.count(css("#turns li")) == moves.words().list().size
    expect_clear_banner_at_each_size(tab, is_touch, post)
    tab.close()
  }
}

test "on every screen, the banner has room for the longest verdict and the widest button" {
  set_time_limit(120s)
  is_touch = each(false, true)
  moves = "d1-e2 d6-d5 b2-a3 d5-d4 a3-a4 d4-d3 a4-a5 d3-c2 f2-g3 c2-d1"
  tab = open_saved(:vasarely, :drowsy, moves, on: Screen { ..desktop, is_touch })
  expect tab.texts(css(".ending strong")) == ["The page won by reaching the far row."]
  expect_clear_banner_at_each_size(tab, is_touch, 28)

  tab.resize(desktop.width, desktop.height)
  tab.click("Puzzles")
  steps(tab, "c4-b5")
  expect tab.is_visible("Next puzzle")
  expect_clear_banner_at_each_size(tab, is_touch, 28)
}

test "a small screen that opens on a finished game has its verdict in a clear banner" {
  set_time_limit(120s)
  screen = each(
    Screen { width: 844, height: 390 },
    Screen { width: 700, height: 600, is_touch: false },
    phone,
  )

  for (moves, post, verdict) in [
    (won_game, 28, "Rings won by reaching the far row."),
    (great_ambush, 2, "Crosses won on captures."),
  ] {
    tab = open_saved(:vasarely, none, moves, on: screen)
    expect tab.texts(css(".ending > *")) == [verdict, "Play again"]
    expect_clear_banner(tab, screen, post)
    tab.close()
  }
}

// Plays all but the last tap of a game between friends.
fn tap_until_last(tab: BrowserTab, moves: Str) {
  names = moves.replace("-", " ").words().list().map(name => spot(name))
  for point in names[..names.size - 1] { tap_at(tab, point) }
}

test "a game that's ended by a tap at the very top of d7 stays ended" {
  set_time_limit(120s)
  tab = open_saved(:vasarely, none, "", on: phone)
  tap_until_last(tab, won_game)
  tap_at(tab, spot("d7").shifted(0.0, -0.48))
  wait(1s)
  expect news(tab)[0] == "Rings won by reaching the far row." and entries(tab).size == 9
}

test "a tap that ends a game doesn't also press the button that appears under it" {
  set_time_limit(120s)
  tab = open_saved(:vasarely, none, "", on: phone)
  tap_until_last(tab, "f2-f3 f6-e5 f3-g4 f7-e6 g4-g5 b6-a5 g5-g6 a5-a4 g6-f7")

  // The finger lands on the rim and rolls onto f7, which is still a tap. The move goes by where it
  // lifts, and the browser's click by where it landed.
  landing = spot("f7").shifted(0.0, -0.72)
  drag_by_finger(tab, landing, spot("f7").shifted(0.0, -0.47))
  wait(1s)
  expect news(tab)[0] == "Rings won by reaching the far row." and entries(tab).size == 9

  // If the banner moves, so must this tap, or it no longer tests anything.
  expect is_within(Ruler(tab).box(landing, 0.01), tab.bounding_box("Play again"))
}

test "when a tap on the top rim ends a puzzle, the banner appears clear of the finger" {
  tab = open_page()
  for button in ["Puzzles", "Three at a stroke"] { tab.click(button) }
  wrong = foot(5).shifted(0.0, -0.3)
  for point in [foot(4), wrong] { tap_at(tab, point) }
  wait(1s)
  expect news(tab)[0] == "Not quite."
  expect not tab.bounding_box(css(".ending")).overlaps(Ruler(tab).box(wrong, 0.05))
}
