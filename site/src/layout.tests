// What's in view, and what can be reached, on each size of screen. The banner has its own file.
import test_tabs { BrowserTab, css, wait }
import ./cues
import ./geometry { foot }
import ./helpers { great_ambush, long_game, lost_to_watchful, moves_in, small_ambush, spot }
import ./pixels { canvas }
import ./playing { drag_by_finger, entries, news, open_page, open_saved, tap_at }
import ./rules
import ./screens { Screen, desktop, is_within, phone, screens }

with test_tabs

test "on a small phone held sideways, a finger can move a piece, and swipe to Undo" {
  set_time_limit(120s)
  screen = each(Screen { width: 667, height: 375 }, Screen { width: 640, height: 360 })
  tab = open_saved(:vasarely, none, "", on: screen)
  expect screen.shows(tab, canvas())
  top = tab.bounding_box(css("main")).y
  drag_by_finger(tab, spot("d2"), spot("d3"))
  expect tab.bounding_box(css("main")).y == top
  expect news(tab)[1] == "Rings moved d2 to d3." and screen.shows(tab, css(".news p"))
  expect screen.swipe_to(tab, "Undo")
  tab.tap("Undo")
  expect entries(tab).is_empty()
}

test "as its window is resized, the page fits the width, and the column keeps off the board" {
  tab = open_page()
  tab.click("Puzzles")
  for (width, height) in [(320, 640), (740, 360), (800, 1100)] {
    tab.resize(width, height)
    expect not tab.overflows_horizontally(css("html"))
    expect not tab.bounding_box(canvas()).overlaps(tab.bounding_box(css("aside")))
  }
}

// The list of turns scrolls by itself, so it counts as one control.
fn expect_controls_within_reach(tab: BrowserTab, screen: Screen) {
  controls = css("aside :is(button:not(#turns *), input, #turns)")
  var seen = Set<Int>()
  tab.scroll_by(canvas(), 0.0, -2000.0)
  for _ in 0..12 {
    for index, box in tab.bounding_boxes(controls) {
      if screen.holds(box) { seen.add(index) }
    }

    if seen.size == tab.count(controls) { break }
    screen.swipe(tab)
  }

  expect seen.size == tab.count(controls) and not tab.overflows_horizontally(css("html"))
}

test "every screen opens on the whole board, fits its width, and swipes to every button" {
  set_time_limit(180s)
  screen = screens[each(0..screens.size)]
  tab = open_saved(:vasarely, none, small_ambush, on: screen)
  expect screen.shows(tab, canvas())
  expect_controls_within_reach(tab, screen)

  // Looking back and the puzzles each have buttons of their own.
  for button in ["Back", "Puzzles"] {
    tab.tap(button)
    expect_controls_within_reach(tab, screen)
  }
}

test "on every screen, dragging a piece or the pillar never scrolls" {
  set_time_limit(180s)
  tab = open_saved(:vasarely, none, "", on: screens[each(0..screens.size)])
  page = tab.bounding_box(css("main")).y
  for (from, to) in [(spot("d2"), spot("d3")), (foot(28), foot(31))] {
    drag_by_finger(tab, from, to)
    expect tab.bounding_box(css("main")).y == page
  }

  expect entries(tab) == ["Rings moved d2 to d3.", "Crosses moved the shadow."]
}

// The board, the headline and the line under it.
fn board_and_news() -> Text { css("#board, .news > :nth-child(-n + 2)") }

test "an upright phone shows the board with the buttons for playing, and again after Start" {
  set_time_limit(120s)
  tab = open_saved(:vasarely, none, "", on: phone)
  drag_by_finger(tab, spot("d2"), spot("d3"))
  for target in [canvas(), "Undo", "Hint", "Back", "Forward", css(".strip")] {
    expect phone.shows(tab, target)
  }

  phone.swipe(tab)
  for button in ["New game", "Start"] { tab.tap(button) }
  expect entries(tab).is_empty() and phone.shows(tab, board_and_news())
}

test "on every screen, a whole game is played with the news in view, and the board never shifts" {
  set_time_limit(300s)
  screen = screens[each(0..screens.size)]
  tab = open_saved(:vasarely, none, "", on: screen)
  board = tab.bounding_box(canvas())
  expect screen.shows(tab, board_and_news()) and not tab.overflows_horizontally(css("html"))
  var position = rules.opening(:vasarely)

  // The first step and the first move of the pillar are refused.
  for move in moves_in("d2-d4 4 {lost_to_watchful}") {
    arrow = cues.arrow(position, move)
    for tile in [arrow.from, arrow.to] { tap_at(tab, geometry.center(tile)) }
    expect tab.count(css(".news .warning")) == (if position.allows(move) { 0 } else { 1 })
    expect screen.shows(tab, board_and_news()) and tab.bounding_box(canvas()) == board
    if position.allows(move) { position = position.after(move) }
  }

  expect news(tab)[0] == "Crosses won on captures."
}

test "on every screen, the board and the news are in view after a reload, and after Start" {
  set_time_limit(180s)
  screen = screens[each(0..screens.size)]
  tab = open_saved(:vasarely, none, great_ambush, on: screen)
  expect screen.shows(tab, board_and_news())
  tab.scroll_by(canvas(), 0.0, 2000.0)
  tab.reload()
  expect screen.shows(tab, board_and_news())
  tab.scroll_by(canvas(), 0.0, 2000.0)
  for button in ["New game", "Start"] { tab.tap(button) }
  expect entries(tab).is_empty() and screen.shows(tab, board_and_news())
}

test "on every screen, a board that's scrolled nearly away stays put as an ambush's lines go" {
  set_time_limit(180s)
  tab = open_saved(:vasarely, none, great_ambush, on: screens[each(0..screens.size)])
  top = tab.bounding_box(canvas())
  tab.scroll_by(canvas(), 0.0, top.y + top.height - 20.0)
  board = tab.bounding_box(canvas())
  tab.press("u")
  expect tab.count(css(".reasons")) == 0 and tab.bounding_box(canvas()) == board
}

test "on a desktop and a phone, the board and buttons stay put, and the list follows the board" {
  set_time_limit(180s)
  (screen, in_view) = each((desktop, "main"), (phone, "#board, .steps"))
  for (moves, is_touch) in [(long_game, false), (great_ambush, false), (great_ambush, true)] {
    tab = open_saved(:vasarely, none, moves, on: Screen { ..screen, is_touch })
    places = tab.bounding_boxes(css("#board, .steps > :nth-child(-n + 4)"))
    for button in ["Back", "First", "Forward", "Latest"] {
      tab.click(button)
      wait(200ms)
      expect tab.bounding_boxes(css("#board, .steps > :nth-child(-n + 4)")) == places
      expect screen.shows(tab, css(in_view))
      expect not tab.overflows_horizontally(css("html"))
      if button == "First" { continue }
      list = tab.bounding_box(css("#turns"))
      expect is_within(tab.bounding_box(css("#turns [aria-current=true]")), list)
    }

    expect entries(tab).size == moves.words().list().size
    tab.close()
  }
}

table Part | selector: Str {
  board    | "#board"
  tabs     | "[role=tablist]"
  cards    | ".scores"
  news     | ".news"
  reasons  | ".reasons"
  list     | "#turns"
  back_row | ".steps"
  strip    | ".strip"
  panel    | ".inspector"
  undo_row | ".commands"
  switches | "aside > .row"
}

fn expect_top_to_bottom(tab: BrowserTab, parts: [Part]) {
  boxes = parts.map(part => tab.bounding_box(css(part.selector)))
  for i in 1..boxes.size { expect boxes[i].y >= boxes[i - 1].y + boxes[i - 1].height }
}

test "held upright, a phone has the news and the buttons under the board, and then the rest" {
  tab = open_saved(:vasarely, none, small_ambush, on: phone)
  expect_top_to_bottom(tab, [
    :board, :news, :cards, :strip, :back_row, :undo_row, :tabs, :reasons, :list, :panel, :switches,
  ])
}

test "held sideways, a phone has one column beside the board, from the tabs to the switches" {
  tab = open_saved(:vasarely, none, small_ambush, on: Screen { width: 667, height: 375 })
  board = tab.bounding_box(canvas())
  expect tab.bounding_box(css("aside")).x >= board.x + board.width
  expect_top_to_bottom(tab, [
    :tabs, :cards, :news, :reasons, :list, :back_row, :strip, :panel, :undo_row, :switches,
  ])
}
