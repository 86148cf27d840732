// Helpers for the page's tests, which work the board as a person would.
import json
import test_tabs { BrowserTab, css, open_blank_tab }
import ./board { Side }
import ./floors { Floor }
import ./geometry { Point }
import ./grid { Square }
import ./helpers { moves_in, spot }
import ./opponent { Level }
import ./pixels { canvas, color, piece_gray, pixel }
import ./saving { Saved }
import ./screens { Screen, desktop }
import ./setup { Setup }

pub fn open_page(on: Screen = desktop) -> BrowserTab { load_page(blank_tab(on), on) }

// Opens the page on a saved game, whose moves are written as for `moves_in`.
pub fn open_saved(floor: Floor, level: Level?, moves: Str, on: Screen = desktop) -> BrowserTab {
  tab = blank_tab(on)
  tab.store(:local, "game", saved_text(floor, level, moves))
  load_page(tab, on)
}

pub fn saved_text(floor: Floor, level: Level?, moves: Str) -> Text {
  json.encode(Saved { choices: Setup { floor, level }, moves: moves_in(moves) })
}

fn blank_tab(screen: Screen) -> BrowserTab {
  tab = open_blank_tab()
  if screen.is_touch { tab.add_touch_screen() }
  tab.resize(screen.width, screen.height)
  tab.set_reduced_motion(screen.is_still)
  tab
}

fn load_page(tab: BrowserTab, screen: Screen) -> BrowserTab {
  tab.visit("/")

  // Chromium hints a font that it first draws at a pixel ratio of 1, and keeps it so. Unhinted, two
  // 1s can differ too much for reading.tests to match them.
  if screen.pixel_ratio != 1.0 {
    tab.resize(screen.width, screen.height, pixel_ratio: screen.pixel_ratio)
  }

  // Each frame takes a test real time, so there are fewer than on a screen.
  tab.set_frame_rate(10)
  tab
}

pub fn point_at(tab: BrowserTab, point: Point) {
  (x, y) = pixel(tab, point)
  tab.point_at(canvas(), x, y)
}

// Picks something up and moves it, without letting go.
pub fn carry(tab: BrowserTab, from: Point, to: Point) {
  point_at(tab, from)
  tab.pointer_down()
  point_at(tab, to)
}

pub fn drag(tab: BrowserTab, from: Point, to: Point) {
  carry(tab, from, to)
  tab.pointer_up()
}

pub fn click(tab: BrowserTab, point: Point) { drag(tab, point, point) }

pub fn tap_at(tab: BrowserTab, point: Point) {
  (x, y) = pixel(tab, point)
  tab.finger_down(canvas(), x, y)
  tab.finger_up()
}

pub fn drag_by_finger(tab: BrowserTab, from: Point, to: Point) {
  (start, end) = (pixel(tab, from), pixel(tab, to))
  tab.finger_down(canvas(), start.0, start.1)
  tab.finger_move(canvas(), end.0, end.1)
  tab.finger_up()
}

pub fn has_piece(tab: BrowserTab, center: Point) -> Bool {
  color(tab, center.shifted(-0.2, 0.0)) == piece_gray
}

// The middle of a ring is gray, and that of a cross isn't.
pub fn piece_on(tab: BrowserTab, square: Square) -> Side? {
  middle = geometry.center(square)
  if not has_piece(tab, middle) { return none }
  if color(tab, middle) == piece_gray { :rings } else { :crosses }
}

// The tone that a tile is drawn in, near its top edge.
pub fn tone(tab: BrowserTab, center: Point) -> F64 {
  F64(color(tab, center.shifted(-0.26, -0.41)).g - 3) / 25.0
}

pub fn news(tab: BrowserTab) -> List<Text> { tab.texts(css(".news > *")) }

pub fn reasons(tab: BrowserTab) -> List<Text> { tab.texts(css(".reasons li")) }

pub fn entries(tab: BrowserTab) -> List<Text> { tab.texts(css("#turns .deed")) }

pub fn saves(tab: BrowserTab) -> List<Text?> {
  [tab.stored(:local, "game"), tab.stored(:tab, "own game")]
}

// Drags pieces, as in "d2-d3 d6-d5".
pub fn steps(tab: BrowserTab, moves: Str) {
  for move in moves.split(' ') { drag(tab, spot(move[..2]), spot(move[3..])) }
}

pub fn start_game(tab: BrowserTab, opponent: Str, floor: Str) {
  for button in ["New game", opponent, floor, "Start"] { tab.click(button) }
}
