import test_tabs { BrowserTab, TestColor, becomes_true, wait }
import ./geometry { foot }
import ./helpers { deep_trap, spot }
import ./playing { carry, color, news, open_saved, tone }
import ./reading { Glyph, difference, glyphs, label_on }

with test_tabs

// Reads a piece's figure off the canvas, by matching each digit with the rim's labels for the
// ranks. That doesn't depend on one font, but only works for the digits 1 to 7.
fn figure(tab: BrowserTab, digits: [(Int, Glyph)], name: Str) -> Text {
  written = glyphs(tab, spot(name).shifted(0.2, 0.36), (22, 8), tone(tab, spot(name)) > 5.0)
  sign = if written[0].all(dot => dot.1 < 4) { "−" } else { "+" }
  closest = written[1..].filter_map(glyph => digits.min_by(digit => difference(digit.1, glyph)))
  sign + closest.map(digit => "{digit.0}").join("")
}

test "the figure by a piece is its strength, and follows a shadow that's held" {
  set_time_limit(180s)
  tab = open_saved(:adelson, none, "0 4")
  tab.resize(1280, 800, pixel_ratio: 2.0)
  wait(200ms)
  digits = List.filled_by(7, i => (i + 1, label_on(tab, grid.tile_at(0, 7 - i))))

  // A strength here is -16, plus 5 for each shaded tile around it. These have three, four and six.
  names = ["a1", "b2", "d6"]
  expect names.map(name => figure(tab, digits, name)) == ["−1", "+4", "+14"]

  // From the west, they have none, two and three.
  carry(tab, foot(4), foot(28))
  wait(1s)
  expect names.map(name => figure(tab, digits, name)) == ["−16", "−6", "−1"]
}

fn has_warning(tab: BrowserTab, name: Str) -> Bool {
  wait(200ms)
  color(tab, spot(name).shifted(0.41, -0.33)) == TestColor { r: 0xf0, g: 0x45, b: 0x3a, a: 255 }
}

test "a piece that's in danger has a badge, unless the game is played by eye" {
  tab = open_saved(:adelson, none, "d2-d3 d6-c5 d3-d4")
  expect has_warning(tab, "c5") and not has_warning(tab, "d4") and not has_warning(tab, "b6")
  tab.click("Show strengths")
  expect not has_warning(tab, "c5")
}

test "a hint circles both ends of its move" {
  tab = open_saved(:vasarely, none, deep_trap)
  tab.click("Hint")
  expect becomes_true(10s, () => news(tab)[1] == "Try d6 to c5.")
  wait(200ms)
  blue = TestColor { r: 0x2f, g: 0x8c, b: 0xff, a: 255 }
  expect ["d6", "c5", "d5"].map(name => color(tab, spot(name).shifted(-0.42, 0.0)) == blue)
    == [true, true, false]
}
