import test_tabs { css, wait }
import ./geometry { foot }
import ./helpers { board_after, spot }
import ./pixels { color, danger_red, is_reddish }
import ./playing { carry, has_piece, news, open_page, open_saved, point_at, start_game, steps }

with test_tabs

test "pointing at a piece shows its eight terms and their sum" {
  tab = open_page()
  point_at(tab, spot("f2"))

  // The tiles are painted 9 8 7, 8 6 and 7 6 7. The top three and the right one are shaded.
  expect tab.texts(css(".term")) == ["+1", "+2", "+3", "−3", "+4", "−2", "−1", "−2"]
  expect tab.texts(css(".lens h3, .total")) == ["Strength on f2", "+2"]
}

test "a held pillar shows who would fall, and letting go takes just those" {
  tab = open_page()
  start_game(tab, "A friend", "Adelson")
  steps(tab, "d2-d3 d6-c5 d3-d4")
  expect news(tab)[2] == "In danger: c5."
  steps(tab, "b6-a5")
  carry(tab, foot(28), foot(27))
  wait(600ms)
  expect tab.texts(css(".falls")) == ["c5 +9→+4 falls"]
  expect color(tab, spot("c5").shifted(-0.37, 0.0)) == danger_red
  expect not is_reddish(color(tab, spot("a5").shifted(-0.37, 0.0)))
  previewed = tab.texts(css(".effects li"))

  tab.pointer_up()
  wait(1s)
  expect news(tab)[1] == "Rings ambushed c5."
  expect not has_piece(tab, spot("c5")) and has_piece(tab, spot("a5"))
  expect tab.texts(css(".effects li")) == previewed
}

test "the piece that falls heads the list, under a held pillar and once it's let go" {
  tab = open_saved(:vasarely, none, "d2-d3 d6-c5 d3-d4")
  carry(tab, foot(28), foot(25))
  listed = tab.texts(css(".effects li"))
  expect tab.is_visible("With the shadow here") and listed.size == 17
  expect listed[0] == "c5 +1→+1 falls" and listed[1] == "c7 −18→−13"

  tab.pointer_up()
  expect tab.is_visible("Rechecked for that shadow") and tab.texts(css(".effects li")) == listed
}

test "at every post, those that fall come first, and each part is in reading order" {
  set_time_limit(120s)
  moves = "b2-c3 d6-d5 f2-e3 d5-d4 a1-a2"
  tab = open_saved(:adelson, none, moves)
  carry(tab, foot(28), foot(29))
  var most_falling = 0
  for post in 0..shadow.post_count {
    if post == 28 { continue }
    point_at(tab, foot(post))
    effects = recheck.effects(board_after(:adelson, moves), post)
    falling = effects.filter(effect => effect.falls)
    expected = falling + effects.filter(effect => not effect.falls)
    expect tab.texts(css(".effects li")).map(entry => grid.at(entry))
      == expected.map(effect => effect.square)
    most_falling = max(most_falling, falling.size)
  }

  expect most_falling >= 2
}
