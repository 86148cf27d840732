import ./helpers { spot, step }

const start = rules.opening(:adelson)

fn Hand.drag(edit self, from: Point, to: Point) -> Move? {
  @press_down(start, from)
  @release(start, to)
}

fn Hand.click(edit self, point: Point) -> Move? { @drag(point, point) }

test "a drag and two clicks make the same move" {
  var hand = Hand()
  expect hand.drag(spot("d2"), spot("d3")) == step("d2", "d3")
  expect hand.click(spot("d2")) is none
  expect hand.click(spot("d3")) == step("d2", "d3")
  expect hand.grip is none
}

test "a second click puts a piece down, and a click on a friend picks that up instead" {
  var hand = Hand()
  for name in ["d2", "d2", "d3", "d2", "b2"] { expect hand.click(spot(name)) is none }
  expect hand.click(spot("c3")) == step("b2", "c3")
}

test "the other side's pieces can't be picked up" {
  var hand = Hand()
  expect hand.drag(spot("d6"), spot("d5")) is none
}

test "a piece that's dropped off the squares goes back" {
  var hand = Hand()
  expect hand.drag(spot("a1"), each(geometry.foot(26), Point { x: -3.0, y: 40.0 })) is none
  expect hand.grip is none
}

test "a dragged pillar goes to the rim in the pointer's direction" {
  var hand = Hand()
  toward_north = each(geometry.foot(shadow.north), spot("d6"), Point { x: 4.5, y: -9.0 })
  expect hand.drag(geometry.foot(shadow.west), toward_north) == :pillar(shadow.north)
}

test "a pillar that was picked up by a click is put back by a click off the rim" {
  var hand = Hand()
  expect hand.click(geometry.foot(shadow.west)) is none and hand.grip == :pillar
  expect hand.click(spot("b5")) is none and hand.grip is none
}

test "a release after the hand has let go does nothing" {
  var hand = Hand()
  hand.press_down(start, spot("d2"))
  hand.let_go()
  expect hand.release(start, spot("d3")) is none
}

test "every part of a rim tile stands for its own post" {
  post = each(0..shadow.post_count)
  expect geometry.foot(post).shifted(each(-0.49, 0.49), each(-0.49, 0.49)).nearest_post() == post
}
