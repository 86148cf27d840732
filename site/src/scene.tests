import ./grid { at }
import ./helpers { board_with }

test "a capturing piece slides onto its prey, which shrinks away, and then all is still" {
  var scene = Scene(board_with("c4", "c3 g7"))
  after = board_with("c3", "g7")
  scene.advance(after, 0.05)
  expect scene.shrinking.map(sprite => (sprite.square, sprite.side)) == [(at("c3"), Side.crosses)]
  expect scene.sprites.any(sprite => sprite.side == :rings and 4.5 < sprite.at.y < 5.5)

  for _ in 0..20 { scene.advance(after, 0.05) }
  expect scene == Scene(after)
}

test "the pillar takes the short way past the first corner" {
  var scene = Scene(board_with("a1", "g7", pillar: 30))
  for _ in 0..20 {
    scene.advance(board_with("a1", "g7", pillar: 2), 0.05)
    place = geometry.along_rim(scene.pillar)
    expect place.x <= 2.5 and place.y <= 2.5
  }

  expect geometry.along_rim(scene.pillar) == Point { x: 2.5, y: 0.5 }
}
