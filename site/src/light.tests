import ./helpers { at }

test "strength adds up the differences from the eight tiles around" {
  light = Light { floor: :mach, pillar: shadow.west }

  // a1 has five tiles of tone 3 around it, and three of tone 4.
  expect light.strength(at("a1")) == 5 * 2 + 3 * 1

  // g1 has three of tone 9 and five of tone 10, and the shadow covers the three above it.
  expect light.strength(at("g1")) == 3 * -4 + 5 * -5 + 3 * 3
}

test "each shaded tile around a piece adds three, and the one under it adds nothing" {
  light = Light { floor: :adelson, pillar: shadow.west }
  expect light.strength(at("c1")) == -4
  expect light.strength(at("c2")) == -4 + 3 * 3
  expect light.strength(at("c3")) == -4 + 5 * 3
  expect light.strength(at("c4")) == -4 + 8 * 3
}

test "with the pillar in the west, both halves of every floor are as strong" {
  light = Light { floor: each(Floor.all), pillar: shadow.west }
  for across in 1..=7 {
    for down in 1..=3 {
      (near, far) = (grid.tile_at(across, 8 - down), grid.tile_at(across, down))
      expect light.strength(near) == light.strength(far)
    }
  }
}
