import ./grid { at }

test "strength adds up the differences from the eight tiles around" {
  light = Light { floor: :mach, pillar: shadow.west }

  // a1 has three tiles of tone 6 around it, two of 7 and three of 8.
  expect light.strength(at("a1")) == 3 * -1 + 2 * -2 + 3 * -3

  // g1 has three of tone 8, two of 9 and three of 6, and the shadow covers the three above it.
  expect light.strength(at("g1")) == 3 * -3 + 2 * -4 + 3 * -1 + 3 * 5
}

test "each shaded tile around a piece adds five, and the one under it adds nothing" {
  light = Light { floor: :adelson, pillar: shadow.west }
  expect light.strength(at("c1")) == -16
  expect light.strength(at("c2")) == -16 + 3 * 5
  expect light.strength(at("c3")) == -16 + 5 * 5
  expect light.strength(at("c4")) == -16 + 8 * 5
}

test "with the pillar in the west, both halves of every floor are as strong" {
  light = Light { floor: each(Floor.all), pillar: shadow.west }
  for across in 1..=7 {
    for down in 1..=3 {
      (near, far) = (grid.tile_at(across, 8 - down), grid.tile_at(across, down))
      expect light.strength(near) == light.strength(far)
    }
  }
}
