import test_tabs { open_tab, wait }
import ./geometry
import ./grid
import ./playing { color, piece_gray }

with test_tabs

test "all twenty pieces are painted exactly the same gray" {
  tab = open_tab("/")
  wait(100ms)
  for square in rules.opening(:vasarely).board.occupied() {
    expect color(tab, geometry.center(square).shifted(-0.2, 0.0)) == piece_gray
  }
}

test "each tile is drawn in the tone that the rules count" {
  tab = open_tab("/")
  wait(100ms)
  light = rules.opening(:vasarely).board.light
  for tile in 0..grid.tile_count {
    expect color(tab, geometry.center(tile).shifted(-0.42, -0.42)).g == 3 + 25 * light.tone(tile)
  }
}
