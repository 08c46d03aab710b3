import ../rules/chart { Chart }
import ../sea/geography { cell_at, cell_kinds }
import ../sea/marks { cells_along }

fn painted(from: Vec2, to: Vec2, radius: F32, limit: Limit = :slow) -> List<Limit> {
  var limits = Chart.blank().limits
  for cell in cells_along(from, to, radius) { limits[cell] = limit }
  limits
}

test "a whole stroke is all shaded, even where it runs over an island" {
  limits = painted(vec2(700, 1250), vec2(2200, 1250), 115)
  expect SplitZones.of(limits, cell_kinds()) == SplitZones { shaded: limits, tiles: [] }
}

test "a zone on land has no tiles, and one that just reaches the water has" {
  expect SplitZones.of(painted(vec2(20, 1900), vec2(20, 1900), 115), cell_kinds()).tiles == []
  expect SplitZones.of(painted(vec2(50, 1900), vec2(50, 1900), 115), cell_kinds()).tiles != []
}

test "one cell in a zone of the other limit is a tile, and isn't shaded" {
  (middle, (outer, inner)) = (vec2(1000, 1400), each((Limit.slow, Limit.gentle), (:gentle, :slow)))
  var limits = painted(middle, middle, 200, limit: outer)
  limits[cell_at(middle)] = inner
  zones = SplitZones.of(limits, cell_kinds())
  limits[cell_at(middle)] = :open
  expect zones == SplitZones { shaded: limits, tiles: [(cell_at(middle), inner)] }
}
