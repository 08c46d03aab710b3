import ../rules/chart { Chart }
import ../sea/geography { cell_at, grounds }
import ../sea/marks { cells_along }

fn painted(from: Vec2, to: Vec2, radius: F32, limit: Limit = :slow) -> List<Limit> {
  var limits = Chart.blank().limits
  for cell in cells_along(from, to, radius) { limits[cell] = limit }
  limits
}

test "a whole stroke is all shaded, even where it runs over an island" {
  limits = painted(vec2(700, 1250), vec2(2200, 1250), 115)
  expect Parts.of(limits, grounds()) == Parts { shaded: limits, tiles: [] }
}

test "a zone on land has no tiles, and one that just reaches the water has" {
  expect Parts.of(painted(vec2(20, 1900), vec2(20, 1900), 115), grounds()).tiles == []
  expect Parts.of(painted(vec2(50, 1900), vec2(50, 1900), 115), grounds()).tiles != []
}

test "one cell in a zone of the other limit is a tile, and isn't shaded" {
  (middle, (outer, inner)) = (vec2(1000, 1400), each((Limit.slow, Limit.gentle), (:gentle, :slow)))
  var limits = painted(middle, middle, 200, limit: outer)
  limits[cell_at(middle)] = inner
  parts = Parts.of(limits, grounds())
  limits[cell_at(middle)] = :open
  expect parts == Parts { shaded: limits, tiles: [(cell_at(middle), inner)] }
}
