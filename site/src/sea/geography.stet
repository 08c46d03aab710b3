// The shape of the ocean. Ships and whales steer by the same formula that the shaders draw.
import shading { Vec2, noise, saturate, vec2 }
import ../rules/chart { Cell, Point, cell_count, cell_miles, center_of }
import ./curves { distance_to_segment }

// Land is built from thick strokes, whose edges are then roughened.
data Ridge { from: Vec2, to: Vec2, radius: F32 }

fn ridge(x1: F32, y1: F32, x2: F32, y2: F32, radius: F32) -> Ridge {
  Ridge { from: vec2(x1, y1), to: vec2(x2, y2), radius }
}

const ridges: [Ridge; _] = [
  // The western continent, from north to south.
  ridge(-1900, -900, -1800, 900, 2050),
  ridge(-1850, 1500, -1900, 3400, 2030),
  ridge(100, 60, 500, 230, 230),
  ridge(180, 1130, 500, 1520, 80),
  ridge(0, 2330, 420, 2540, 250),
  // The northern shore, and the chain of islands that leads to it.
  ridge(1500, -1250, 3000, -1150, 1330),
  ridge(2360, 120, 2160, 420, 90),
  ridge(850, 330, 1010, 385, 44),
  ridge(1190, 410, 1320, 415, 40),
  ridge(1500, 385, 1540, 370, 36),
  // The eastern continent.
  ridge(5450, -400, 5400, 800, 2050),
  ridge(5450, 1500, 5480, 3400, 2030),
  ridge(3400, 180, 3080, 260, 190),
  ridge(3500, 1230, 3140, 1390, 135),
  ridge(3550, 2420, 3220, 2590, 230),
  // The islands in the middle.
  ridge(1660, 1160, 1890, 1270, 112),
  ridge(2130, 1430, 2150, 1450, 40),
  ridge(1410, 1040, 1420, 1045, 32),
  ridge(2660, 800, 2720, 940, 64),
  // The islands in the south.
  ridge(1260, 2080, 1450, 2150, 82),
  ridge(1640, 2230, 1660, 2240, 36),
  ridge(2290, 2090, 2430, 2000, 66),
  ridge(2590, 1890, 2600, 1880, 32),
]

// Noise at five scales, from -0.5 to 0.5. Each is turned as well as shrunk, which hides its grid.
pub fn roughness(at: Vec2) -> F32 {
  var sum: F32 = 0, weight: F32 = 0.5, place = at
  for _ in 0..5 {
    sum += (noise(place) - 0.5) * weight
    weight *= 0.52
    place = place.rotate(vec2(1.7, 1.2)) + 7.3
  }

  sum
}

// Roughly the miles to the nearest coast, which are negative on land.
pub fn offshore(at: Vec2) -> F32 {
  bent = at + vec2(roughness(at / 230 + 3), roughness(at / 230 + 40)) * 300
  var nearest: F32 = 9999
  for land in ridges {
    // Strokes that come close are blended, so that they meet in a bay and not in a crease.
    distance = distance_to_segment(bent, land.from, land.to) - land.radius
    overlap = saturate(1 - (distance - nearest).abs() / 120)
    nearest = min(nearest, distance) - overlap * overlap * 30
  }

  nearest + roughness(at / 110) * 120 + 10
}

pub fn place_of(point: Point) -> Vec2 { vec2(F32(point.x), F32(point.y)) }

// The nearest point on the chart.
pub fn point_at(at: Vec2) -> Point {
  Point {
    x: at.x.round().to_int_clamped(0, chart.width - 1),
    y: at.y.round().to_int_clamped(0, chart.height - 1),
  }
}

pub fn cell_at(at: Vec2) -> Cell { point_at(at).cell() }

pub fn middle_of(cell: Cell) -> Vec2 { place_of(center_of(cell)) }

// How far offshore each cell is.
pub fn soundings() -> List<F32> {
  List.filled_by(cell_count, cell => offshore(middle_of(cell)))
}

// A cell on the shore has some water, but not at its middle. One that has only a corner of surf,
// which is less than about a twentieth of it, counts as land.
pub type CellKind = land | shore | sea

// A cell whose middle is this many miles inland has no water, so it needn't be sampled.
const far_inland: F32 = 80

// A cell is sampled in a square grid. Three of its 64 samples are about a twentieth.
const samples_across = 8
const fewest_wet_samples = 3

pub fn cell_kinds() -> List<CellKind> { List.filled_by(cell_count, kind_of) }

fn kind_of(cell: Cell) -> CellKind {
  miles = offshore(middle_of(cell))
  if miles > 0 { return :sea }
  if miles < -far_inland { return :land }
  if samples_in(cell).count(at => offshore(at) > 0) >= fewest_wet_samples { :shore } else { :land }
}

fn samples_in(cell: Cell) -> List<Vec2> {
  spacing = F32(cell_miles) / F32(samples_across)
  northwest = middle_of(cell) - (F32(cell_miles) - spacing) / 2
  List.filled_by(samples_across * samples_across, i => {
    northwest + vec2(F32(i % samples_across), F32(i / samples_across)) * spacing
  })
}
