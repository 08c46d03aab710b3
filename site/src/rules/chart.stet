// The chart that every shipping line plans by. It's a grid of square cells, each of which has a
// speed limit and may be part of a lane. Distances are in nautical miles, and y runs south.

pub const columns = 112
pub const rows = 80
pub const cell_count = columns * rows
pub const cell_miles = 32
pub const width = columns * cell_miles
pub const height = rows * cell_miles

pub type Cell = Int where 0 <= it < cell_count
pub type Easting = Int where 0 <= it < width
pub type Southing = Int where 0 <= it < height
pub data Point { x: Easting, y: Southing }

// The bound is far beyond any voyage, and shows the prover that a course's times can't overflow.
pub type Miles = Int where 0 <= it <= 1_000_000_000

// Speeds are kept as a pace, in seconds to the mile, so that every time is a whole number. A larger
// pace is slower. These run from about 22 knots, which is flat out, down to 8.
pub const fastest_pace = 164
pub const slowest_pace = 450
pub type Pace = Int where fastest_pace <= it <= slowest_pace

// In open water, a ship is limited only by its engine.
pub table Limit | knots: Int | pace: Pace {
  open          | 22         | 164
  gentle        | 14         | 258
  slow          | 10         | 360
}

// A limit's pace is the fastest one that keeps to it.
claim every limit: Limit {
  (limit.pace - 1) * limit.knots < 3600 <= limit.pace * limit.knots
}

pub fn stricter(a: Limit, b: Limit) -> Limit {
  if a.knots <= b.knots { a } else { b }
}

pub fn Point.cell(self) -> Cell {
  claim 0 <= @x - result % columns * cell_miles < cell_miles
  claim 0 <= @y - result / columns * cell_miles < cell_miles

  @y / cell_miles * columns + @x / cell_miles
}

// It's none if that's off the chart.
pub fn cell_in(column: Int, row: Int) -> Cell? {
  if 0 <= column < columns and 0 <= row < rows { row * columns + column } else { none }
}

pub fn center_of(cell: Cell) -> Point {
  claim result.cell() == cell

  Point {
    x: cell % columns * cell_miles + cell_miles / 2,
    y: cell / columns * cell_miles + cell_miles / 2,
  }
}

// Whether it's in the rectangle that has these corners, as all of the line between them is.
pub fn Point.is_between(self, a: Point, b: Point) -> Bool {
  min(a.x, b.x) <= @x <= max(a.x, b.x) and min(a.y, b.y) <= @y <= max(a.y, b.y)
}

// The distance is rounded up, so that a ship never covers more water than its speed allows.
pub fn Point.miles_to(self, other: Point) -> Miles {
  spec squared = (@x - other.x) * (@x - other.x) + (@y - other.y) * (@y - other.y)
  claim result * result >= squared
  claim result == 0 or (result - 1) * (result - 1) < squared

  (across, down) = (@x - other.x, @y - other.y)
  var miles: Miles = 0
  while miles * miles < across * across + down * down { miles += 1 }
  miles
}

pub data Chart { limits: List<Limit>, is_lane: List<Bool> }
  where limits.size == cell_count and is_lane.size == cell_count

pub fn Chart.blank() -> Chart {
  Chart { limits: List.filled(cell_count, Limit.open), is_lane: List.filled(cell_count, false) }
}

pub fn Chart.limit_at(self, point: Point) -> Limit { @limits[point.cell()] }

// Some of the water in the rectangle that has these corners has this limit.
pub spec fn Chart.has_between(self, a: Point, b: Point, limit: Limit) -> Bool {
  any point: Point { point.is_between(a, b) and @limit_at(point) == limit }
}

// The strictest limit in the rectangle that has these corners.
pub fn Chart.limit_between(self, a: Point, b: Point) -> Limit {
  claim every point: Point {
    if point.is_between(a, b) { result.knots <= @limit_at(point).knots }
  }

  claim result == :open or @has_between(a, b, result)

  (left, right) = (min(a.x, b.x) / cell_miles, max(a.x, b.x) / cell_miles)
  (top, bottom) = (min(a.y, b.y) / cell_miles, max(a.y, b.y) / cell_miles)
  var strictest = Limit.open
  for row in top..=bottom {
    invariant every point: Point {
      if point.is_between(a, b) and point.y / cell_miles < row {
        strictest.knots <= @limit_at(point).knots
      }
    }

    along = @limit_along(row, left, right)
    prove every column in left..=right { @has_between(a, b, @limits[row * columns + column]) } by {
      spec x = max(column * cell_miles, min(a.x, b.x))
      spec y = max(row * cell_miles, min(a.y, b.y))
      prove Point { x, y }.is_between(a, b) and Point { x, y }.cell() == row * columns + column
    }

    strictest = stricter(strictest, along)
  }

  strictest
}

fn Chart.limit_along(self, row: Int, left: Int, right: Int) -> Limit {
  claim every cell in row * columns + left..=row * columns + right {
    result.knots <= @limits[cell].knots
  }

  claim result == :open or any column in left..=right { result == @limits[row * columns + column] }

  @limits[row * columns + left..row * columns + right + 1].min_by(limit => limit.knots) else :open
}
