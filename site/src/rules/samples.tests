// Simple charts and courses for the rules' tests, whose answers can be worked out by hand.
import ./chart { Chart, Limit, Point, cell_count, cell_miles, center_of }
import ./course { Course }

// Points from west to east along one line, a cell apart.
pub fn eastward(cells: Int, y: Int = 100) -> List<Point> {
  List.filled_by(cells + 1, i => Point { x: i * cell_miles, y })
}

// A chart with a zone from north to south, over these columns.
pub fn banded(from: Int, to: Int, limit: Limit) -> Chart {
  var banded = Chart.blank()
  for cell in 0..cell_count {
    if from <= center_of(cell).x / cell_miles < to { banded.limits[cell] = limit }
  }

  banded
}
