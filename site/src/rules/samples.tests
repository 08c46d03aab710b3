// Simple charts and courses for the rules' tests, whose answers can be worked out by hand.
import ./chart { Chart, Limit, Point, cell_count, cell_miles, center_of }
import ./course { Course }
import ./timetable { Leg, Way }

// Points from west to east along one line, a cell apart.
pub fn eastward(cells: Int, y: Int = 100) -> List<Point> {
  List.filled_by(cells + 1, i => Point { x: i * cell_miles, y })
}

// A chart with a zone from north to south, over these columns.
pub fn banded(from: Int, to: Int, limit: Limit) -> Chart {
  var banded = Chart.blank()
  for cell in 0..cell_count {
    if from <= center_of(cell).x / cell_miles < to { banded.limits[cell] = limit }
  }

  banded
}

// A straight leg of so many cells, with a day in port at its end.
pub fn leg(cells: Int, chart: Chart = Chart.blank(), load: Size = 100, way: Way = :direct) -> Leg {
  Leg { course: Frozen.of(Course.survey(eastward(cells), chart)), way, load, stay: 24 }
}
