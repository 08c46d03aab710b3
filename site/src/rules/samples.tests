// Simple charts and courses for the rules' tests, whose answers can be worked out by hand.
import ./chart { Chart, Limit, Point, cell_count, cell_miles, center_of }
import ./course { Course, hour }
import ./shipping { Shipping }
import ./timetable { Leg, Way }

// Points from west to east along one line, a cell apart.
pub fn eastward(cells: Int, y: Int = 100) -> List<Point> {
  List.filled_by(cells + 1, i => Point { x: i * cell_miles, y })
}

// A chart with a zone from north to south, over these columns.
pub fn banded(from: Int, to: Int, limit: Limit) -> Chart {
  var banded = Chart.blank()
  for cell in 0..cell_count {
    if from <= center_of(cell).x / cell_miles < to { banded.limits[cell] = limit }
  }

  banded
}

// A straight leg of so many cells, with a day in port at its end.
pub fn leg(cells: Int, chart: Chart = Chart.blank(), load: Size = 100, way: Way = :direct) -> Leg {
  Leg { course: Frozen.of(Course.survey(eastward(cells), chart)), way, load, stay: 24 }
}

pub data Departure { service: Size, leg: Size, time: Int }

// Each time that a ship would leave a port in the coming weeks, by service, leg and time.
pub fn departures_ahead(shipping: Shipping, weeks: Int) -> List<Departure> {
  var ahead = copy shipping, found = List<Departure>()
  for _ in 0..weeks * 168 {
    for i, service in ahead.services {
      for ship in service.ships() {
        // A voyage that's planned again at sea begins where the ship is, which isn't a port.
        port = service.plan.timetable.route[ship.leg].course.stretches[0].from
        is_from_port = ship.voyage.course.stretches[0].from == port
        if is_from_port and ahead.now <= ship.voyage.departs < ahead.now + hour {
          found.push(Departure { service: i, leg: ship.leg, time: ship.voyage.departs })
        }
      }
    }

    ahead.advance(hour)
  }

  found.sorted_by(departure => (departure.service, departure.leg, departure.time))
}
