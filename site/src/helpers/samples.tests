// Simple charts and courses for the rules' tests, whose answers can be worked out by hand.
import ../rules/chart { Chart, Limit, Point, cell_count, cell_miles, center_of }
import ../rules/clock { hour }
import ../rules/course { Course }
import ../rules/ship { Ship }
import ../rules/shipping { Shipping }
import ../rules/timetable { Leg, Timetable, Way }

// Points from west to east along one line, a cell apart.
pub fn eastward(cells: Int, y: Int = 100) -> List<Point> {
  List.filled_by(cells + 1, i => Point { x: i * cell_miles, y })
}

// A chart with a zone from north to south, over these columns.
pub fn banded(from: Int, to: Int, limit: Limit) -> Chart {
  var banded = Chart.blank()
  for cell in 0..cell_count {
    if from <= center_of(cell).x / cell_miles < to { banded.limits[cell] = limit }
  }

  banded
}

// A straight leg of so many cells, with a day in port at its end.
pub fn leg(cells: Int, chart: Chart = Chart.blank(), load: Size = 100, way: Way = :direct) -> Leg {
  Leg { course: Frozen.of(Course.survey(eastward(cells), chart)), way, load, stay: 24 }
}

pub data Departure { service: Size, leg: Size, time: Int }

// Each time that a ship would leave a port in the coming weeks, by service, leg and time.
pub fn departures_ahead(shipping: Shipping, weeks: Int) -> List<Departure> {
  var ahead = copy shipping, found = List<Departure>()
  for _ in 0..weeks * 168 {
    for i, service in ahead.services {
      for ship in service.ships() {
        // A voyage that's planned again at sea begins where the ship is, which isn't a port.
        port = service.plan.timetable.route[ship.leg].course.stretches[0].from
        is_from_port = ship.voyage.course.stretches[0].from == port
        if is_from_port and ahead.now <= ship.voyage.departs < ahead.now + hour {
          found.push(Departure { service: i, leg: ship.leg, time: ship.voyage.departs })
        }
      }
    }

    ahead.advance(hour)
  }

  found.sorted_by(departure => (departure.service, departure.leg, departure.time))
}

// Whether any of its voyage is faster than the timetable's speed in open water.
pub fn hurries(ship: Ship, timetable: Timetable) -> Bool {
  voyage = ship.voyage
  voyage.course.stretches.any(stretch => stretch.pace(voyage.cruising) < timetable.pace(ship.leg))
}

// The kilograms that a leg burns if it's given these hours.
pub fn burned(leg: Leg, hours: Int) -> Int {
  mileage = leg.course.mileage
  mileage.fuel_kilograms(mileage.pace_for(hours * hour)) * leg.load / 100
}

// The least that any division of the timetable's hours could burn. It tries them all, a leg at a
// time: `best[n]` is the least that the legs so far can burn with n spare hours among them.
pub fn least_burned(timetable: Timetable) -> Int {
  spare = timetable.weeks * 168 - timetable.route.sum(leg => leg.least_hours() + leg.stay)
  var best = List.filled(spare + 1, 0)
  for leg in timetable.route {
    burns = List.filled_by(spare + 1, given => burned(leg, leg.least_hours() + given))
    for total in reverse 0..spare + 1 {
      var least = best[total] + burns[0]
      for given in 1..=total { least = min(least, best[total - given] + burns[given]) }
      best[total] = least
    }
  }

  best[spare]
}

// How much of a timetable's fuel the best division of its hours would save, in hundredths of 1%.
pub fn waste_of(timetable: Timetable) -> Int {
  var actual = 0
  for i, leg in timetable.route { actual += burned(leg, timetable.hours[i]) }
  ((actual - least_burned(timetable)) * 10_000).ceil_div(actual)
}
