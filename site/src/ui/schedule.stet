// One service's plan, in the terms that the panel shows it in.
import fields
import ../rules/clock { Time, hour }
import ../rules/plan { Plan }
import ../rules/service { Service }
import ../rules/ship { Ship }
import ../rules/timetable { Timetable, Way }
import ../rules/voyage { Voyage }
import ../sea/calendar { weekday_at }
import ../sea/lines { Line }
import ../sea/motion { knots_at }

// A part of the round trip that's sailed at one speed, in hours from its start.
pub data Span { from: F64, to: F64, knots: F32 }

// `knots` is the leg's top speed, and `spare` is the hours beyond the fewest that it could take.
pub data LegRow { key label: Text, leaves: Text, hours: Int, spare: Int, knots: Text }
pub LegRow is fields.Fields

// `cost` is in thousands of dollars, and is none for a route that misses its port times.
pub data RouteRow { ways: Text, miles: Int, cost: Int?, is_taken: Bool }
pub RouteRow is fields.Fields

// `ship_hours` says how far round each ship is.
pub data Schedule {
  key line: Line,
  weeks: Int,
  extra_ships: Int,
  ways: List<Way>,
  spans: List<Span>,
  ship_hours: List<F64>,
  legs: List<LegRow>,
  routes: List<RouteRow>,
}

pub fn Schedule.of(line: Line, service: Service, now: Time) -> Schedule {
  timetable = service.plan.timetable
  Schedule {
    line,
    weeks: timetable.weeks,
    extra_ships: service.fleet.size - line.usual_weeks,
    ways: timetable.route.map(leg => leg.way),
    spans: spans(timetable),
    ship_hours: service.fleet.map(ship => hours_round(ship, timetable, now)),
    legs: List.filled_by(timetable.route.size, leg => leg_row(line, timetable, leg)),
    routes: route_rows(service.plan),
  }
}

fn spans(timetable: Timetable) -> List<Span> {
  var found = List<Span>()
  for i, leg in timetable.route {
    cruising = timetable.pace(i)
    var from = F64(timetable.departure(i))
    for stretch in leg.course.stretches {
      to = from + F64(stretch.seconds(cruising)) / F64(hour)
      knots = knots_at(stretch.pace(cruising))
      if found.last() is some(last) and last.to == from and last.knots == knots {
        found[found.size - 1].to = to
      } else {
        found.push(Span { from, to, knots })
      }

      from = to
    }
  }

  found
}

// The hour at which the timetable has a ship where this one is, however early or late it may be.
fn hours_round(ship: Ship, timetable: Timetable, now: Time) -> F64 {
  var hours = F64(timetable.departure(ship.leg))
  if not ship.is_at_sea(now) {
    stay = if ship.leg == 0 { 0 } else { timetable.route[ship.leg - 1].stay }
    return hours - min(F64(ship.voyage.departs - now) / F64(hour), F64(stay))
  }

  // The ship may be on an older course, so this goes by the miles that it has left.
  (course, cruising) = (timetable.route[ship.leg].course, timetable.pace(ship.leg))
  var made_good = F64(course.mileage.total()) - miles_to_go(ship.voyage, now)
  for stretch in course.stretches {
    hours += made_good.clamp(0, F64(stretch.miles)) * F64(stretch.pace(cruising)) / F64(hour)
    made_good -= F64(stretch.miles)
  }

  hours
}

fn miles_to_go(voyage: Voyage, now: Time) -> F64 {
  progress = voyage.progress(now)
  ahead = voyage.course.stretches[progress.index..]
  F64(ahead.sum(stretch => stretch.miles))
    - F64(ahead[0].miles * progress.done) / F64(progress.seconds)
}

// A leg's top speed, to the nearest tenth of a knot.
pub fn tenths_of_knots(timetable: Timetable, leg: Size) -> Int {
  fastest = timetable.route[leg].course.stretches
      .map(stretch => stretch.pace(timetable.pace(leg)))
      .min()
    else panic("a course has a stretch")
  (10 * hour + fastest / 2) / fastest
}

fn leg_row(line: Line, timetable: Timetable, leg: Size) -> LegRow {
  tenths = tenths_of_knots(timetable, leg)
  LegRow {
    label: line.destination(leg).label,
    leaves: weekday_at((line.first_hour + timetable.departure(leg)) * hour).first_bytes(3),
    hours: timetable.hours[leg],
    spare: timetable.hours[leg] - timetable.route[leg].least_hours(),
    knots: "{tenths / 10}.{tenths % 10}",
  }
}

fn route_rows(plan: Plan) -> List<RouteRow> {
  List.filled_by(plan.routes.size, i => RouteRow {
    ways: plan.routes[i].map(leg => leg.way.label).join(", "),
    miles: plan.routes[i].sum(leg => leg.course.mileage.total()),
    cost: plan.prices[i].map(dollars => (dollars + 500).floor_div(1000)),
    is_taken: i == plan.chosen,
  })
}
