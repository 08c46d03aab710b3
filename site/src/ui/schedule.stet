// One service's plan, in the terms that the panel shows it in.
import fields
import ../rules/course { hour }
import ../rules/plan { Plan }
import ../rules/service { Service }
import ../rules/ship { Ship }
import ../rules/timetable { Timetable, Way }
import ../rules/voyage { Time }
import ../sea/calendar { weekday_at }
import ../sea/lines { Line }

// A part of the round trip that's sailed at one speed, in hours from its start.
pub data Span { from: F64, to: F64, knots: F32 }

// `knots` is the leg's top speed, and `spare` is the hours beyond the fewest that it could take.
pub data LegRow { key label: Text, leaves: Text, hours: Int, spare: Int, knots: Text }
pub LegRow is fields.Fields

// `cost` is in thousands of dollars, and is none for a route that misses its port times.
pub data RouteRow { ways: Text, miles: Int, cost: Int?, is_taken: Bool }
pub RouteRow is fields.Fields

// `ship_hours` says how far round each ship is.
pub data Schedule {
  key line: Line,
  weeks: Int,
  extra_ships: Int,
  ways: List<Way>,
  spans: List<Span>,
  ship_hours: List<F64>,
  legs: List<LegRow>,
  routes: List<RouteRow>,
}

pub fn Schedule.of(line: Line, service: Service, now: Time) -> Schedule {
  timetable = service.plan.timetable
  Schedule {
    line,
    weeks: timetable.weeks,
    extra_ships: service.fleet.size - line.usual_weeks,
    ways: timetable.route.map(leg => leg.way),
    spans: spans(timetable),
    ship_hours: service.fleet.map(ship => hours_round(ship, timetable, now)),
    legs: List.filled_by(timetable.route.size, leg => leg_row(line, timetable, leg)),
    routes: route_rows(service.plan),
  }
}

fn spans(timetable: Timetable) -> List<Span> {
  var found = List<Span>()
  for i, leg in timetable.route {
    cruising = timetable.pace(i)
    var from = F64(timetable.departure(i))
    for stretch in leg.course.stretches {
      to = from + F64(stretch.seconds(cruising)) / F64(hour)
      knots = 3600 / F32(stretch.pace(cruising))
      if found.last() is some(last) and last.to == from and last.knots == knots {
        found[found.size - 1].to = to
      } else {
        found.push(Span { from, to, knots })
      }

      from = to
    }
  }

  found
}

// A ship that's waiting in port stays at the start of its next leg.
fn hours_round(ship: Ship, timetable: Timetable, now: Time) -> F64 {
  to_go = F64(ship.voyage.arrives() - now) / F64(hour)
  start = if ship.is_at_sea(now) or ship.leg == 0 {
    timetable.departure(ship.leg)
  } else {
    timetable.arrival(ship.leg - 1)
  }

  max(F64(timetable.arrival(ship.leg)) - to_go, F64(start))
}

fn leg_row(line: Line, timetable: Timetable, leg: Size) -> LegRow {
  fastest = timetable.route[leg].course.stretches
      .map(stretch => stretch.pace(timetable.pace(leg)))
      .min()
    else panic("a course has a stretch")
  LegRow {
    label: line.destination(leg).label,
    leaves: weekday_at((line.first_hour + timetable.departure(leg)) * hour).first_bytes(3),
    hours: timetable.hours[leg],
    spare: timetable.hours[leg] - timetable.route[leg].least_hours(),
    knots: (3600 / F64(fastest)).to_fixed(1),
  }
}

fn route_rows(plan: Plan) -> List<RouteRow> {
  List.filled_by(plan.routes.size, i => RouteRow {
    ways: plan.routes[i].map(leg => leg.way.name).join(", "),
    miles: plan.routes[i].sum(leg => leg.course.mileage.total()),
    cost: plan.prices[i].map(dollars => (dollars + 500).floor_div(1000)),
    is_taken: i == plan.chosen,
  })
}
