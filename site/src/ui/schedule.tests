import ../helpers/samples { banded, eastward }
import ../rules/chart { Chart, Limit }
import ../rules/passage { Passage, Track }
import ../rules/shipping { Shipping }

// Each leg is 2,400 miles, of which 192 are slow. The way out has a detour of 3,520 miles.
fn aurora(now: Time) -> Schedule {
  direct = Track { way: :direct, points: eastward(75) }
  passages = [
    Passage {
      tracks: [direct, Track { way: :detour, points: eastward(110) }],
      load: 100,
      stay: 24,
    },
    Passage { tracks: [direct], load: 100, stay: 24 },
  ]

  Schedule.of(:aurora, Service(passages, 2, 0, banded(10, 15, :slow)), now)
}

test "each leg shows its day, its hours and its speed" {
  expect aurora(0).legs == [
    LegRow { label: "Norhaven", leaves: "Mon", hours: 144, spare: 24, knots: "17.7" },
    LegRow { label: "Kittiwake", leaves: "Mon", hours: 144, spare: 24, knots: "17.7" },
  ]
}

test "the spans change speed at the zone, and leave a gap for each port" {
  spans = aurora(0).spans
  expect spans.map(span => span.knots.to_fixed(0)) == ["18", "10", "18", "18", "10", "18"]
  expect spans.map(span => span.from.to_fixed(0)) == ["0", "16", "35", "168", "184", "203"]
}

test "a route that misses its port times has no cost" {
  expect aurora(0).routes == [
    RouteRow { ways: "direct, direct", miles: 4800, cost: 514, is_taken: true },
    RouteRow { ways: "detour, direct", miles: 5920, cost: none, is_taken: false },
  ]
}

expect aurora(50 * hour).ship_hours.map(hours => hours.to_fixed(0)) == ["50", "0"]

// At 8 knots, which is the slowest, a leg of 640 miles takes 80 of its 144 hours.
test "a ship that has only just left port is at the start of its leg, though it has time to spare" {
  passage = Passage { tracks: [Track { way: :direct, points: eastward(20) }], load: 100, stay: 24 }
  service = Service([passage, passage], 2, 0, Chart.blank())
  expect Schedule.of(:aurora, service, hour).ship_hours[0] == 1.0
}

type Cells = Int where 10 <= it <= 100
data Spell { zoned: Cells, limit: Limit, hours: u8 }

test "early or late, a marker is at the hour when the timetable has a ship in that place" (
  cells: Cells,
  spells: [Spell; 3],
) {
  passages = [eastward(cells), eastward(cells).reversed()].map(points => Passage {
    tracks: [Track { way: :direct, points }],
    load: 100,
    stay: 24,
  })

  var shipping = Shipping(Chart.blank())
  shipping.add_service(passages, 2, 0)
  for spell in spells {
    shipping.rechart(banded(0, spell.zoned, spell.limit), [passages])
    shipping.advance(Int(spell.hours) * hour)
    (service, now) = (shipping.services[0], shipping.now)
    timetable = service.plan.timetable
    for i, hours in Schedule.of(:aurora, service, now).ship_hours {
      ship = service.fleet[i]
      on_time = Ship(0, 0, ship.leg, 0, timetable).voyage
      marked = on_time.fix((hours * F64(hour)).round().to_int_clamped(0, 9999 * hour)).at
      expect marked.miles_to(ship.voyage.fix(now).at) <= 2
      if ship.leg == 1 { expect hours >= F64(timetable.arrival(0)) }
    }
  }
}
