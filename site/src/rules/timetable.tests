import ../helpers/samples { banded, leg, waste_of }
import ./chart { Limit, Point }

fn timetable(route: Route, weeks: Weeks) -> Timetable {
  Timetable.of(route, weeks) else panic("it should fit")
}

// Each leg is 2,400 miles, and two weeks less two days in port leave 288 hours at sea.
test "equal legs share the spare hours equally" {
  shared = timetable([leg(75), leg(75)], 2)
  expect shared.hours == [144, 144]
  expect shared.pace(0) == 216
  expect (shared.arrival(0), shared.departure(1), shared.arrival(1)) == (144, 168, 312)
  expect shared.fuel_tonnes() == 800
  expect shared.cost() == 480_000
}

test "a laden leg is given more hours, and the light one makes up the time" {
  shared = timetable([leg(75, load: 130), leg(75, load: 70)], 2)
  expect shared.hours == [159, 129]
}

// The 21 stretches that touch the zone take 67 hours, which leaves 221 for the other 4,128 miles.
test "a slow zone on one leg speeds up the other" {
  shared = timetable([leg(75, banded(10, 30, :slow)), leg(75)], 2)
  expect shared.hours == [160, 128]
  expect (shared.pace(0) - shared.pace(1)).abs() <= 2
}

// Flat out, 3,136 miles take 143 hours, 3,168 take 145, and the two stays take 48.
test "a route fits with no hour to spare, and not with one too few" {
  expect timetable([leg(98), leg(99)], 2).hours == [143, 145]
  expect Timetable.of([leg(99), leg(99)], 2) is none
}

test "hours that no leg can use are still in the timetable" {
  expect timetable([leg(2), leg(2)], 1).hours == [60, 60]
}

test "each mile in a lane earns the rebate" {
  var chart = banded(0, 0, :open)
  chart.is_lane.fill(true)
  expect timetable([leg(75, chart), leg(75)], 2).cost() == 480_000 - 2400 * 80
}

type Cells = Int where 30 <= it <= 100
type Load = Int where 60 <= it <= 140
type Columns = Int where 0 <= it <= 30

test "no other way to divide the hours saves 1% of the fuel" (
  out: (Cells, Load),
  back: (Cells, Load),
  zone: Columns,
) {
  route: Route = [leg(out.0, banded(0, zone, :slow), out.1), leg(back.0, load: back.1)]
  weeks = least_hours(route).ceil_div(week_hours)
  at_sea = weeks * week_hours - 48
  shared = timetable(route, weeks)
  for first in route[0].least_hours()..=at_sea - route[1].least_hours() {
    hours = [first, at_sea - first]
    other = Timetable { route, weeks, hours, paces: paces_for(route, hours) }
    expect shared.fuel_tonnes() * 99 / 100 <= other.fuel_tonnes()
  }
}

// A leg starts at the west of the chart, in a zone that may cover none of it, or all.
type LegCells = Int where 24 <= it <= 110
type ZoneColumns = Int where 0 <= it <= 112
data SampleLeg { cells: LegCells, load: Load, zone: ZoneColumns, limit: Limit }
type MoreLegs = List<SampleLeg> where it.size <= 2

test "on trips of two, three or four legs, the best division saves less than 1% of the fuel" (
  legs: [SampleLeg; 2],
  more: MoreLegs,
  has_extra_week: Bool,
) {
  route = Route((legs + more).map(it => leg(it.cells, banded(0, it.zone, it.limit), it.load)))
  weeks = least_hours(route).ceil_div(week_hours) + if has_extra_week { 1 } else { 0 }
  expect waste_of(timetable(route, weeks)) < 100
}

fn slow_then_open(slow: Int, open: Int, load: Size) -> Leg {
  points = [2048 - slow, 2048, 2048 + open].map(x => Point { x, y: 100 })
  course = Course.survey(points, banded(0, 64, :slow))
  Leg { course: Frozen.of(course), way: :direct, load, stay: 18 }
}

// These are Monsoon's legs on a chart that can be painted. Only the start of another hour is worth
// much on the first leg, whose 26 open miles are soon no faster than the rest.
test "a leg that's nearly all slow isn't given an hour that another could use better" {
  route: Route = [
    slow_then_open(798, 26, 85), slow_then_open(790, 1146, 90), slow_then_open(1980, 658, 115),
  ]
  expect waste_of(timetable(route, 3)) < 100
}
