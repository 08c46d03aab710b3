import ./samples { banded, leg }

fn timetable(route: Route, weeks: Weeks) -> Timetable {
  Timetable.of(route, weeks) else panic("it should fit")
}

// Each leg is 2,400 miles, and two weeks less two days in port leave 288 hours at sea.
test "equal legs share the spare hours equally" {
  shared = timetable([leg(75), leg(75)], 2)
  expect shared.hours == [144, 144]
  expect shared.pace(0) == 216
  expect (shared.arrival(0), shared.departure(1), shared.arrival(1)) == (144, 168, 312)
  expect shared.fuel_tonnes() == 800
  expect shared.cost() == 480_000
}

test "a laden leg is given more hours, and the light one makes up the time" {
  shared = timetable([leg(75, load: 130), leg(75, load: 70)], 2)
  expect shared.hours == [159, 129]
}

// The 21 stretches that touch the zone take 67 hours, which leaves 221 for the other 4,128 miles.
test "a slow zone on one leg speeds up the other" {
  shared = timetable([leg(75, banded(10, 30, :slow)), leg(75)], 2)
  expect shared.hours == [160, 128]
  expect (shared.pace(0) - shared.pace(1)).abs() <= 2
}

// Flat out, 3,136 miles take 143 hours, 3,168 take 145, and the two stays take 48.
test "a route fits with no hour to spare, and not with one too few" {
  expect timetable([leg(98), leg(99)], 2).hours == [143, 145]
  expect Timetable.of([leg(99), leg(99)], 2) is none
}

test "hours that no leg can use are still in the timetable" {
  expect timetable([leg(2), leg(2)], 1).hours == [60, 60]
}

test "each mile in a lane earns the rebate" {
  var chart = banded(0, 0, :open)
  chart.is_lane.fill(true)
  expect timetable([leg(75, chart), leg(75)], 2).cost() == 480_000 - 2400 * 80
}

type Cells = Int where 30 <= it <= 100
type Load = Int where 60 <= it <= 140
type Columns = Int where 0 <= it <= 30

test "no other way to divide the hours saves 1% of the fuel" (
  out: (Cells, Load),
  back: (Cells, Load),
  zone: Columns,
) {
  route: Route = [leg(out.0, banded(0, zone, :slow), out.1), leg(back.0, load: back.1)]
  weeks = least_hours(route).ceil_div(week_hours)
  at_sea = weeks * week_hours - 48
  shared = timetable(route, weeks)
  for first in route[0].least_hours()..=at_sea - route[1].least_hours() {
    other = Timetable { route, weeks, hours: [first, at_sea - first] }
    expect shared.fuel_tonnes() * 99 / 100 <= other.fuel_tonnes()
  }
}
