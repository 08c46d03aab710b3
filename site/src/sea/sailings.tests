// What becomes of the services' sailings when zones are tried and taken back.
import shading { vec2 }
import ../rules/course { hour }
import ../rules/samples { Departure, departures_ahead }
import ../rules/timetable { week }
import ./calendar { day, opening }
import ./lines { Line }
import ./marks { Marks, Stroke }
import ./world { World }

// The page as it opens, on a Monday, with the volunteers stood down.
fn opened() -> World {
  var world = World()
  world.set_watchers(false)
  world
}

// From the north coast to the south, just east of the gray whales.
fn band() -> Stroke {
  var stroke = Stroke(:zone(:slow), vec2(1000, 300), 115)
  stroke.extend(vec2(1000, 2400))
  stroke
}

fn whole_sea() -> Stroke { Stroke(:zone(:slow), vec2(1800, 1300), 3000) }

fn ships(world: World) -> Int { world.shipping.services.sum(service => service.fleet.size) }

fn ships_of(world: World, line: Line) -> Int { world.shipping.services[Int(line)].fleet.size }

// The days on which a line's ships begin a leg. The page opens on day 0.
fn days_of(departures: [Departure], line: Line, leg: Size) -> List<Int> {
  departures
    .filter(departure => departure.service == Int(line) and departure.leg == leg)
    .map(departure => (departure.time - opening) / day)
}

const wednesdays = List.filled_by(8, i => 2 + 7 * i)
const thursdays = List.filled_by(8, i => 3 + 7 * i)

test "a band that's painted and undone five times leaves Meridian's weekly sailings" {
  var world = opened()
  marks = copy world.marks
  for _ in 0..5 {
    world.apply(band())
    expect ships_of(world, :meridian) == 3
    world.set_marks(marks)
  }

  expect ships_of(world, :meridian) == 2
  departures = departures_ahead(world.shipping, 8)
  expect days_of(departures, :meridian, 0) == wednesdays
  expect days_of(departures, :meridian, 2) == thursdays
}

test "slowing the whole sea and taking it back loses no departure" {
  var world = opened()
  (marks, untouched) = (copy world.marks, departures_ahead(world.shipping, 8))
  for _ in 0..each(1, 3) {
    world.apply(whole_sea())
    expect ships(world) == 33
    world.set_marks(marks)
  }

  departures = departures_ahead(world.shipping, 8)
  expect (ships(world), departures.size) == (18, 168)
  expect departures == untouched
  expect days_of(departures, :aurora, 0)[0] == 0
}

test "clearing a slow sea and undoing that loses no departure" {
  var world = opened()
  world.apply(whole_sea())
  world.advance(8 * week)
  (marks, uncleared) = (copy world.marks, departures_ahead(world.shipping, 8))
  world.set_marks(Marks())
  expect ships(world) == 18
  world.set_marks(marks)

  departures = departures_ahead(world.shipping, 8)
  expect (ships(world), departures.size) == (33, 168)
  expect departures == uncleared
}

test "a band that's left in place gives Meridian a third ship, and it still sails each week" {
  var world = opened()
  world.apply(band())
  expect ships_of(world, :meridian) == 3
  expect days_of(departures_ahead(world.shipping, 8), :meridian, 0) == wednesdays
}

test "a band that's tried ten times while the clock runs doesn't stop Meridian" {
  var world = opened()
  marks = copy world.marks
  for _ in 0..10 {
    world.apply(band())
    world.advance(14 * hour)
    world.set_marks(marks)
    world.advance(14 * hour)
  }

  // It's now the second Friday. The band has made ships late, but by no more than two days.
  sailings = days_of(departures_ahead(world.shipping, 8), :meridian, 0)
  expect sailings.size == 8
  for i, sailing in sailings { expect 0 <= sailing - (wednesdays[i] + 14) <= 2 }
}

test "slowing the whole sea for three hours at a time gives up only the ships that it added" {
  var world = opened()
  marks = copy world.marks
  for _ in 0..3 {
    world.apply(whole_sea())
    world.advance(3 * hour)
    world.set_marks(marks)
    expect world.shipping.services.all(service => service.leaving.is_empty())
    world.advance(3 * hour)
  }

  expect (ships(world), departures_ahead(world.shipping, 8).size) == (18, 168)
}
