// What becomes of the services' sailings when zones are tried and taken back.
import random
import shading { vec2 }
import ../helpers/haste { expect_no_needless_haste }
import ../helpers/samples { departures_ahead, hurries }
import ../helpers/strokes { anywhere, band, whole_sea }
import ../helpers/worlds { departures_of, opened, service_of }
import ../rules/chart { fastest_pace }
import ../rules/clock { day, hour, week }
import ../rules/ship { Ship }
import ./geography { point_at }
import ./lines { Line }
import ./marks { Marks, Pen, Stroke }
import ./world { World }

fn ships(world: World) -> Int { world.shipping.services.sum(service => service.fleet.size) }

fn ships_of(world: World, line: Line) -> Int { service_of(world, line).fleet.size }

// The page opens on day 0.
fn days_of(times: [Int]) -> List<Int> { times.map(time => time / day) }

const wednesdays = List.filled_by(8, i => 2 + 7 * i)
const thursdays = List.filled_by(8, i => 3 + 7 * i)

test "a band that's painted and undone five times leaves Meridian's weekly sailings" {
  var world = opened()
  marks = copy world.marks
  for _ in 0..5 {
    world.apply(band())
    expect ships_of(world, :meridian) == 3
    world.set_marks(marks)
  }

  expect ships_of(world, :meridian) == 2
  expect days_of(departures_of(world, :meridian, 8)) == wednesdays
  expect days_of(departures_of(world, :meridian, 8, leg: 2)) == thursdays
}

test "slowing the whole sea and taking it back loses no departure" {
  var world = opened()
  (marks, untouched) = (copy world.marks, departures_ahead(world.shipping, 8))
  for _ in 0..each(1, 3) {
    world.apply(whole_sea())
    expect ships(world) == 33
    world.set_marks(marks)
  }

  departures = departures_ahead(world.shipping, 8)
  expect (ships(world), departures.size) == (18, 168)
  expect departures == untouched
  expect days_of(departures_of(world, :aurora, 8))[0] == 0
}

test "clearing a slow sea and undoing that loses no departure" {
  var world = opened()
  world.apply(whole_sea())
  world.advance(8 * week)
  (marks, uncleared) = (copy world.marks, departures_ahead(world.shipping, 8))
  world.set_marks(Marks())
  expect ships(world) == 18
  world.set_marks(marks)

  departures = departures_ahead(world.shipping, 8)
  expect (ships(world), departures.size) == (33, 168)
  expect departures == uncleared
}

test "a band that's left in place gives Meridian a third ship, and it still sails each week" {
  var world = opened()
  world.apply(band())
  expect ships_of(world, :meridian) == 3
  expect days_of(departures_of(world, :meridian, 8)) == wednesdays
}

test "a band that's tried ten times while the clock runs doesn't stop Meridian" {
  var world = opened()
  marks = copy world.marks
  for _ in 0..10 {
    world.apply(band())
    world.advance(14 * hour)
    world.set_marks(marks)
    world.advance(14 * hour)
  }

  // It's now the second Friday. The band has made ships late, but by no more than two days.
  sailings = days_of(departures_of(world, :meridian, 8))
  expect sailings.size == 8
  for i, sailing in sailings { expect 0 <= sailing - (wednesdays[i] + 14) <= 2 }
}

test "slowing the whole sea for three hours at a time gives up only the ships that it added" {
  var world = opened()
  marks = copy world.marks
  for _ in 0..3 {
    world.apply(whole_sea())
    world.advance(3 * hour)
    world.set_marks(marks)
    expect world.shipping.services.all(service => service.leaving.is_empty())
    world.advance(3 * hour)
  }

  expect (ships(world), departures_ahead(world.shipping, 8).size) == (18, 168)
}

// This goes by the lines' own ports and stays, which the rules know only as they were passed in.
fn expect_next_call(line: Line, before: Ship, ship: Ship) {
  berth = point_at(line.destination(before.leg).berth)
  expect ship.leg == (before.leg + 1) % line.calls().size
  expect before.voyage.fix(before.voyage.arrives()).at == berth
  expect ship.voyage.fix(ship.voyage.departs).at == berth
  expect ship.ready == before.voyage.arrives() + line.stay * hour
}

test "as zones come and go, each ship calls at its line's ports in order, and takes each stay" {
  var world = World(), calls = Set<(Line, Int)>()
  marks = copy world.marks
  for stroke in [band(), whole_sea(), band()] {
    world.set_marks(marks)
    world.apply(stroke)
    for _ in 0..200 {
      earlier = world.shipping.services.map(service => service.ships())
      world.advance(hour)
      for i, service in world.shipping.services {
        ships = service.ships()
        expect Set.of(ships.map(ship => ship.id)).size == ships.size
        expect Set.of(ships.map(ship => ship.sailing)).size == ships.size
        for ship in ships {
          before = earlier[i].first_where(other => other.id == ship.id) else continue
          if ship.leg == before.leg { continue }
          expect_next_call(Line.all[i], before, ship)
          calls.add((Line.all[i], ship.leg))
        }
      }
    }
  }

  expect calls.size == Line.all.sum(line => line.calls().size)
}

test "each line's service has its usual weeks, first hour, loads and stays" {
  world = World.blank()
  for i, line in Line.all {
    plan = world.shipping.services[i].plan
    expect plan.wanted_weeks == line.usual_weeks
      and world.shipping.sizes[i].usual == line.usual_weeks
    expect plan.timetable.route.map(leg => (leg.load, leg.stay))
      == line.calls().map(call => (call.load, line.stay))
    expect departures_of(world, line, 1) == [line.first_hour * hour]
  }
}

test "when a slow sea is cleared, each ship that has left its first port gets back there" {
  var world = opened()
  world.apply(whole_sea())
  world.advance(8 * week)
  earlier = copy world.traffic.vessels
  world.set_marks(Marks())

  var stranded = List<(Line, Int)>(), last_seen = earlier
  for _ in 0..5 * 168 {
    world.advance(hour)
    for vessel in last_seen {
      has_gone = not world.traffic.vessels.any(it => it.line == vessel.line and it.id == vessel.id)
      is_home = (vessel.at - vessel.line.calls()[0].port.berth).length() < 25
      if has_gone and not is_home { stranded.push((vessel.line, vessel.id)) }
    }

    last_seen = world.traffic.vessels
  }

  expect (earlier.size, last_seen.size) == (33, 18) and stranded == []
}

// Meridian has three ships out. The one that's furthest round is the only one that can be back for
// the next sailing.
test "when a band is taken away after weeks, Meridian still sails each week" {
  var world = opened()
  marks = copy world.marks
  world.apply(band())
  world.advance(8 * week)
  world.set_marks(marks)
  expect ships_of(world, :meridian) == 2
  expect days_of(departures_of(world, :meridian, 8)) == wednesdays.map(it => it + 56)
}

// One ship can be back for the sailing of the ship that's waiting, but the next would miss its own.
test "a ship that's waiting to sail is kept if a later week would have no sailing without it" {
  var world = opened()
  world.apply(Stroke(:zone(:slow), vec2(1800, 1300), 700))
  world.advance(week)
  marks = copy world.marks
  world.apply(whole_sea())
  world.advance(8 * day)
  world.set_marks(marks)

  sailings = days_of(departures_of(world, :meridian, 8))
  expect sailings.size == 8
  for i, sailing in sailings { expect 0 <= sailing - (wednesdays[i] + 14) <= 2 }
}

fn cleared_after_eight_weeks(stroke: Stroke) -> World {
  var world = opened()
  world.apply(stroke)
  world.advance(8 * week)
  world.set_marks(Marks())
  world
}

fn hours_since_cleared(times: [Int]) -> List<Int> {
  times.map(time => (time - 8 * week).ceil_div(hour))
}

fn hurrying(world: World, line: Line) -> List<Ship> {
  service = service_of(world, line)
  service.ships().filter(ship => hurries(ship, service.plan.timetable))
}

test "when a slow sea is cleared, no ship hurries, and every sailing and port call is still made" {
  var world = cleared_after_eight_weeks(whole_sea())
  expect hours_since_cleared(departures_of(world, :meridian, 5)) == [58, 226, 394, 562, 730]
  for line in Line.all {
    expect hours_since_cleared(departures_of(world, line, 5))
      == List.filled_by(5, i => line.first_hour + i * 168)
  }

  given_up = world.shipping.services.map(service => service.leaving)
  var calls = Set<(Line, Int, Int)>()
  for _ in 0..5 * 168 {
    for i, line in Line.all {
      expect hurrying(world, line).size == 0
      for ship in world.shipping.services[i].leaving { calls.add((line, ship.id, ship.leg)) }
    }

    world.advance(hour)
  }

  expect given_up.sum(ships => ships.size) == 15
  for i, line in Line.all {
    expect world.shipping.services[i].leaving.is_empty()
    for ship in given_up[i] {
      for leg in ship.leg..line.calls().size { expect calls.has((line, ship.id, leg)) }
    }
  }
}

test "when a band is cleared, Meridian's ships ease off, and one that can keep its turn races" {
  var world = cleared_after_eight_weeks(band())
  meridian = copy service_of(world, :meridian)
  expect (meridian.fleet.size, meridian.leaving.size) == (2, 1)
  expect hours_since_cleared(departures_of(world, :meridian, 2)) == [58, 226]

  to_norhaven = hurrying(world, :zephyr).filter(it => Line.zephyr.destination(it.leg) == :norhaven)
  expect to_norhaven.map(ship => ship.voyage.cruising) == [fastest_pace]
  for _ in 0..3 * 168 {
    expect hurrying(world, :meridian).size == 0
    world.advance(hour)
  }
}

// Unlike the rules' samples, these services detour, which leaves ships on courses of their own.
test "as zones come and go on the seven services, none hurries for nothing or loses a sailing" {
  set_time_limit(4m)
  var world = opened(), dice = random.new(each(0..8))
  for _ in 0..15 {
    var marks = Marks()
    for _ in 0..dice.below(4) {
      at = anywhere(edit dice)
      pen: Pen = :zone(if dice.below(4) == 0 { :gentle } else { :slow })
      marks.apply(Stroke(pen, at, F32(200 + dice.below(1200))))
    }

    if marks == world.marks { continue }
    world.set_marks(marks)
    for service in world.shipping.services { expect_no_needless_haste(service, world.shipping.now) }
    world.advance(1 + dice.below(2 * week))
  }
}
