import random
import shading { Vec2 }
import ../helpers/strokes { straight }
import ../helpers/worlds { service_of }
import ../rules/clock { day }
import ../rules/timetable { Way }
import ./marks { Pen }
import ./risk { Tally }

fn ways(world: World, line: Line) -> List<Way> {
  service_of(world, line).plan.timetable.route.map(leg => leg.way)
}

test "with no zones, each line runs its usual fleet at between 15 and 21 knots" {
  world = World.blank()
  for i, service in world.shipping.services {
    timetable = service.plan.timetable
    expect service.fleet.size == Line.all[i].usual_weeks
    for leg in 0..timetable.route.size { expect 3600 / 21 < timetable.pace(leg) < 3600 / 15 }
  }
}

test "each ship is seen where the rules have it" {
  var world = World.blank()
  for _ in 0..30 {
    world.advance(7 * hour + 13)
    expect world.traffic.vessels.size == 18
    for vessel in world.traffic.vessels {
      ship = service_of(world, vessel.line).fleet[vessel.id]
      expect (geography.place_of(ship.voyage.fix(world.shipping.now).at) - vessel.at).length() < 2
    }
  }
}

test "a service goes round a small zone" {
  var world = World.blank()
  world.apply(straight(:zone(:slow), vec2(1100, 560), vec2(1400, 560), radius: 120))
  expect ways(world, :aurora) == [:detour, :detour]
  expect service_of(world, :aurora).fleet.size == 2
}

test "a zone that can't be avoided is crossed slowly, and a wide one takes another ship" {
  var world = World.blank()
  world.apply(straight(:zone(:slow), vec2(1300, 0), vec2(1300, 2560), radius: 60))
  expect service_of(world, :aurora).fleet.size == 2
  world.apply(straight(:zone(:slow), vec2(1300, 0), vec2(1300, 2560), radius: 350))
  expect service_of(world, :aurora).fleet.size == 3

  world.advance(12 * hour)
  expect world.traffic.vessels.count(vessel => vessel.line == :aurora) == 3
}

test "a service takes a lane that's near its way, and not one that's far off" {
  var world = World.blank()
  world.apply(straight(:lane, vec2(800, 1500), vec2(1400, 1500), radius: 120))
  expect ways(world, :aurora) == [:direct, :direct]
  world.apply(straight(:lane, vec2(900, 760), vec2(2000, 760), radius: 120))
  expect ways(world, :aurora) == [:lane, :lane]
}

test "left alone for a year, the watchers keep up to two zones, over whales, and cut the risk" {
  var world = World(), declared = 0, year = Tally {}
  for _ in 0..calendar.year_weeks * 7 {
    before = copy world.watchers.zones
    world.advance(day)
    year += world.risk.days[world.risk.days.size - 2]
    expect world.watchers.zones.size <= 2
    for zone in world.watchers.zones.filter(zone => not before.has(zone)) {
      declared += 1
      herd = world.whales.filter(whale => whale.species == zone.species)
      inside =
        herd.count(whale => world.shipping.chart.limits[geography.cell_at(whale.at)] == :slow)
      expect inside * 2 >= herd.size
    }
  }

  expect declared >= 10
  expect 0.3 < year.actual / year.unguarded < 0.8
}

test "a watchers' zone goes when it's erased, and all go when they're stood down" {
  var world = World()
  world.advance(4 * day)
  expect world.watchers.zones.size == 2
  theirs = world.watchers.zones[0].from
  world.apply(straight(:eraser, theirs, theirs, radius: 30))
  expect world.watchers.zones.size == 1

  world.set_watchers(false)
  world.advance(4 * day)
  expect world.shipping.chart.limits == Chart.blank().limits and world.watchers.flight is :grounded
}

test "however late an erased zone is put back, the watchers keep up to two, for different herds" {
  var world = World()
  world.advance(4 * day)
  zone = copy world.watchers.zones[0]
  change = world.apply(Stroke(:eraser, zone.from, 30)) else panic("it erases the zone")
  hours = each(0, 10, 30, 100, 600)
  world.advance(hours * hour)
  world.take_back(change)
  expect world.watchers.zones.has(zone) == (hours <= 30)
  for _ in 0..100 {
    world.advance(hour)
    zones = world.watchers.zones
    expect Set.of(zones.map(it => it.species)).size == zones.size <= 2
  }
}

test "a zone that's put back after the watchers have been stood down doesn't return" {
  var world = World()
  change = world.apply(Stroke(:eraser, world.watchers.zones[0].from, 30)) else panic("it erases")
  world.set_watchers(false)
  world.take_back(change)
  expect world.shipping.chart.limits == Chart.blank().limits
}

test "scribbles of every kind, on and off the chart, never have a ship seen speeding or aground" {
  set_time_limit(4m)
  var world = World(), dice = random.new(each(0..4))
  pens: List<Pen> = [:zone(:slow), :zone(:slow), :zone(:gentle), :lane, :lane, :eraser]
  for _ in 0..12 {
    (from, to) = (on_or_off_the_chart(edit dice), on_or_off_the_chart(edit dice))
    (pen, radius) = (pens[dice.below(pens.size)], F32(40 + dice.below(200)))
    world.apply(straight(pen, from, to, radius: radius))
    for _ in 0..dice.below(60) {
      world.advance(hour + 7)
      for vessel in world.traffic.vessels {
        limit = world.shipping.chart.limit_at(geography.point_at(vessel.at))
        expect vessel.knots <= F32(limit.knots)
        expect geography.offshore(vessel.at) > 0
      }
    }
  }
}

fn on_or_off_the_chart(edit dice: random.Rng) -> Vec2 {
  vec2(F32(dice.below(4400) - 400), F32(dice.below(3400) - 400))
}

fn expect_seen_as_planned(world: World) {
  now = world.shipping.now
  for i, service in world.shipping.services {
    seen = world.traffic.vessels.filter(it => it.line == Line.all[i] and it.is_in_service)
    expect seen.size == service.ships().size
    for ship in service.ships() {
      vessel = seen.first_where(it => it.id == ship.id) else panic("each ship is seen")
      fix = ship.voyage.fix(now)
      expect (geography.place_of(fix.at) - vessel.at).length() < 2
      expect vessel.knots == if ship.is_at_sea(now) { 3600 / F32(fix.pace) } else { 0 }
    }
  }
}

test "straight after anything that's done to the world, each ship is seen as the rules have it" {
  set_time_limit(4m)
  var world = World(), dice = random.new(each(0..3))
  for _ in 0..20 {
    (from, to) = (on_or_off_the_chart(edit dice), on_or_off_the_chart(edit dice))
    match dice.below(6) {
      0 => world.set_marks(Marks())
      1 => world.set_watchers(not world.watchers.is_on_duty)
      2 => world.advance(dice.below(60 * hour))
      3 => world.apply(straight(:eraser, from, to, radius: 300))
      else => world.apply(straight(:zone(:slow), from, to, radius: 300))
    }

    expect_seen_as_planned(world)
  }
}

test "straight after ships are chosen, or that's undone, each is seen as the rules have it" {
  var world = World(), line = each(Line.aurora, Line.petrel)
  change = world.choose_ships(line, line.usual_weeks + 3) else panic("it's a change")
  expect_seen_as_planned(world)
  world.advance(each(0, 30, 900) * hour)
  world.take_back(change)
  expect_seen_as_planned(world)
}
