// What happens at sea as one fortnight's zones give way to the next's.
import random
import ../helpers/strokes { any_period, any_stroke, band, whole_sea }
import ../helpers/worlds { opened, run_to, service_of, ships_and_fuel }
import ../rules/chart { cell_count }
import ../rules/clock { hour, week }
import ../rules/fortnight { Fortnight }
import ../rules/zones { Period }
import ../ui/summary { Summary }
import ./calendar { date_at }
import ./geography { point_at }
import ./marks { Stroke, cells_along }
import ./world { Change, World }

fn ships_at(edit world: World, time: Int) -> Int {
  run_to(edit world, time)
  Summary.of(world).ships
}

test "a band in Spring 5–6 is unknown until hour 336, lasts two weeks, and is back next year" {
  var world = opened(), unpainted = opened()
  world.apply(band(period: :during(:spring_5_6)))
  expect ships_and_fuel(world) == (18, 1)
  for hours in 1..=336 {
    run_to(edit world, hours * hour - 1)
    run_to(edit unpainted, hours * hour - 1)
    expect world.shipping == unpainted.shipping and world.traffic == unpainted.traffic
  }

  world.advance(1)
  expect ships_and_fuel(world) == (19, -1) and service_of(world, :meridian).fleet.size == 3
  run_to(edit world, 672 * hour)
  expect ships_and_fuel(world) == (18, 1)
  for hours in 672..=4800 {
    expect ships_at(edit world, hours * hour) == if 4368 <= hours < 4704 { 19 } else { 18 }
  }
}

test "a band in two fortnights running is just like one that's painted and undone by hand" {
  var planned = opened(), by_hand = opened()
  planned.apply(band(period: :during(:spring_5_6)))
  planned.apply(band(period: :during(:summer_1_2)))
  marks = copy by_hand.marks
  step = each(hour, 47 * 60)
  for time in step..=8 * 168 * hour by step {
    planned.advance(step)
    if time - step < 336 * hour <= time {
      run_to(edit by_hand, 336 * hour)
      by_hand.apply(band())
    } else if time - step < 1008 * hour <= time {
      run_to(edit by_hand, 1008 * hour)
      by_hand.set_marks(marks)
    }

    run_to(edit by_hand, time)
    expect planned.shipping == by_hand.shipping
  }
}

test "the services and ships are the same however the clock's steps fall" {
  var hourly = opened()
  hourly.apply(band(period: :during(:spring_5_6)))
  hourly.apply(band(period: :during(:summer_1_2)))
  var uneven = copy hourly
  step = each(47 * 60, 100 * hour + 1, 8 * 168 * hour)
  for time in step..=8 * 168 * hour by step {
    uneven.advance(step)
    run_to(edit hourly, time - time % hour)
    var shipping = copy hourly.shipping
    shipping.advance(time % hour)
    expect uneven.shipping.services == shipping.services
  }
}

test "a band that spans midwinter is in force from its first second to its last" {
  var world = opened()
  world.apply(band(period: :during(:winter_3_4)))
  expect ships_at(edit world, 3024 * hour - 1) == 18
  for hours in 3024..3360 { expect ships_at(edit world, hours * hour) == 19 }
  expect ships_at(edit world, 3360 * hour - 1) == 19
  for hours in 3360..4032 { expect ships_at(edit world, hours * hour) == 18 }
}

test "a band in the fortnight that has just ended waits for next year" {
  var world = opened()
  world.apply(band(period: :during(:spring_1_2)))
  for hours in 0..3696 { expect ships_at(edit world, hours * hour) == 18 }
  expect ships_at(edit world, 3696 * hour - 1) == 18 and ships_at(edit world, 3696 * hour) == 19
}

test "a slower fortnight takes effect at once if it's today's, and gives way to the all-year zone" {
  var world = opened()
  world.apply(whole_sea(pen: :zone(:gentle)))
  expect ships_and_fuel(world) == (25, -56)
  world.apply(whole_sea(period: :during(:spring_3_4)))
  expect ships_and_fuel(world) == (33, -77)
  expect ships_at(edit world, 336 * hour - 1) == 33 and ships_at(edit world, 336 * hour) == 25
}

test "a fortnight that changes no limit changes nothing at all, even for the whales" {
  var plain = opened()
  plain.apply(whole_sea())
  var world = copy plain
  world.apply(whole_sea(pen: :zone(:gentle), period: :during(:spring_3_4)))
  for _ in 0..500 {
    expect Summary.of(world).ships == 33
    world.advance(47 * 60)
    plain.advance(47 * 60)
  }

  expect world.shipping == plain.shipping and world.whales == plain.whales
  expect world.risk == plain.risk
}

test "a fortnight's extra ship is counted in the average for just the time that it's there" {
  var world = opened()
  world.apply(band(period: :during(:spring_5_6)))
  for _ in 0..870 { world.advance(47 * 60) }
  expect world.risk.recent_ship_times().sum(day => day.ship_seconds) == 336 * hour
}

test "erasing a band takes it only from the period that it's in, and can be taken back" {
  var world = opened()
  world.apply(band(period: :during(:spring_3_4)))
  world.apply(band(period: :during(:spring_5_6)))
  expect world.apply(band(pen: :eraser)) is none and Summary.of(world).ships == 19

  before = copy world
  change = world.apply(band(pen: :eraser, period: :during(:spring_3_4))) else panic("it erases")
  expect Summary.of(world).ships == 18 and world.marks.zones.has_any(:during(:spring_5_6))
  world.take_back(change)
  expect world == before
}

test "erasing or clearing a fortnight spares the lanes, the all-year zones and the volunteers'" {
  var world = World()
  world.apply(band())
  (before, today) = (copy world, Period.during(:spring_3_4))
  expect world.apply(whole_sea(pen: :eraser, period: today)) is none
  expect world.clear(today) is none
  expect world == before and not world.watchers.zones.is_empty()
}

test "a stroke can be taken back after its fortnight has passed, and then doesn't come again" {
  var world = opened()
  change = world.apply(band(period: :during(:spring_3_4))) else panic("it paints")
  run_to(edit world, 400 * hour)
  shipping = copy world.shipping
  world.take_back(change)
  expect world.shipping == shipping and ships_at(edit world, 4100 * hour) == 18
}

test "a change that's taken back in the very second of a changeover leaves no trace" {
  var world = opened()
  world.apply(whole_sea(pen: :zone(:gentle), period: :during(:spring_3_4)))
  world.apply(band(period: :during(:spring_5_6)))
  run_to(edit world, 336 * hour)
  before = copy world
  period = each(Period.all_year, Period.during(:spring_5_6))
  changes = [world.apply(whole_sea(period: period)), world.clear(period)]
  for change in changes.reversed() { world.take_back(change else panic("each is a change")) }
  expect world.shipping == before.shipping and world.marks == before.marks
}

// A plain model keeps each stroke and each Clear, and goes through them all to find a limit.
data Deed { period: Period, knots: Int, cells: List<Int>, is_for_every_period: Bool = false }

fn painted(deeds: [Deed], period: Period) -> List<Int> {
  var knots = List.filled(cell_count, 22)
  for deed in deeds.filter(it => it.period == period or it.is_for_every_period) {
    for cell in deed.cells { knots[cell] = deed.knots }
  }

  knots
}

// This finds the fortnight by the date that the page shows.
fn expect_lowest_limits(world: World, deeds: [Deed]) {
  date = date_at(world.shipping.now)
  today = Fortnight.all.first_where(it => {
    [0, 1].any(later => date.starts_with("{it.season}, week {it.first_week + later}"))
  }) else panic("every date is in one")

  (all_year, own) = (painted(deeds, :all_year), painted(deeds, :during(today)))
  var lowest = List.filled_by(cell_count, cell => min(all_year[cell], own[cell]))
  for zone in world.watchers.zones {
    for cell in cells_along(zone.from, zone.to, 175) { lowest[cell] = 10 }
  }

  expect world.shipping.chart.limits.map(limit => limit.knots) == lowest
  for vessel in world.traffic.vessels {
    expect vessel.knots <= F32(lowest[point_at(vessel.at).cell()])
  }
}

fn deed_of(stroke: Stroke) -> Deed {
  cells = List.filled_by(cell_count, cell => cell).filter(cell => stroke.is_covered[cell])
  match stroke.pen {
    :zone(limit) => Deed { period: stroke.period, knots: limit.knots, cells }
    :eraser => Deed { period: stroke.period, knots: 22, cells }
    :lane => Deed { period: stroke.period, knots: 22, cells: [] }
  }
}

test "whatever is done and when, each limit is the lowest in force, and no ship exceeds it" {
  set_time_limit(4m)
  var world = World(), dice = random.new(each(0..4))
  var deeds = List<Deed>(), changes = List<Change>()
  for _ in 0..120 {
    match dice.below(12) {
      0 => {
        period = any_period(edit dice, world.shipping.now)
        cells = List.filled_by(cell_count, cell => cell)
        changes.push(world.clear(period) else continue)
        deeds.push(Deed { period, knots: 22, cells, is_for_every_period: period is :all_year })
      }
      1 | 2 => {
        world.take_back(changes.pop() else continue)
        _ = deeds.pop()
      }
      3 | 4 => world.advance(dice.below(week))
      5 | 6 => {
        // This stops a second short of Monday, and then at it or within the hour after.
        world.advance(week - 1 - world.shipping.now % week)
        expect_lowest_limits(world, deeds)
        world.advance(1 + dice.below(2) * dice.below(hour))
      }
      else => {
        stroke = any_stroke(edit dice, world.shipping.now)
        if world.apply(stroke) is some(change) {
          changes.push(change)
          deeds.push(deed_of(stroke))
        }
      }
    }

    expect_lowest_limits(world, deeds)
  }
}
