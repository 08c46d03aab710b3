// What happens at sea as one fortnight's zones give way to the next's.
import shading { vec2 }
import ../rules/chart { Limit }
import ../rules/course { hour }
import ../rules/zones { Choice }
import ../ui/summary { Summary }
import ./calendar { opening }
import ./lines { Line }
import ./marks { Stroke }
import ./sailings { band, opened }
import ./world { World }

// The time counts from the opening.
pub fn run_to(edit world: World, time: Int) { world.advance(opening + time - world.shipping.now) }

fn ships_at(edit world: World, time: Int) -> Int {
  run_to(edit world, time)
  Summary.of(world).ships
}

pub fn figures(world: World) -> (Int, Int) {
  (Summary.of(world).ships, Summary.of(world).fuel_change)
}

fn whole_sea(limit: Limit, choice: Choice) -> Stroke {
  Stroke(:zone(limit), vec2(1800, 1300), 3000, choice: choice)
}

test "a band in Spring 5–6 is unknown until hour 336, lasts two weeks, and is back next year" {
  var world = opened(), unpainted = opened()
  world.apply(band(choice: :during(:spring_5_6)))
  expect figures(world) == (18, 1)
  for hours in 1..=336 {
    run_to(edit world, hours * hour - 1)
    run_to(edit unpainted, hours * hour - 1)
    expect world.shipping == unpainted.shipping and world.traffic == unpainted.traffic
  }

  world.advance(1)
  expect figures(world) == (19, -1) and world.shipping.services[Int(Line.meridian)].fleet.size == 3
  run_to(edit world, 672 * hour)
  expect figures(world) == (18, 1)
  for hours in 672..=4800 {
    expect ships_at(edit world, hours * hour) == if 4368 <= hours < 4704 { 19 } else { 18 }
  }
}

test "a band in two fortnights running is just like one that's painted and undone by hand" {
  var planned = opened(), by_hand = opened()
  planned.apply(band(choice: :during(:spring_5_6)))
  planned.apply(band(choice: :during(:summer_1_2)))
  marks = copy by_hand.marks
  step = each(hour, 47 * 60)
  for time in step..=8 * 168 * hour by step {
    planned.advance(step)
    if time - step < 336 * hour <= time {
      run_to(edit by_hand, 336 * hour)
      by_hand.apply(band())
    } else if time - step < 1008 * hour <= time {
      run_to(edit by_hand, 1008 * hour)
      by_hand.set_marks(marks)
    }

    run_to(edit by_hand, time)
    expect planned.shipping == by_hand.shipping
  }
}

test "the services and ships are the same however the clock's steps fall" {
  var hourly = opened()
  hourly.apply(band(choice: :during(:spring_5_6)))
  hourly.apply(band(choice: :during(:summer_1_2)))
  var uneven = copy hourly
  step = each(47 * 60, 100 * hour + 1, 8 * 168 * hour)
  for time in step..=8 * 168 * hour by step {
    uneven.advance(step)
    run_to(edit hourly, time - time % hour)
    var shipping = copy hourly.shipping
    shipping.advance(time % hour)
    expect uneven.shipping.services == shipping.services
  }
}

test "a band that spans midwinter is in force from its first second to its last" {
  var world = opened()
  world.apply(band(choice: :during(:winter_3_4)))
  expect ships_at(edit world, 3024 * hour - 1) == 18
  for hours in 3024..3360 { expect ships_at(edit world, hours * hour) == 19 }
  expect ships_at(edit world, 3360 * hour - 1) == 19
  for hours in 3360..4032 { expect ships_at(edit world, hours * hour) == 18 }
}

test "a band in the fortnight that has just ended waits for next year" {
  var world = opened()
  world.apply(band(choice: :during(:spring_1_2)))
  for hours in 0..3696 { expect ships_at(edit world, hours * hour) == 18 }
  expect ships_at(edit world, 3696 * hour - 1) == 18 and ships_at(edit world, 3696 * hour) == 19
}

test "a slower fortnight takes effect at once if it's today's, and gives way to the all-year zone" {
  var world = opened()
  world.apply(whole_sea(:gentle, :all_year))
  expect figures(world) == (25, -56)
  world.apply(whole_sea(:slow, :during(:spring_3_4)))
  expect figures(world) == (33, -77)
  expect ships_at(edit world, 336 * hour - 1) == 33 and ships_at(edit world, 336 * hour) == 25
}

test "a fortnight that changes no limit changes nothing at all, even for the whales" {
  var plain = opened()
  plain.apply(whole_sea(:slow, :all_year))
  var world = copy plain
  world.apply(whole_sea(:gentle, :during(:spring_3_4)))
  for _ in 0..500 {
    expect Summary.of(world).ships == 33
    world.advance(47 * 60)
    plain.advance(47 * 60)
  }

  expect world.shipping == plain.shipping and world.whales == plain.whales
  expect world.risk == plain.risk
}

test "a fortnight's extra ship is counted in the average for just the time that it's there" {
  var world = opened()
  world.apply(band(choice: :during(:spring_5_6)))
  for _ in 0..870 { world.advance(47 * 60) }
  expect world.risk.recent_ship_times().sum(day => day.ship_seconds) == 336 * hour
}
