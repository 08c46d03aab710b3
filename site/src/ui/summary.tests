import random
import ../helpers/strokes { any_stroke, band, whole_sea }
import ../helpers/worlds { expect_estimates_come_true, opened }
import ../rules/clock { hour }
import ../sea/marks { Marks, Stroke }

fn cover_the_whales(edit world: World) {
  var marks = Marks()
  for whale in world.whales { marks.apply(Stroke(:zone(:slow), whale.at, 110)) }
  world.set_marks(marks)
}

test "with nothing on the chart, nothing differs" {
  summary = Summary.of(World.blank())
  expect (summary.risk_change, summary.fuel_change, summary.ships, summary.extra_ships)
    == (0, 0, 18, 0)
  expect summary.date == "Spring, week 3, Monday" and summary.weeks.size == 6
  expect summary.weeks.all(week => week.actual == week.unguarded)
}

test "slowing the whole ocean ends the risk and saves fuel, but takes too many ships" {
  var world = World.blank()
  world.apply(whole_sea())
  world.advance(22 * day)
  summary = Summary.of(world)
  expect summary.risk_change == -100 and summary.fuel_change < -60 and summary.extra_ships >= 10
  expect not summary.meets_aim()
}

test "the aim can be met by a person who keeps zones over the herds" {
  var world = World.blank(), is_met = false
  for _ in 0..12 {
    cover_the_whales(edit world)
    world.advance(4 * day)
    if Summary.of(world).meets_aim() { is_met = true }
  }

  expect is_met
}

test "zones that follow the whales take two extra ships at most, and earn praise in 20 days" {
  var world = World.blank()
  for _ in 0..5 {
    cover_the_whales(edit world)
    expect Summary.of(world).extra_ships <= 2
    world.advance(4 * day)
  }

  expect words_for(Summary.of(world).verdict) == "Well done. Now keep it up as the herds move on."
}

test "clearing a sea that took 15 more ships to slow earns no praise" {
  var world = opened()
  world.apply(whole_sea())
  world.advance(56 * day)
  world.set_marks(Marks())
  expect (Summary.of(world).risk_change, Summary.of(world).ships) == (-100, 18)
  expect words_for(Summary.of(world).verdict)
    == "The risk is down, but it took 15.0 more ships on average over these three weeks."
  for _ in 0..=21 * 24 {
    expect not Summary.of(world).meets_aim()
    world.advance(hour)
  }
}

fn keep_a_band(edit world: World, radius: F32, extra_ships: Int, days: Int) {
  var marks = Marks()
  marks.apply(band(radius: radius))
  world.set_marks(marks)
  expect Summary.of(world).extra_ships == extra_ships
  world.advance(days * day)
}

test "the ships are averaged by time, so a change that's taken back at once adds nothing" {
  (days, verdict) = each((7, Verdict.met), (14, Verdict.too_costly(24)))
  var world = World.blank()
  keep_a_band(edit world, 215, 3, days)
  keep_a_band(edit world, 115, 1, 21 - days)
  expect Verdict.of(-80, 1, world.risk.recent_ship_times()) == verdict

  world.take_back(world.apply(whole_sea()) else panic("it paints"))
  expect Verdict.of(-80, 1, world.risk.recent_ship_times()) == verdict
}

// A step of the clock, and what the Ships figure said during it.
data Reading { ends: Int, seconds: Int, extra_ships: Int }

// The risk's three weeks are today so far and the twenty days before it.
fn expect_fair_verdict(world: World, readings: [Reading]) {
  recent = readings.filter(reading => reading.ends / day > world.shipping.now / day - 21)
  seconds = recent.sum(reading => reading.seconds)
  ship_seconds = recent.sum(reading => reading.seconds * reading.extra_ships)
  summary = Summary.of(world)
  is_met_today = summary.risk_change <= -75 and summary.extra_ships <= 2
  expect summary.meets_aim() == (is_met_today and ship_seconds <= 2 * seconds)
  if is_met_today and not summary.meets_aim() {
    expect summary.verdict == :too_costly((10 * ship_seconds).ceil_div(seconds))
  }
}

test "whatever is painted and when, the aim is met just when the risk and the ships both allow" {
  set_time_limit(4m)
  var world = World.blank(), dice = random.new(each(0..4))
  var readings = List.filled_by(world.shipping.now / hour, i => Reading {
    ends: (i + 1) * hour,
    seconds: hour,
    extra_ships: 0,
  })

  for _ in 0..40 {
    match dice.below(8) {
      0 => world.set_marks(Marks())
      1 | 2 => world.apply(whole_sea())
      else => cover_the_whales(edit world)
    }

    // The steps are short under some charts and long under others, and some charts get none.
    (extra_ships, seconds) = (Summary.of(world).extra_ships, 1 + dice.below(hour))
    for _ in 0..dice.below(6) * 24 {
      expect_fair_verdict(world, readings)
      world.advance(seconds)
      readings.push(Reading { ends: world.shipping.now, seconds, extra_ships })
    }
  }
}

test "each fortnight's estimate is what the figures say from its first second to its last" {
  set_time_limit(4m)
  var world = World(), dice = random.new(each(0..4))
  for _ in 0..40 {
    world.apply(any_stroke(edit dice, world.shipping.now))
    world.advance(dice.below(7 * day))
  }

  // The volunteers' zones are still there when the estimates are made.
  expect not world.watchers.zones.is_empty()
  expect_estimates_come_true(edit world)
}

expect [12, 0, -7].map(signed_percent) == ["+12%", "0%", "−7%"]
