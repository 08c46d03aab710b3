import shading { vec2 }
import ../sea/marks { Marks, Stroke }

test "with nothing on the chart, nothing differs" {
  summary = Summary.of(World(has_watchers: false))
  expect (summary.risk_change, summary.fuel_change, summary.ships, summary.extra_ships)
    == (0, 0, 18, 0)
  expect summary.date == "Spring, week 3, Monday" and summary.weeks.size == 6
  expect summary.weeks.all(week => week.actual == week.unguarded)
}

test "slowing the whole ocean ends the risk and saves fuel, but takes too many ships" {
  var world = World(has_watchers: false)
  world.apply(Stroke(:zone(:slow), vec2(1800, 1300), 3000))
  world.advance(22 * day)
  summary = Summary.of(world)
  expect summary.risk_change == -100 and summary.fuel_change < -60 and summary.extra_ships >= 10
  expect not summary.meets_aim()
}

test "the aim can be met by a person who keeps zones over the herds" {
  var world = World(has_watchers: false), is_met = false
  for _ in 0..12 {
    var marks = Marks()
    for whale in world.whales { marks.apply(Stroke(:zone(:slow), whale.at, 110)) }
    world.set_marks(marks)
    world.advance(4 * day)
    if Summary.of(world).meets_aim() { is_met = true }
  }

  expect is_met
}

test "clearing a sea that took 15 more ships to slow earns no praise" {
  var world = World()
  world.set_watchers(false)
  world.apply(Stroke(:zone(:slow), vec2(1800, 1300), 3000))
  world.advance(56 * day)
  world.set_marks(Marks())
  expect (Summary.of(world).risk_change, Summary.of(world).ships) == (-100, 18)
  for _ in 0..=21 * 24 {
    expect not Summary.of(world).meets_aim()
    world.advance(day / 24)
  }
}

expect [12, 0, -7].map(signed_percent) == ["+12%", "0%", "−7%"]
