// Helpers for the tests that use a world without its page: opening it, running it and reading it.
import ../rules/fortnight { Fortnight, until_changeover }
import ../rules/service { Service }
import ../sea/calendar { opening }
import ../sea/lines { Line }
import ../sea/world { World }
import ../ui/schedule { Schedule }
import ../ui/summary { Summary, estimate_for, signed_percent }
import ./samples { departures_ahead }

// The world as the page opens, on a Monday, with the volunteers stood down.
pub fn opened() -> World {
  var world = World()
  world.set_watchers(false)
  world
}

// The time counts from the opening.
pub fn run_to(edit world: World, time: Int) { world.advance(opening + time - world.shipping.now) }

// The panel's figure for Ships, and the percentage for Fuel.
pub fn ships_and_fuel(world: World) -> (Int, Int) {
  (Summary.of(world).ships, Summary.of(world).fuel_change)
}

pub fn service_of(world: World, line: Line) -> read Service { world.shipping.services[Int(line)] }

pub fn schedule_of(world: World, line: Line) -> Schedule {
  Schedule.of(line, service_of(world, line), world.shipping.now)
}

// When a line's ships will begin a leg in the coming weeks, in seconds from the opening. The first
// leg's departures are its sailings.
pub fn departures_of(world: World, line: Line, weeks: Int, leg: Size = 0) -> List<Int> {
  departures_ahead(world.shipping, weeks)
    .filter(departure => departure.service == Int(line) and departure.leg == leg)
    .map(departure => departure.time - opening)
}

// Makes each fortnight's estimate, stands the volunteers down, and then reads the figures in the
// first and last seconds of each fortnight for a year.
pub fn expect_estimates_come_true(edit world: World) {
  estimates = Fortnight.all.map(fortnight => estimate_for(fortnight, world))
  world.set_watchers(false)
  for _ in 0..13 {
    for seconds in [until_changeover(world.shipping.now) - 1, 1] {
      Summary { today, ships, fuel_change, .. } = Summary.of(world)
      expect estimates[Int(today)]
        == "{today.label()} would take {ships} ships, with fuel at {signed_percent(fuel_change)}."
      world.advance(seconds)
    }
  }
}
