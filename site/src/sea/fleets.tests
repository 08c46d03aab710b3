// What happens at sea, and to the figures, when a service's ships are chosen.
import random
import ../helpers/haste { expect_no_needless_haste }
import ../helpers/strokes { any_stroke, band }
import ../helpers/worlds {
  departures_of, expect_estimates_come_true, opened, run_to, schedule_of, service_of,
  ships_and_fuel,
}
import ../rules/clock { day, hour, week }
import ../rules/timetable { Weeks }
import ../ui/summary { Summary, estimate_for }
import ./lines { Line }
import ./world { Change, World }

// Each leg's hours and knots.
fn legs(world: World, line: Line) -> List<(Int, Text)> {
  schedule_of(world, line).legs.map(leg => (leg.hours, leg.knots))
}

fn weekly_from(first_hour: Int, weeks: Int) -> List<Int> {
  List.filled_by(weeks, i => first_hour * hour + i * week)
}

fn expect_others_as_they_were(world: World, before: World, chosen: Line) {
  for line in Line.all.filter(line => line != chosen) {
    expect service_of(world, line) == service_of(before, line)
  }

  expect world.unguarded == before.unguarded
}

test "a third ship slows Meridian, and the other services are just as they were" {
  var world = opened()
  world.choose_ships(:meridian, 3)
  expect ships_and_fuel(world) == (19, -9)
  expect legs(world, :meridian) == [(124, "12.0"), (103, "12.4"), (211, "12.9")]
  expect world.traffic.vessels.count(vessel => vessel.line == :meridian) == 3
  expect_others_as_they_were(world, opened(), :meridian)
}

test "Meridian sails at the same hour of every week, with a third ship and then back on Auto" {
  var world = opened()
  world.choose_ships(:meridian, 3)
  with_three = departures_of(world, :meridian, 4)
  run_to(edit world, 672 * hour)
  world.choose_ships(:meridian, none)
  expect ships_and_fuel(world) == (18, 1)
    and legs(world, :meridian).map(leg => leg.0) == [76, 64, 130]
  expect with_three + departures_of(world, :meridian, 4) == weekly_from(58, 8)
}

test "choices and strokes are taken back in order, and leave no trace" {
  var world = opened(), changes = List<Change>()
  changes.push(world.choose_ships(:meridian, 4) else panic("it's a change"))
  expect ships_and_fuel(world) == (20, -12)
  changes.push(world.apply(band()) else panic("it paints"))
  expect ships_and_fuel(world) == (20, -4)
  changes.push(world.choose_ships(:meridian, none) else panic("it's a change"))
  expect ships_and_fuel(world) == (19, -1)
  for i, expected in [(20, -4), (20, -12), (18, 1)] {
    world.take_back(changes[2 - i])
    expect ships_and_fuel(world) == expected
  }

  expect world == opened()
}

test "a chosen ship counts in a fortnight's estimate, and stays through its changeovers" {
  var world = opened()
  world.apply(band(period: :during(:spring_5_6)))
  expect estimate_for(:spring_5_6, world) == "Spring 5–6 would take 19 ships, with fuel at −1%."
  world.choose_ships(:aurora, 3)
  expect estimate_for(:spring_5_6, world) == "Spring 5–6 would take 20 ships, with fuel at −10%."
  for (hours, expected) in [(0, (19, -6)), (336, (20, -10)), (672, (19, -6))] {
    run_to(edit world, hours * hour)
    expect ships_and_fuel(world) == expected
  }
}

test "Clear and Erase leave the numbers alone" {
  var world = opened()
  world.choose_ships(:aurora, 3)
  world.clear(:all_year)
  expect world.marks.lanes.is_empty() and ships_and_fuel(world) == (19, -7)
  expect world.clear(:all_year) is none and world.apply(band(pen: :eraser)) is none
  expect world.shipping.sizes[Int(Line.aurora)].chosen == 3
}

test "with five ships Aurora goes as slowly as a ship can, and still sails on the hour each week" {
  var world = opened()
  world.choose_ships(:aurora, 5)
  expect ships_and_fuel(world) == (21, -8) and legs(world, :aurora) == [(394, "8.0"), (394, "8.0")]
  expect departures_of(world, :aurora, 16) == weekly_from(10, 16)
}

test "five ships for two days make Meridian's next three sailings late, and then it's on time" {
  var world = opened()
  world.choose_ships(:meridian, 5)
  run_to(edit world, 48 * hour)
  world.choose_ships(:meridian, none)
  sailings = departures_of(world, :meridian, 6)
  expect sailings[..3].map(time => (F64(time) / F64(hour)).to_fixed(1))
    == ["86.7", "245.2", "402.0"]
  expect sailings[3..] == weekly_from(562, 3)
}

test "five ships leave Aurora's sailings as they are on Auto, but a gap at Norhaven" {
  var world = opened()
  expect departures_of(world, :aurora, 4) == weekly_from(10, 4)
  expect departures_of(world, :aurora, 4, leg: 1) == weekly_from(22, 4)
  world.choose_ships(:aurora, 5)
  expect departures_of(world, :aurora, 4) == weekly_from(10, 4)
  expect departures_of(world, :aurora, 4, leg: 1) == weekly_from(262, 3)
}

test "choosing the usual number changes nothing at sea, and choosing it again isn't a change" {
  var world = opened()
  world.advance(each(0, 100) * hour)
  before = copy world
  expect world.choose_ships(:meridian, none) is none
    and world.choose_ships(:meridian, 2) is not none
  expect world.choose_ships(:meridian, 2) is none
  expect world.shipping.services == before.shipping.services and world.traffic == before.traffic
}

test "three more ships for every service end the risk, but don't meet the aim" {
  var world = opened()
  for line in Line.all { world.choose_ships(line, line.usual_weeks + 3) }
  expect ships_and_fuel(world) == (39, -81) and world.unguarded.ship_count() == 18
  run_to(edit world, 504 * hour)
  expect Summary.of(world).risk_change == -100 and not Summary.of(world).meets_aim()

  // They still count in the three weeks' average once they've gone.
  for line in Line.all { world.choose_ships(line, none) }
  expect Summary.of(world).verdict == :too_costly(210)
}

test "a number that's too few for a fortnight's zones is exceeded for just that fortnight" {
  var world = opened(), on_auto = opened()
  world.choose_ships(:meridian, 2)
  world.apply(band(period: :during(:spring_5_6)))
  on_auto.apply(band(period: :during(:spring_5_6)))
  expect estimate_for(:spring_5_6, world) == "Spring 5–6 would take 19 ships, with fuel at −1%."
  for (hours, ships) in [(335, 2), (336, 3), (671, 3), (672, 2)] {
    run_to(edit world, hours * hour)
    run_to(edit on_auto, hours * hour)
    expect service_of(world, :meridian).fleet.size == ships
    expect world.shipping.services == on_auto.shipping.services
  }
}

fn any_ships(edit dice: random.Rng) -> (Line, Weeks?) {
  (line, added) = (Line.all[dice.below(7)], dice.below(5))
  (line, if added == 4 { none } else { Weeks(line.usual_weeks + added) })
}

fn any_change(edit world: World, edit dice: random.Rng) -> Change? {
  (line, ships) = any_ships(edit dice)
  match dice.below(8) {
    0 => world.clear(:all_year)
    1..=3 => world.apply(any_stroke(edit dice, world.shipping.now))
    else => world.choose_ships(line, ships)
  }
}

// A plain model keeps each choice that hasn't been undone, and a twin that's left on "Auto".
test "whatever is done and when, a service has the ships last chosen, or those of Auto if more" {
  set_time_limit(4m)
  var world = opened(), on_auto = opened(), dice = random.new(each(0..4))
  var choices = List<(Line, Weeks?)?>(), changes = List<Change>()
  for _ in 0..80 {
    match dice.below(6) {
      0 => {
        world.take_back(changes.pop() else continue)
        _ = choices.pop()
      }
      1 => {
        changes.push(world.apply(any_stroke(edit dice, world.shipping.now)) else continue)
        choices.push(none)
      }
      2 | 3 => world.advance(dice.below(2 * week))
      else => {
        (line, ships) = any_ships(edit dice)
        before = copy world
        changes.push(world.choose_ships(line, ships) else continue)
        choices.push((line, ships))
        expect_others_as_they_were(world, before, line)
      }
    }

    on_auto.advance(world.shipping.now - on_auto.shipping.now)
    on_auto.set_marks(world.marks)
    for line in Line.all {
      chosen = choices.filter_map(it => it).last_where(it => it.0 == line)?.1 else 0
      expect service_of(world, line).fleet.size == max(chosen, service_of(on_auto, line).fleet.size)
      if chosen == 0 {
        expect service_of(world, line).plan == service_of(on_auto, line).plan
      }
    }
  }
}

test "any run of choices and strokes that's undone before time passes leaves no trace" {
  set_time_limit(4m)
  var world = opened(), dice = random.new(each(0..4))
  for _ in 0..10 {
    _ = any_change(edit world, edit dice)
    world.advance(dice.below(3) * dice.below(week))
    var tried = copy world, changes = List<Change>()
    for _ in 0..4 {
      changes.push(any_change(edit tried, edit dice) else continue)
    }

    while changes.pop() is some(change) { tried.take_back(change) }
    expect tried.shipping.services == world.shipping.services

    world.advance(hour)
    tried.advance(hour)
    expect tried == world
  }
}

test "on the seven services, a choice of ships has none hurry for nothing or lose a sailing" {
  set_time_limit(4m)
  var world = opened(), dice = random.new(each(0..8))
  for _ in 0..30 {
    _ = any_change(edit world, edit dice)
    world.advance(1 + dice.below(2 * week))
    (line, ships) = any_ships(edit dice)
    wanted = service_of(world, line).plan.wanted_weeks
    world.choose_ships(line, ships)
    if service_of(world, line).plan.wanted_weeks == wanted { continue }
    expect_no_needless_haste(service_of(world, line), world.shipping.now)
  }
}

test "with ships chosen, each fortnight's estimate is what the figures say throughout it" {
  set_time_limit(4m)
  var world = World(), dice = random.new(each(0..4))
  for _ in 0..40 {
    world.apply(any_stroke(edit dice, world.shipping.now))
    (line, ships) = any_ships(edit dice)
    world.choose_ships(line, ships)
    world.advance(dice.below(7 * day))
  }

  expect_estimates_come_true(edit world)
}
