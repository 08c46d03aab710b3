// A weekly service: its plan, and a ship for each week of the round trip.
import ./chart { Chart }
import ./passage { Passage, all_heed, routes }
import ./plan { Plan }
import ./sailings { Sailings, grace, is_taken, none_shared }
import ./ship { Ship, logs_a_leg, starts_a_logbook }
import ./timetable { Timetable, Weeks, week }
import ./voyage { Time }

// `leaving` has the ships that are no longer needed, until they reach their next port.
pub type Service {
  pub readonly plan: Plan,
  pub readonly fleet: List<Ship>,
  pub readonly leaving: List<Ship>,
  sailings: Sailings,
  next_id: Int,
}
  // There's one ship for each week.
  claim @fleet.size == @plan.timetable.weeks
  claim @sailings.none_skipped(@fleet)
  // No two ships hold the same sailing.
  claim none_shared(@fleet)
  claim @sailings.are_kept_by(@fleet)

pub spec fn ships_heed(ships: [Ship], chart: Chart) -> Bool {
  every ship in ships { ship.voyage.course.heeds(chart) }
}

pub spec fn Service.heeds(self, chart: Chart) -> Bool {
  all_heed(@plan.timetable.route, chart)
    and ships_heed(@fleet, chart)
    and ships_heed(@leaving, chart)
}

// No ship waits in the first port for a later sailing while one that's still to come, and that it
// would be ready for, has no ship.
pub spec fn Service.sails_in_turn(self, now: Time) -> Bool {
  every ship in @fleet {
    every sailing: Time {
      could_make = ship.leg == 0 and ship.ready <= sailing + grace
      if @sailings.has(sailing) and could_make and now < sailing < ship.sailing {
        is_taken(sailing, @fleet)
      }
    }
  }
}

pub spec fn Service.keeps_time(self, now: Time) -> Bool {
  every ship in @fleet { ship.keeps_to(@plan.timetable, now) }
}

pub spec fn Service.first_sailing(self) -> Time { @sailings.first }

// No sailing has been made or closed ahead of its time.
pub spec fn Service.is_as_of(self, now: Time) -> Bool {
  @sailings.open <= max(@sailings.first, now + week) and none_early(@fleet, now)
}

spec fn none_early(ships: [Ship], now: Time) -> Bool {
  every ship in ships {
    ship.sailing <= ship.voyage.departs and (ship.leg == 0 or ship.sailing <= now)
  }
}

// Its ships begin in the first port, and leave a week apart.
pub fn Service.new(
  passages: [Passage],
  usual_weeks: Weeks,
  first_sailing: Time,
  chart: Chart,
) -> Service {
  require passages.size >= 1
  claim result.heeds(chart)
  claim result.plan.routes == routes(passages, chart) and result.plan.usual_weeks == usual_weeks
  claim result.first_sailing() == first_sailing and result.leaving.is_empty()
  claim every i, ship in result.fleet {
    ship.sailing == first_sailing + i * week
      and ship.leg == 0
      and ship.voyage.departs == ship.sailing
  }

  claim every now: Time { result.is_as_of(now) and result.keeps_time(now) }

  plan = Plan.choose(routes(passages, chart), usual_weeks)
  weeks = plan.timetable.weeks
  fleet = List.filled_by(weeks, id => Ship(id, first_sailing + id * week, 0, 0, plan.timetable))
  prove every sailing: Time {
    if Sailings(first_sailing).has(sailing) and sailing < first_sailing + weeks * week {
      fleet[(sailing - first_sailing) / week].sailing == sailing
    }
  }

  Service { plan, fleet, leaving: [], sailings: Sailings(first_sailing), next_id: weeks }
}

spec fn carries_on_in(ships: [Ship], before: Ship, timetable: Timetable, now: Time) -> Bool {
  any ship in ships { ship.carries_on_from(before, timetable, now) }
}

// A ship is new only if the fleet has grown, and then it's ready at once in the first port.
spec fn Service.adds_only_as_needed(self, before: Service, now: Time) -> Bool {
  every ship in @fleet {
    is_added = ship.leg == 0 and ship.ready == now and ship.sets_out_by(@plan.timetable)
    (is_added and @fleet.size > before.fleet.size)
      or any earlier in before.fleet { ship.carries_on_from(earlier, @plan.timetable, now) }
  }
}

// A ship is given up only if the fleet has shrunk, and none vanishes at sea.
spec fn Service.gives_up_only_as_needed(self, before: Service, now: Time) -> Bool {
  timetable = @plan.timetable
  (every ship in before.leaving { carries_on_in(@leaving, ship, timetable, now) })
    and every ship in before.fleet {
      is_let_go = now < ship.voyage.departs or carries_on_in(@leaving, ship, timetable, now)
      carries_on_in(@fleet, ship, timetable, now) or (is_let_go and @fleet.size < before.fleet.size)
    }
}

pub spec fn Service.has_replanned_from(self, before: Service, now: Time) -> Bool {
  opaque

  @first_sailing() == before.first_sailing()
    and @adds_only_as_needed(before, now)
    and @gives_up_only_as_needed(before, now)
}

// Plans again for a new chart, and adds or gives up ships to match.
pub fn Service.replan(edit self, passages: [Passage], chart: Chart, now: Time) {
  require passages.size == @plan.timetable.route.size
  proved require @is_as_of(now) and @keeps_time(now)
  claim @has_replanned_from(old self, now)
  claim @heeds(chart) and @is_as_of(now) and @keeps_time(now)
  claim @plan.routes == routes(passages, chart) and @plan.usual_weeks == old @plan.usual_weeks

  prove none_overdue(@fleet, now)
  plan = Plan.choose(routes(passages, chart), @plan.usual_weeks)
  timetable = plan.timetable

  // Spare ships in the first port are the first to go, and then those that are furthest round.
  var ships = without_spares(@fleet, timetable, chart, now)
  given_up = give_up_furthest(edit ships, edit @sailings, timetable.weeks, now)
  leaving = @leaving + given_up.filter(ship => ship.is_at_sea(now))
  @leaving = all_replanned(leaving, timetable, chart, now)
  prove every ship in old @leaving { carries_on_in(@leaving, ship, timetable, now) }
  prove every ship in given_up {
    now < ship.voyage.departs or carries_on_in(@leaving, ship, timetable, now)
  }

  var fleet = fleet_replanned(ships, @sailings, timetable, chart, now)
  add_ships(edit fleet, edit @next_id, @sailings, timetable, now)
  prove every i, ship in ships { fleet[i].carries_on_from(ship, timetable, now) }
  prove every ship in ships { carries_on_in(fleet, ship, timetable, now) }
  prove ships_heed(fleet, chart)
  prove every ship in fleet { ship.keeps_to(timetable, now) }
  (@plan, @fleet) = (plan, fleet)
}

// What a fleet has to be, as to its sailings.
spec fn is_rostered(fleet: [Ship], sailings: Sailings, now: Time) -> Bool {
  sailings.none_skipped(fleet)
    and sailings.are_kept_by(fleet)
    and none_shared(fleet)
    and none_early(fleet, now)
}

// Those that are waiting in the first port are still within the grace of their sailings.
spec fn none_overdue(ships: [Ship], now: Time) -> Bool {
  every ship in ships {
    ship.leg > 0 or now >= ship.voyage.departs or now <= ship.sailing + grace
  }
}

fn all_replanned(ships: [Ship], timetable: Timetable, chart: Chart, now: Time) -> List<Ship> {
  proved require all_heed(timetable.route, chart)
  claim ships_heed(result, chart) and result.size == ships.size
  claim every i, ship in result { ship.carries_on_from(ships[i], timetable, now) }
  claim every ship in ships { carries_on_in(result, ship, timetable, now) }

  ships.map(ship => ship.replanned(timetable, chart, now))
}

fn fleet_replanned(
  ships: [Ship],
  sailings: Sailings,
  timetable: Timetable,
  chart: Chart,
  now: Time,
) -> List<Ship> {
  proved require all_heed(timetable.route, chart)
  proved require is_rostered(ships, sailings, now) and none_overdue(ships, now)
  claim is_rostered(result, sailings, now) and ships_heed(result, chart)
  claim result.size == ships.size and every i, ship in result {
    ship.carries_on_from(ships[i], timetable, now) and ship.keeps_to(timetable, now)
  }

  fleet = ships.map(ship => ship.replanned(timetable, chart, now))
  prove every i, ship in ships { fleet[i].sailing == ship.sailing }
  fleet
}

// Adds ships in the first port until there's one for each week.
fn add_ships(
  edit fleet: List<Ship>,
  edit next_id: Int,
  sailings: Sailings,
  timetable: Timetable,
  now: Time,
) {
  proved require fleet.size <= timetable.weeks and is_rostered(fleet, sailings, now)
  claim fleet.size == timetable.weeks and is_rostered(fleet, sailings, now)
  claim every i, ship in old fleet { identical(fleet[i], ship) }
  claim every i in old fleet.size..fleet.size {
    fleet[i].leg == 0 and fleet[i].ready == now and fleet[i].sets_out_by(timetable)
  }

  while fleet.size < timetable.weeks {
    invariant is_rostered(fleet, sailings, now)

    fleet.push(Ship(next_id, sailings.first_free(fleet, now), 0, now, timetable))
    next_id += 1
  }
}

spec fn is_in_order(ships: [Ship]) -> Bool {
  every later in 0..ships.size {
    every earlier in 0..later { ships[earlier].sailing <= ships[later].sailing }
  }
}

// The rest of the fleet, in the order of its sailings.
fn without_spares(fleet: [Ship], timetable: Timetable, chart: Chart, now: Time) -> List<Ship> {
  proved require all_heed(timetable.route, chart) and none_early(fleet, now)
  claim none_early(result, now)
  claim if none_shared(fleet) { none_shared(result) }
  claim min(fleet.size, timetable.weeks) <= result.size <= fleet.size
  claim every ship in fleet {
    (now < ship.voyage.departs and fleet.size > timetable.weeks)
      or any other in result { identical(ship, other) }
  }

  claim every ship in result {
    any other in fleet { identical(ship, other) }
  }

  claim every i in 0..result.size - timetable.weeks { result[i].sailing <= now }
  claim every sailings: Sailings {
    if sailings.none_skipped(fleet) { sailings.none_skipped(result) }
  }

  var ships = fleet.sorted_by(ship => ship.sailing)
  while has_spare(ships, timetable, chart, now) {
    invariant is_in_order(ships) and none_early(ships, now)
    invariant every sailings: Sailings {
      if sailings.none_skipped(fleet) { sailings.none_skipped(ships) }
    }

    _ = ships.pop()
  }

  ships
}

// Takes ships off the front of the list until there's one for each week, and returns them.
fn give_up_furthest(
  edit ships: List<Ship>,
  edit sailings: Sailings,
  weeks: Weeks,
  now: Time,
) -> List<Ship> {
  proved require sailings.none_skipped(ships) and none_early(ships, now)
  proved require every i in 0..ships.size - weeks { ships[i].sailing <= now }
  claim ships.size <= weeks and sailings.none_skipped(ships) and none_early(ships, now)
  claim identical(result + ships, old ships) and ships.size == min(old ships.size, weeks)
  claim sailings.first == old sailings.first and sailings.open <= max(old sailings.open, now + week)

  var given_up = List<Ship>()
  while ships.size > weeks {
    sailings.close(ships[0].sailing)
    given_up.push(ships.remove(0))
  }

  given_up
}

// The last of these ships is spare if it hasn't yet sailed, and the one that's a round trip ahead
// of it can take its sailing.
fn has_spare(ships: [Ship], timetable: Timetable, chart: Chart, now: Time) -> Bool {
  proved require all_heed(timetable.route, chart)

  if ships.size <= timetable.weeks { return false }
  (last, relief) = (ships[ships.size - 1], ships[ships.size - 1 - timetable.weeks])
  if last.has_sailed(now) { return false }
  not relief.has_sailed(now)
    or relief.replanned(timetable, chart, now).ready_to_sail_again(timetable)
      <= last.sailing + grace
}

// Each ship has gone from port to port until it's on a leg that isn't over by now. One that's being
// given up stays as it was until it reaches port, and then goes.
pub spec fn Service.has_sailed_from(self, before: Service, now: Time) -> Bool {
  identical(@plan, before.plan)
    and @first_sailing() == before.first_sailing()
    and identical(@leaving, before.leaving.filter(ship => ship.voyage.end() > now))
    and @fleet.size == before.fleet.size
    and every i, ship in @fleet {
      ship.voyage.end() > now and ship.has_come_from(before.fleet[i], @plan.timetable, now)
    }
}

// Starts each ship that has reached port on its next leg, in the order that they came in.
pub fn Service.sail(edit self, now: Time) {
  proved require @is_as_of(now)
  claim identical(@plan, old @plan) and @is_as_of(now)
  claim @has_sailed_from(old self, now)
  claim if (old self).keeps_time(now) { @keeps_time(now) }
  claim every chart: Chart {
    if (old self).heeds(chart) { @heeds(chart) }
  }

  prove every ship in @fleet { ship.has_come_from(ship, @plan.timetable, now) } by {
    starts_a_logbook(ship, @plan.timetable, now)
  }

  while first_in(@fleet, now) is some(i) {
    invariant @fleet.size == old @fleet.size
    invariant every place, ship in @fleet {
      ship.has_come_from((old @fleet)[place], @plan.timetable, now)
    }

    next = onward(@fleet[i], @fleet, @plan.timetable, edit @sailings)
    proof logs_a_leg((old @fleet)[i], @fleet[i], next, @plan.timetable, now)
    @fleet[i] = next
  }

  @leaving.retain(ship => ship.voyage.arrives() > now)
}

// The place in the fleet of the ship that arrived first, if any has by now.
fn first_in(fleet: [Ship], now: Time) -> Size? {
  claim if result is some(first) {
    first < fleet.size
      and every ship in fleet { fleet[first].voyage.end() <= min(ship.voyage.end(), now) }
  } else {
    every ship in fleet { ship.voyage.end() > now }
  }

  earliest = try fleet.map(ship => ship.voyage.arrives()).min()
  if earliest > now { return none }
  fleet.find_where(ship => ship.voyage.arrives() == earliest)
}

fn onward(ship: Ship, fleet: [Ship], timetable: Timetable, edit sailings: Sailings) -> Ship {
  claim result.goes_on_from(ship, timetable)
  claim result.leg > 0 or not is_taken(result.sailing, fleet)

  ready = ship.ready_to_go_on(timetable)
  leg = (ship.leg + 1) % timetable.route.size
  if leg > 0 { return Ship(ship.id, ship.sailing, leg, ready, timetable) }
  sailings.close(ship.sailing)
  Ship(ship.id, sailings.first_free(fleet, ready), 0, ready, timetable)
}

pub fn Service.ships(self) -> List<Ship> { @fleet + @leaving }
