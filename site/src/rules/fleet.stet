// The steps by which a service adds, gives up, replans and moves on its ships.
import ./chart { Chart }
import ./clock { Time, hour, week }
import ./passage { all_heed }
import ./sailings { Sailings, grace, is_taken, none_shared }
import ./ship { Ship, logs_a_leg, starts_a_logbook }
import ./timetable { Timetable, Weeks }

pub spec fn ships_heed(ships: [Ship], chart: Chart) -> Bool {
  every ship in ships { ship.voyage.course.heeds(chart) }
}

pub spec fn all_given_up(ships: [Ship], timetable: Timetable) -> Bool {
  every ship in ships { ship.duty is :given_up and ship.aims_by(timetable) }
}

pub spec fn none_early(ships: [Ship], now: Time) -> Bool {
  every ship in ships {
    ship.sailing <= ship.voyage.departs and (ship.leg == 0 or ship.sailing <= now)
  }
}

pub spec fn carries_on_in(ships: [Ship], before: Ship, timetable: Timetable, now: Time) -> Bool {
  any ship in ships { ship.carries_on_from(before, timetable, now) }
}

// It has come port by port from `before`, on the same round trip. It's on a leg that isn't over by
// now, unless that's the last.
spec fn is_homeward_from(ship: Ship, before: Ship, timetable: Timetable, now: Time) -> Bool {
  opaque

  ship.has_come_from(before, timetable, now)
    and ship.sailing == before.sailing
    and (ship.voyage.end() > now or ship.leg + 1 >= timetable.route.size)
}

// Each of the earlier ships has gone on with its round trip, and is left out only if that's over.
pub spec fn finish_their_trips(
  ships: [Ship],
  earlier: [Ship],
  timetable: Timetable,
  now: Time,
) -> Bool {
  opaque

  any moved: List<Ship> {
    identical(ships, moved.filter(ship => ship.voyage.end() > now)[..])
      and moved.size == earlier.size
      and every i, ship in moved { is_homeward_from(ship, earlier[i], timetable, now) }
  }
}

// What a fleet has to be, as to its sailings.
pub spec fn is_rostered(fleet: [Ship], sailings: Sailings, now: Time) -> Bool {
  sailings.none_skipped(fleet)
    and sailings.are_kept_by(fleet)
    and none_shared(fleet)
    and none_early(fleet, now)
}

// Those that are waiting in the first port are still within the grace of their sailings.
pub spec fn none_overdue(ships: [Ship], now: Time) -> Bool {
  every ship in ships {
    ship.leg > 0 or now >= ship.voyage.departs or now <= ship.sailing + grace
  }
}

// Plans again for ships that have been given up.
pub fn leaving_replanned(
  ships: [Ship],
  timetable: Timetable,
  chart: Chart,
  now: Time,
) -> List<Ship> {
  proved require all_heed(timetable.route, chart)
  claim ships_heed(result, chart) and result.size == ships.size
  claim all_given_up(result, timetable)
  claim every i, ship in result { ship.carries_on_from(ships[i], timetable, now) }
  claim every ship in ships { carries_on_in(result, ship, timetable, now) }

  ships.map(ship => ship.replanned(timetable, chart, now).assigned(:given_up, timetable))
}

// The same for ships that hold sailings, which they keep.
pub fn fleet_replanned(
  ships: [Ship],
  sailings: Sailings,
  timetable: Timetable,
  chart: Chart,
  now: Time,
) -> List<Ship> {
  proved require all_heed(timetable.route, chart)
  proved require is_rostered(ships, sailings, now) and none_overdue(ships, now)
  claim is_rostered(result, sailings, now) and ships_heed(result, chart)
  claim result.size == ships.size and every i, ship in result {
    ship.carries_on_from(ships[i], timetable, now) and ship.keeps_to(timetable, now)
  }

  claim every ship in result { ship.duty is :in_turn }

  fleet = ships.map(ship => ship.replanned(timetable, chart, now))
  prove every i, ship in ships { fleet[i].sailing == ship.sailing }
  fleet
}

// Adds ships in the first port until there's one for each week.
pub fn add_ships(
  edit fleet: List<Ship>,
  edit next_id: Int,
  sailings: Sailings,
  timetable: Timetable,
  now: Time,
) {
  proved require fleet.size <= timetable.weeks and is_rostered(fleet, sailings, now)
  claim fleet.size == timetable.weeks and is_rostered(fleet, sailings, now)
  claim every i, ship in old fleet { identical(fleet[i], ship) }
  claim every i in old fleet.size..fleet.size {
    fleet[i].leg == 0
      and fleet[i].ready == now
      and fleet[i].sets_out_by(timetable)
      and fleet[i].duty is :in_turn
  }

  while fleet.size < timetable.weeks {
    fleet.push(Ship(next_id, sailings.first_free(fleet, now), 0, now, timetable))
    next_id += 1
  }
}

// Tells each ship that has lost its turn when it's needed, so that it hurries only for that. Each
// answer relies on those before it. The last to have sailed go first, so they're the ones to ease.
pub fn ease_off(edit fleet: List<Ship>, sailings: Sailings, timetable: Timetable) {
  proved require every ship in fleet { ship.duty is :in_turn and ship.aims_by(timetable) }
  claim fleet.size == old fleet.size
  claim every i, ship in fleet {
    ship.serves_by(timetable) and ship.only_repaces((old fleet)[i])
  }

  for i in reverse 0..fleet.size {
    // The prover needs only the second of these. The others show what each turn of the loop keeps.
    invariant fleet.size == old fleet.size
    invariant every waiting in 0..i { identical(fleet[waiting], (old fleet)[waiting]) }
    invariant every judged in i..fleet.size {
      fleet[judged].serves_by(timetable) and fleet[judged].only_repaces((old fleet)[judged])
    }

    turn = fleet[i].sailing + timetable.weeks * week
    if fleet[i].ready_at_best(timetable, true) <= turn + grace { continue }
    needed = first_needing(i, fleet, sailings, timetable)
    fleet[i] = fleet[i].assigned(:out_of_turn(needed), timetable)
  }
}

// The first sailing that a ship could make, and that none of the others would take on time or as
// soon as it could. There's no need to look past one that it can make without hurrying.
fn first_needing(place: Size, fleet: [Ship], sailings: Sailings, timetable: Timetable) -> Time {
  var others = fleet.list(), ahead = sailings
  ship = others.remove(place)
  ahead.close(ship.sailing)
  (soonest, unhurried) = (ship.ready_at_best(timetable, true), ship.ready_at_best(timetable, false))
  last_stay = timetable.route[timetable.route.size - 1].stay * hour
  loop {
    sailing = ahead.first_free(others, soonest)
    if sailing >= unhurried { return sailing }
    next = first_in(others, max(sailing, soonest) - last_stay) else return sailing
    others[next] = onward(others[next], others, timetable, edit ahead)
  }
}

spec fn is_in_order(ships: [Ship]) -> Bool {
  every later in 0..ships.size {
    every earlier in 0..later { ships[earlier].sailing <= ships[later].sailing }
  }
}

// The rest of the fleet, in the order of its sailings.
pub fn without_spares(fleet: [Ship], timetable: Timetable, chart: Chart, now: Time) -> List<Ship> {
  proved require all_heed(timetable.route, chart) and none_early(fleet, now)
  claim none_early(result, now)
  claim if none_shared(fleet) { none_shared(result) }
  claim min(fleet.size, timetable.weeks) <= result.size <= fleet.size
  claim every ship in fleet {
    (not ship.has_sailed(now) and fleet.size > timetable.weeks)
      or any other in result { identical(ship, other) }
  }

  claim every ship in result {
    any other in fleet { identical(ship, other) }
  }

  claim every i in 0..result.size - timetable.weeks { result[i].sailing <= now }
  claim every sailings: Sailings {
    if sailings.none_skipped(fleet) { sailings.none_skipped(result) }
  }

  var ships = fleet.sorted_by(ship => ship.sailing)
  while has_spare(ships, timetable, chart, now) {
    invariant is_in_order(ships) and none_early(ships, now)
    invariant every sailings: Sailings {
      if sailings.none_skipped(fleet) { sailings.none_skipped(ships) }
    }

    _ = ships.pop()
  }

  ships
}

// Takes out the ships that sailed last until there's one for each week, and returns them. Those
// that sailed earlier will be back sooner, so they're the ones that can make the coming sailings.
pub fn give_up_latest(
  edit ships: List<Ship>,
  edit sailings: Sailings,
  weeks: Weeks,
  now: Time,
) -> List<Ship> {
  proved require sailings.none_skipped(ships) and none_early(ships, now) and none_shared(ships)
  proved require every i in 0..ships.size - weeks { ships[i].sailing <= now }
  claim sailings.none_skipped(ships) and none_early(ships, now) and none_shared(ships)
  claim ships.size == min(old ships.size, weeks) and result.size == old ships.size - ships.size
  claim every ship in ships {
    any earlier in old ships { identical(ship, earlier) }
  }

  claim every earlier in old ships {
    (any ship in ships { identical(ship, earlier) })
      or any ship in result { identical(ship, earlier) }
  }

  claim sailings.first == old sailings.first and sailings.open <= max(old sailings.open, now + week)

  var given_up = List<Ship>()
  while ships.size > weeks {
    latest = ships.find_last_where(ship => ship.sailing <= now) else panic("the first has sailed")
    sailings.close(ships[latest].sailing)
    given_up.push(ships.remove(latest))
  }

  given_up
}

// The last of these ships is spare if it hasn't yet sailed, and those ahead of it can take its
// sailing and the ones after that in turn, for a whole round trip.
fn has_spare(ships: [Ship], timetable: Timetable, chart: Chart, now: Time) -> Bool {
  proved require all_heed(timetable.route, chart)
  claim if result {
    ships.size > timetable.weeks and not ships[ships.size - 1].has_sailed(now)
  }

  claim if not result and ships.size > timetable.weeks {
    any i in ships.size - 1 - timetable.weeks..ships.size { ships[i].has_sailed(now) }
  }

  if ships.size <= timetable.weeks { return false }
  last = ships[ships.size - 1]
  if last.has_sailed(now) { return false }
  for turn in 0..timetable.weeks {
    relief = ships[ships.size - 1 - timetable.weeks + turn]
    if not relief.has_sailed(now) { continue }
    ready = relief.replanned(timetable, chart, now).ready_to_sail_again(timetable)
    if ready > last.sailing + turn * week + grace { return false }
  }

  true
}

// The place in the fleet of the ship that arrived first, if any has by now.
pub fn first_in(fleet: [Ship], now: Time) -> Size? {
  claim if result is some(first) {
    first < fleet.size
      and every ship in fleet { fleet[first].voyage.end() <= min(ship.voyage.end(), now) }
  } else {
    every ship in fleet { ship.voyage.end() > now }
  }

  earliest = try fleet.map(ship => ship.voyage.arrives()).min()
  if earliest > now { return none }
  fleet.find_where(ship => ship.voyage.arrives() == earliest)
}

pub fn onward(ship: Ship, fleet: [Ship], timetable: Timetable, edit sailings: Sailings) -> Ship {
  claim result.goes_on_from(ship, timetable)
  claim result.leg > 0 or not is_taken(result.sailing, fleet)

  if ship.leg + 1 < timetable.route.size { return ship.on_next_leg(timetable) }
  ready = ship.ready_to_go_on(timetable)
  sailings.close(ship.sailing)
  Ship(ship.id, sailings.first_free(fleet, ready), 0, ready, timetable)
}

// Moves on the ships that have been given up, and leaves out those that are back in the first port.
pub fn still_out(leaving: [Ship], timetable: Timetable, now: Time) -> List<Ship> {
  claim finish_their_trips(result, leaving, timetable, now)
  claim if all_given_up(leaving, timetable) { all_given_up(result, timetable) }
  claim every chart: Chart {
    if ships_heed(leaving, chart) and all_heed(timetable.route, chart) { ships_heed(result, chart) }
  }

  moved = leaving.map(ship => homeward(ship, timetable, now))
  out = moved.filter(ship => ship.voyage.arrives() > now)
  prove identical(out, moved.filter(ship => ship.voyage.end() > now))
  out
}

fn homeward(before: Ship, timetable: Timetable, now: Time) -> Ship {
  claim is_homeward_from(result, before, timetable, now)
  claim identical(result, before) or result.sets_out_by(timetable)
  claim result.duty == before.duty

  proof starts_a_logbook(before, timetable, now)
  var ship = before
  while ship.voyage.arrives() <= now and ship.leg + 1 < timetable.route.size {
    invariant ship.sailing == before.sailing and ship.duty == before.duty

    next = ship.on_next_leg(timetable)
    proof logs_a_leg(before, ship, next, timetable, now)
    ship = next
  }

  ship
}
