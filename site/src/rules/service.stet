// A weekly service: its plan, and a ship for each week of the round trip.
import ./chart { Chart }
import ./clock { Time, week }
import ./fleet {
  add_ships, all_given_up, carries_on_in, ease_off, finish_their_trips, first_in, fleet_replanned,
  give_up_latest, leaving_replanned, none_early, none_overdue, onward, ships_heed, still_out,
  without_spares,
}
import ./passage { Passage, all_heed, routes }
import ./plan { Plan }
import ./sailings { Sailings, grace, is_taken, none_shared }
import ./ship {
  Ship, goes_on_serving, logs_a_leg, sailing_within_grace_keeps_turn, starts_a_logbook,
}
import ./timetable { Weeks }

// `leaving` has the ships that are no longer needed, until they finish their round trips.
pub type Service {
  pub readonly plan: Plan,
  pub readonly fleet: List<Ship>,
  pub readonly leaving: List<Ship>,
  sailings: Sailings,
  next_id: Int,
}
  // There's one ship for each week.
  claim @fleet.size == @plan.timetable.weeks
  // The plan depends only on the routes that are compared, and not on what came before.
  claim identical(@plan, Plan.choose(@plan.routes, @plan.wanted_weeks))
  claim @sailings.none_skipped(@fleet)
  // No two ships hold the same sailing.
  claim none_shared(@fleet)
  claim @sailings.are_kept_by(@fleet)
  claim every ship in @fleet { ship.serves_by(@plan.timetable) }
  claim all_given_up(@leaving, @plan.timetable)

pub spec fn Service.heeds(self, chart: Chart) -> Bool {
  all_heed(@plan.timetable.route, chart)
    and ships_heed(@fleet, chart)
    and ships_heed(@leaving, chart)
}

// No ship waits in the first port for a later sailing while one that's still to come, and that it
// would be ready for, has no ship.
pub spec fn Service.sails_in_turn(self, now: Time) -> Bool {
  every ship in @fleet {
    every sailing: Time {
      could_make = ship.leg == 0 and ship.ready <= sailing + grace
      if @sailings.has(sailing) and could_make and now < sailing < ship.sailing {
        is_taken(sailing, @fleet)
      }
    }
  }
}

pub spec fn Service.keeps_time(self, now: Time) -> Bool {
  every ship in @fleet { ship.keeps_to(@plan.timetable, now) }
}

pub spec fn Service.first_sailing(self) -> Time { @sailings.first }

// No sailing has been made or closed ahead of its time.
pub spec fn Service.is_as_of(self, now: Time) -> Bool {
  @sailings.open <= max(@sailings.first, now + week) and none_early(@fleet, now)
}

// Its ships begin in the first port, and leave a week apart.
pub fn Service.new(
  passages: [Passage],
  wanted_weeks: Weeks,
  first_sailing: Time,
  chart: Chart,
) -> Service {
  require passages.size >= 1
  claim result.heeds(chart)
  claim result.plan.routes == routes(passages, chart) and result.plan.wanted_weeks == wanted_weeks
  claim result.first_sailing() == first_sailing and result.leaving.is_empty()
  claim every i, ship in result.fleet {
    ship.sailing == first_sailing + i * week
      and ship.leg == 0
      and ship.voyage.departs == ship.sailing
  }

  claim every now: Time { result.is_as_of(now) and result.keeps_time(now) }

  plan = Plan.choose(routes(passages, chart), wanted_weeks)
  weeks = plan.timetable.weeks
  fleet = List.filled_by(weeks, id => Ship(id, first_sailing + id * week, 0, 0, plan.timetable))
  prove every sailing: Time {
    if Sailings(first_sailing).has(sailing) and sailing < first_sailing + weeks * week {
      fleet[(sailing - first_sailing) / week].sailing == sailing
    }
  }

  prove every ship in fleet { ship.serves_by(plan.timetable) } by {
    sailing_within_grace_keeps_turn(ship, plan.timetable)
  }

  Service { plan, fleet, leaving: [], sailings: Sailings(first_sailing), next_id: weeks }
}

// A ship is new only if the fleet has grown, and then it's ready at once in the first port.
spec fn Service.adds_only_as_needed(self, before: Service, now: Time) -> Bool {
  every ship in @fleet {
    is_added = ship.leg == 0 and ship.ready == now and ship.sets_out_by(@plan.timetable)
    (is_added and @fleet.size > before.fleet.size)
      or any earlier in before.fleet { ship.carries_on_from(earlier, @plan.timetable, now) }
  }
}

// A ship is given up only if the fleet has shrunk, and none vanishes in the middle of a round trip.
spec fn Service.gives_up_only_as_needed(self, before: Service, now: Time) -> Bool {
  timetable = @plan.timetable
  (every ship in before.leaving { carries_on_in(@leaving, ship, timetable, now) })
    and every ship in before.fleet {
      is_let_go = not ship.has_sailed(now) or carries_on_in(@leaving, ship, timetable, now)
      carries_on_in(@fleet, ship, timetable, now) or (is_let_go and @fleet.size < before.fleet.size)
    }
}

pub spec fn Service.has_replanned_from(self, before: Service, now: Time) -> Bool {
  opaque

  @first_sailing() == before.first_sailing()
    and @adds_only_as_needed(before, now)
    and @gives_up_only_as_needed(before, now)
}

// Plans again for a new chart or number of weeks, and adds or gives up ships to match.
pub fn Service.replan(
  edit self,
  passages: [Passage],
  wanted_weeks: Weeks,
  chart: Chart,
  now: Time,
) {
  require passages.size == @plan.timetable.route.size
  proved require @is_as_of(now) and @keeps_time(now)
  claim @has_replanned_from(old self, now)
  claim @heeds(chart) and @is_as_of(now) and @keeps_time(now)
  claim @plan.routes == routes(passages, chart) and @plan.wanted_weeks == wanted_weeks

  prove none_overdue(@fleet, now)
  plan = Plan.choose(routes(passages, chart), wanted_weeks)
  timetable = plan.timetable

  // Spare ships in the first port are the first to go, and then those that sailed last.
  var ships = without_spares(@fleet, timetable, chart, now)
  given_up = give_up_latest(edit ships, edit @sailings, timetable.weeks, now)
  @leaving = leaving_replanned(@leaving + given_up[..], timetable, chart, now)
  prove every ship in old @leaving { carries_on_in(@leaving, ship, timetable, now) }
  prove every ship in given_up { carries_on_in(@leaving, ship, timetable, now) }

  var fleet = fleet_replanned(ships, @sailings, timetable, chart, now)
  add_ships(edit fleet, edit @next_id, @sailings, timetable, now)
  ease_off(edit fleet, @sailings, timetable)
  prove every i, ship in ships { fleet[i].carries_on_from(ship, timetable, now) }
  prove every ship in ships { carries_on_in(fleet, ship, timetable, now) }

  // Each ship that's kept was in the fleet, and each of the others was a spare or was given up.
  prove every ship in ships {
    any earlier in @fleet { identical(ship, earlier) }
  }

  prove every ship in @fleet {
    is_let_go = not ship.has_sailed(now) or carries_on_in(@leaving, ship, timetable, now)
    carries_on_in(fleet, ship, timetable, now) or (is_let_go and fleet.size < @fleet.size)
  }

  prove ships_heed(fleet, chart)
  prove every ship in fleet { ship.keeps_to(timetable, now) }
  (@plan, @fleet) = (plan, fleet)
}

// Each ship has gone from port to port until it's on a leg that isn't over by now. One that's being
// given up does so until it's back in the first port, and then goes.
pub spec fn Service.has_sailed_from(self, before: Service, now: Time) -> Bool {
  identical(@plan, before.plan)
    and @first_sailing() == before.first_sailing()
    and finish_their_trips(@leaving, before.leaving, @plan.timetable, now)
    and @fleet.size == before.fleet.size
    and every i, ship in @fleet {
      ship.voyage.end() > now and ship.has_come_from(before.fleet[i], @plan.timetable, now)
    }
}

// Starts each ship that has reached port on its next leg, in the order that they came in.
pub fn Service.sail(edit self, now: Time) {
  proved require @is_as_of(now)
  claim identical(@plan, old @plan) and @is_as_of(now)
  claim @has_sailed_from(old self, now)
  claim if (old self).keeps_time(now) { @keeps_time(now) }
  claim every chart: Chart {
    if (old self).heeds(chart) { @heeds(chart) }
  }

  prove every ship in @fleet { ship.has_come_from(ship, @plan.timetable, now) } by {
    starts_a_logbook(ship, @plan.timetable, now)
  }

  while first_in(@fleet, now) is some(i) {
    // The prover can find these itself. They show what each turn of the loop keeps.
    invariant @fleet.size == old @fleet.size
    invariant every place, ship in @fleet {
      ship.has_come_from((old @fleet)[place], @plan.timetable, now)
    }

    next = onward(@fleet[i], @fleet, @plan.timetable, edit @sailings)
    proof logs_a_leg((old @fleet)[i], @fleet[i], next, @plan.timetable, now)
    proof goes_on_serving(next, @fleet[i], @plan.timetable)
    @fleet[i] = next
  }

  @leaving = still_out(@leaving, @plan.timetable, now)
}

pub fn Service.ships(self) -> List<Ship> { @fleet + @leaving }
