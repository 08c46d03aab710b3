// A ship of a service, which works its way round the timetable one voyage at a time.
import ./chart { Chart }
import ./clock { Time, hour, week }
import ./passage { all_heed }
import ./sailings { grace }
import ./timetable { Timetable, hurrying_is_no_slower, port_times_join_up, rest_fits }
import ./voyage { Voyage }

// A ship that has lost its turn has the first sailing that would be missed or late without it.
pub type Duty = in_turn | out_of_turn(needed: Time) | given_up

// `sailing` is when the timetable has this round trip leave its first port. `ready` is when the
// ship's cargo is worked, which is the earliest that it can begin this leg.
pub data Ship { id: Int, sailing: Time, leg: Size, ready: Time, duty: Duty, voyage: Voyage }

// The soonest that it could be ready to sail again, going from the start of its present voyage.
pub spec fn Ship.soonest(self, timetable: Timetable, may_hurry: Bool) -> Int {
  require @leg < timetable.route.size

  @voyage.departs
    + @voyage.course.mileage.seconds(timetable.quickest(@leg, may_hurry))
    + timetable.route[@leg].stay * hour
    + timetable.time_from(@leg + 1, may_hurry)
}

// Even flat out, it would be more than two days late for its turn. That's the sailing that's as
// many weeks after its present one as the service has ships.
pub spec fn Ship.has_lost_turn(self, timetable: Timetable) -> Bool {
  require @leg < timetable.route.size

  @soonest(timetable, true) > @sailing + timetable.weeks * week + 48 * hour
}

spec fn Ship.may_hurry(self, timetable: Timetable) -> Bool {
  require @leg < timetable.route.size

  match @duty {
    :in_turn => true
    :out_of_turn(needed) => @soonest(timetable, false) > needed
    :given_up => false
  }
}

// It's aiming for the time at which this timetable has it in its next port, and hurries for that
// only if its duty lets it.
pub spec fn Ship.aims_by(self, timetable: Timetable) -> Bool {
  @leg < timetable.route.size
    and @voyage.due == timetable.due_in(@sailing, @leg)
    and @voyage.quickest == timetable.quickest(@leg, @may_hurry(timetable))
}

// It takes the timetable's course for its leg, as soon as it's both ready and due out.
pub spec fn Ship.sets_out_by(self, timetable: Timetable) -> Bool {
  @aims_by(timetable)
    and identical(@voyage.course, timetable.route[@leg].course)
    and @voyage.departs == max(@ready, timetable.due_out(@sailing, @leg))
}

// A ship at sea may still be on the course of an earlier timetable.
pub spec fn Ship.keeps_to(self, timetable: Timetable, now: Time) -> Bool {
  @aims_by(timetable) and (now >= @voyage.departs or @sets_out_by(timetable))
}

// It's the ship that came in as `before`. It takes that port's stay, no more and no less, and then
// sets out on the next leg. After the last leg comes the first, of a later sailing.
pub spec fn Ship.goes_on_from(self, before: Ship, timetable: Timetable) -> Bool {
  before.leg < timetable.route.size
    and @id == before.id
    and @ready == before.voyage.end() + timetable.route[before.leg].stay * hour
    and @sets_out_by(timetable)
    and if before.leg + 1 < timetable.route.size {
      @leg == before.leg + 1 and @sailing == before.sailing and @duty == before.duty
    } else {
      @leg == 0 and @sailing > before.sailing and @duty is :in_turn
    }
}

// While the chart stays as it is, a late ship that has kept its turn makes up all of each leg's
// spare time, and never falls further behind. So with no time to spare, it stays exactly as late.
// This goes on into its next round trip, if that's a whole round trip after the last.
pub proof fn lateness_falls_by_the_spare_time(ship: Ship, before: Ship, timetable: Timetable) {
  require before.aims_by(timetable) and ship.goes_on_from(before, timetable)
  require before.duty is :in_turn
  require ship.leg > 0 or ship.sailing == before.sailing + timetable.weeks * week
  claim ship.voyage.departs == timetable.due_out(ship.sailing, ship.leg) + before.voyage.lateness()
  claim ship.voyage.lateness() == max(0, before.voyage.lateness() - timetable.spare(ship.leg))
  claim ship.voyage.lateness() <= before.voyage.lateness()

  port_times_join_up(timetable, before.sailing, before.leg)
}

// It's in the fleet, and eases off only if it has lost its turn.
pub spec fn Ship.serves_by(self, timetable: Timetable) -> Bool {
  @aims_by(timetable) and match @duty {
    :in_turn => not @has_lost_turn(timetable)
    :out_of_turn(_) => @has_lost_turn(timetable)
    :given_up => false
  }
}

pub proof fn sailing_within_grace_keeps_turn(ship: Ship, timetable: Timetable) {
  require ship.sets_out_by(timetable) and ship.leg == 0 and ship.ready <= ship.sailing + grace
  claim not ship.has_lost_turn(timetable)

  rest_fits(timetable, ship.sailing, 0)
}

// While the chart stays as it is, no ship loses its turn or gets it back.
pub proof fn goes_on_serving(ship: Ship, before: Ship, timetable: Timetable) {
  require before.serves_by(timetable) and ship.goes_on_from(before, timetable)
  require ship.leg > 0 or ship.ready <= ship.sailing + grace
  claim ship.serves_by(timetable)

  port_times_join_up(timetable, before.sailing, before.leg)
  rest_fits(timetable, ship.sailing, ship.leg)
  rest_fits(timetable, before.sailing, before.leg)
  if ship.leg == 0 { sailing_within_grace_keeps_turn(ship, timetable) }
}

// Easing off never makes a ship late for the sailing that it's needed for, or later if it was late.
pub proof fn easing_off_delays_nothing(
  ship: Ship,
  before: Ship,
  timetable: Timetable,
  needed: Time,
) {
  require before.serves_by(timetable) and ship.goes_on_from(before, timetable)
  require before.duty == :out_of_turn(needed)

  spec ready = if ship.leg == 0 { ship.ready } else { ship.soonest(timetable, true) }

  claim ready <= max(needed, before.soonest(timetable, true))

  port_times_join_up(timetable, before.sailing, before.leg)
  rest_fits(timetable, before.sailing, before.leg)
  prove before.voyage.cruising == before.voyage.quickest
  prove ship.leg == 0 or ship.voyage.departs == ship.ready
  hurrying_is_no_slower(timetable, before.leg + 1)
}

// One ship as it was on each of its legs, in order.
pub spec data Logbook { legs: List<Ship> }

// It leads from `first` to `last`, and each leg was finished by now before the next was begun.
pub spec fn Logbook.leads(self, first: Ship, last: Ship, timetable: Timetable, now: Time) -> Bool {
  @legs.size >= 1
    and identical(@legs[0], first)
    and identical(@legs[@legs.size - 1], last)
    and every i in 1..@legs.size {
      @legs[i - 1].voyage.end() <= now and @legs[i].goes_on_from(@legs[i - 1], timetable)
    }
}

// It has got here from `before` port by port, by any number of legs or by none.
pub spec fn Ship.has_come_from(self, before: Ship, timetable: Timetable, now: Time) -> Bool {
  any log: Logbook { log.leads(before, self, timetable, now) }
}

pub proof fn starts_a_logbook(ship: Ship, timetable: Timetable, now: Time) {
  claim ship.has_come_from(ship, timetable, now)

  prove Logbook { legs: [ship] }.leads(ship, ship, timetable, now)
}

pub proof fn logs_a_leg(first: Ship, ship: Ship, next: Ship, timetable: Timetable, now: Time) {
  require ship.has_come_from(first, timetable, now)
  require ship.voyage.end() <= now and next.goes_on_from(ship, timetable)
  claim next.has_come_from(first, timetable, now)

  prove every log: Logbook {
    if log.leads(first, ship, timetable, now) {
      Logbook { legs: log.legs + [next] }.leads(first, next, timetable, now)
    }
  }
}

// A ship that's ready on time leaves on time and arrives on time.
pub proof fn ready_on_time_is_on_time(ship: Ship, timetable: Timetable) {
  require ship.sets_out_by(timetable) and ship.ready <= timetable.due_out(ship.sailing, ship.leg)
  claim ship.voyage.departs == timetable.due_out(ship.sailing, ship.leg)
  claim ship.voyage.end() <= timetable.due_in(ship.sailing, ship.leg)
}

// A ship never leaves ahead of the timetable, and a late one still takes its whole stay in port.
pub fn Ship.new(id: Int, sailing: Time, leg: Size, ready: Time, timetable: Timetable) -> Ship {
  claim result.id == id and result.sailing == sailing and result.leg == leg
  claim result.ready == ready and result.sets_out_by(timetable) and result.duty is :in_turn

  departs = max(ready, sailing + timetable.departure(leg) * hour)
  due = sailing + timetable.arrival(leg) * hour
  voyage = Voyage(timetable.route[leg].course, departs, due)
  Ship { id, sailing, leg, ready, duty: :in_turn, voyage }
}

// Nothing differs but its duty and its speed.
pub spec fn Ship.only_repaces(self, before: Ship) -> Bool {
  identical(self, Ship { ..before, duty: @duty, voyage: @voyage })
    and identical(@voyage.course, before.voyage.course)
    and @voyage.departs == before.voyage.departs
    and @voyage.due == before.voyage.due
}

// Plans the speed again for a voyage that hasn't begun, or that begins where the ship is now.
pub fn Ship.assigned(self, duty: Duty, timetable: Timetable) -> Ship {
  claim result.duty == duty and result.only_repaces(self)
  claim if @aims_by(timetable) { result.aims_by(timetable) }
  claim every before: Ship {
    every now: Time {
      if @carries_on_from(before, timetable, now) { result.carries_on_from(before, timetable, now) }
    }
  }

  may_hurry = match duty {
    :in_turn => true
    :out_of_turn(needed) => @ready_at_best(timetable, false) > needed
    :given_up => false
  }

  quickest = timetable.quickest(@leg, may_hurry)
  Ship {
    ..self,
    duty,
    voyage: Voyage(@voyage.course, @voyage.departs, @voyage.due, quickest: quickest),
  }
}

// One that has lost its turn stops hurrying at the first port from which it no longer has to.
pub fn Ship.on_next_leg(self, timetable: Timetable) -> Ship {
  require @leg + 1 < timetable.route.size
  claim result.goes_on_from(self, timetable)

  Ship(@id, @sailing, @leg + 1, @ready_to_go_on(timetable), timetable).assigned(@duty, timetable)
}

pub fn Ship.is_at_sea(self, now: Time) -> Bool { now >= @voyage.departs }

// Whether it has left the first port on this round trip.
pub fn Ship.has_sailed(self, now: Time) -> Bool { @leg > 0 or @is_at_sea(now) }

// When its cargo will have been worked in the port at the end of this leg.
pub fn Ship.ready_to_go_on(self, timetable: Timetable) -> Time {
  @voyage.arrives() + timetable.route[@leg].stay * hour
}

// The same for the end of this round trip, if the chart stays as it is and it doesn't ease off.
pub fn Ship.ready_to_sail_again(self, timetable: Timetable) -> Time {
  var ready = @ready_to_go_on(timetable)
  for leg in @leg + 1..timetable.route.size {
    ready = Ship(@id, @sailing, leg, ready, timetable).ready_to_go_on(timetable)
  }

  ready
}

pub fn Ship.ready_at_best(self, timetable: Timetable, may_hurry: Bool) -> Int {
  require @leg < timetable.route.size
  claim result == @soonest(timetable, may_hurry)

  at_sea = @voyage.course.mileage.seconds(timetable.quickest(@leg, may_hurry))
  @voyage.departs + at_sea + timetable.seconds_after(@leg, may_hurry)
}

// It's the ship that was `before` until the chart changed, on the same leg of the same sailing. In
// port it's held up no longer than it was, and at sea it goes on from where it is.
pub spec fn Ship.carries_on_from(self, before: Ship, timetable: Timetable, now: Time) -> Bool {
  opaque

  @id == before.id
    and @sailing == before.sailing
    and @leg == before.leg
    and if now >= before.voyage.departs {
      @ready == before.ready and @aims_by(timetable) and @voyage.continues(before.voyage, now)
    } else {
      @ready == max(before.ready, now) and @sets_out_by(timetable)
    }
}

// A ship in port takes the new timetable's course. One at sea finishes the course that it's on, in
// the time that the new timetable gives it. Whether it should ease off has to be judged afresh.
pub fn Ship.replanned(self, timetable: Timetable, chart: Chart, now: Time) -> Ship {
  proved require all_heed(timetable.route, chart)
  claim result.voyage.course.heeds(chart) and result.keeps_to(timetable, now)
  claim result.sailing == @sailing and result.leg == @leg and result.ready >= @ready
  claim result.carries_on_from(self, timetable, now) and result.duty is :in_turn
  claim result.ready == if now >= @voyage.departs { @ready } else { max(@ready, now) }

  if not @is_at_sea(now) {
    return Ship(@id, @sailing, @leg, max(@ready, now), timetable)
  }

  due = @sailing + timetable.arrival(@leg) * hour
  Ship { ..self, duty: :in_turn, voyage: @voyage.resurveyed(chart, now, due) }
}
