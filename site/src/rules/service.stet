// A weekly service: its plan, and a ship for each week of the round trip.
import ./chart { Chart }
import ./course { hour }
import ./passage { Passage, all_heed, routes }
import ./plan { Plan }
import ./ship { Ship }
import ./timetable { Timetable, Weeks, week }
import ./voyage { Time }

// A ship that's later than this for its next round trip waits for the week after.
const grace = 48 * hour

// The weekly sailings from the first port, which ships take in turn.
type Sailings { first: Time, next: Time }

fn Sailings.take_one(edit self, ready: Time) -> Time {
  while @next + grace < ready { @next += week }
  @next += week
  @next - week
}

// `leaving` has the ships that are no longer needed, until they reach their next port.
pub type Service {
  pub readonly plan: Plan,
  pub readonly fleet: List<Ship>,
  pub readonly leaving: List<Ship>,
  sailings: Sailings,
  next_id: Int,
}
  // There's one ship for each week.
  claim @fleet.size == @plan.timetable.weeks

pub spec fn ships_heed(ships: [Ship], chart: Chart) -> Bool {
  every ship in ships { ship.voyage.course.heeds(chart) }
}

pub spec fn Service.heeds(self, chart: Chart) -> Bool {
  all_heed(@plan.timetable.route, chart)
    and ships_heed(@fleet, chart)
    and ships_heed(@leaving, chart)
}

// No ship waits in the first port for a later sailing while one that's still to come, and that it
// would be ready for, has no ship.
pub spec fn Service.sails_in_turn(self, now: Time) -> Bool {
  every ship in @fleet {
    every sailing: Time {
      is_weekly = sailing >= @sailings.first and sailing % week == @sailings.first % week
      could_make = ship.leg == 0 and ship.ready <= sailing + grace
      if is_weekly and could_make and now < sailing < ship.sailing {
        any other in @fleet { other.sailing == sailing }
      }
    }
  }
}

// Its ships begin in the first port, and leave a week apart.
pub fn Service.new(
  passages: [Passage],
  usual_weeks: Weeks,
  first_sailing: Time,
  chart: Chart,
) -> Service {
  require passages.size >= 1
  claim result.heeds(chart)

  plan = Plan.choose(routes(passages, chart), usual_weeks)
  weeks = plan.timetable.weeks
  fleet = List.filled_by(weeks, id => Ship(id, first_sailing + id * week, 0, 0, plan.timetable))
  sailings = Sailings { first: first_sailing, next: first_sailing + weeks * week }
  Service { plan, fleet, leaving: [], sailings, next_id: weeks }
}

// Plans again for a new chart, and adds or gives up ships to match.
pub fn Service.replan(edit self, passages: [Passage], chart: Chart, now: Time) {
  require passages.size == @plan.timetable.route.size
  claim @heeds(chart)
  claim @plan.routes == routes(passages, chart) and @plan.usual_weeks == old @plan.usual_weeks

  plan = Plan.choose(routes(passages, chart), @plan.usual_weeks)
  timetable = plan.timetable

  // The ships that are furthest round are the ones to go.
  ships = @fleet.sorted_by(ship => -ship.sailing)
  kept = min(ships.size, timetable.weeks)
  var fleet = ships[..kept].map(ship => ship.replanned(timetable, chart, now))
  leaving = @leaving + ships[kept..].filter(ship => ship.is_at_sea(now))
  @leaving = leaving.map(ship => ship.replanned(timetable, chart, now))
  while fleet.size < timetable.weeks {
    fleet.push(Ship(@next_id, @sailings.take_one(now), 0, now, timetable))
    @next_id += 1
  }

  (@plan, @fleet) = (plan, fleet)
}

// Starts each ship that has reached port on its next leg.
pub fn Service.sail(edit self, now: Time) {
  claim identical(@plan, old @plan)
  claim every chart: Chart {
    if (old self).heeds(chart) { @heeds(chart) }
  }

  for edit ship in @fleet {
    while ship.voyage.arrives() <= now { ship = onward(ship, @plan.timetable, edit @sailings) }
  }

  @leaving.retain(ship => ship.voyage.arrives() > now)
}

fn onward(ship: Ship, timetable: Timetable, edit sailings: Sailings) -> Ship {
  claim any leg in timetable.route { result.voyage.course == leg.course }

  ready = ship.voyage.arrives() + timetable.route[ship.leg].stay * hour
  leg = (ship.leg + 1) % timetable.route.size
  sailing = if leg == 0 { sailings.take_one(ready) } else { ship.sailing }
  Ship(ship.id, sailing, leg, ready, timetable)
}

pub fn Service.ships(self) -> List<Ship> { @fleet + @leaving }
