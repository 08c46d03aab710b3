// A timetable fits one round trip into a whole number of weeks, so that each port is called at on
// the same day of every week.
import ./chart { Pace, fastest_pace, slowest_pace }
import ./clock { hour, week, week_hours }
import ./course { Course }

const dollars_per_tonne = 600
pub const rebate_per_lane_mile = 80

pub type Weeks = Int where it >= 1

// How a leg's course was found: straight there, around the slow zones, or along the lanes. A bent
// lane leaves them to go round zones, and a wide way was found as if every zone were of 10 knots.
pub table Way | label: Str    | is_detour: Bool | is_lane: Bool {
  direct      | "direct"      | false           | false
  detour      | "detour"      | true            | false
  wide_detour | "wide detour" | true            | false
  lane        | "lane"        | false           | true
  bent_lane   | "bent lane"   | false           | true
  wide_lane   | "wide lane"   | false           | true
}

// `load` is a percentage of the usual fuel burn, which is higher for a ship that's deep with cargo.
// `stay` is the hours in the port at the end of the leg.
pub data Leg { course: Frozen<Course>, way: Way, load: Size, stay: Size }

// The legs of a round trip, in order.
pub type Route = List<Leg> where it.size >= 1

pub fn Leg.least_hours(self) -> Int {
  claim (result - 1) * hour < @course.mileage.seconds(fastest_pace) <= result * hour

  @course.least_hours()
}

pub fn least_hours(route: Route) -> Int {
  route.sum(leg => leg.least_hours()) + route.sum(leg => leg.stay)
}

pub fn fits(route: Route, weeks: Int) -> Bool { least_hours(route) <= weeks * week_hours }

// `hours` has the time at sea for each leg, and `paces` has the slowest pace that makes it.
pub type Timetable {
  pub readonly route: Route,
  pub readonly weeks: Weeks,
  pub readonly hours: List<Int>,
  paces: List<Pace>,
}
  claim @hours.size == @route.size and @paces.size == @route.size
  // The legs and the port stays total a whole number of weeks.
  claim @hours.sum() + @route.sum(leg => leg.stay) == @weeks * week_hours
  // Every leg has time to be sailed.
  claim every i, leg in @route { @hours[i] >= leg.least_hours() }
  claim every i, leg in @route {
    (mileage, seconds) = (leg.course.mileage, @hours[i] * hour)
    mileage.seconds(@paces[i]) <= seconds
      and (@paces[i] == slowest_pace or mileage.seconds(@paces[i] + 1) > seconds)
  }

// `fits` never turns down a route that some timetable could have sailed.
pub proof fn every_timetable_fits(timetable: Timetable) {
  claim timetable.route.sum(leg => leg.least_hours()) + timetable.route.sum(leg => leg.stay)
    <= timetable.weeks * week_hours
  claim if fits(timetable.route, timetable.weeks) returns answer { answer }
}

// What another hour is worth to a leg that has these: its load times the cube of the speed.
spec fn Leg.worth(self, hours: Int) -> Int {
  opaque

  pace = @course.mileage.pace_for(hours * hour + hour / 2)
  if pace == slowest_pace { -hours } else { @load * 1_000_000_000_000 / (pace * pace * pace) }
}

// No spare hour that a leg has would be worth more to another.
pub spec fn is_well_divided(hours: [Int], route: Route) -> Bool {
  hours.size == route.size and every from, giver in route {
    every to, taker in route {
      if hours[from] > giver.least_hours() {
        giver.worth(hours[from] - 1) >= taker.worth(hours[to])
      }
    }
  }
}

proof fn worth_falls(leg: Leg, hours: Int) {
  require hours >= 0 and (hours + 1) * hour + hour / 2 <= Int.max_value()
  claim leg.worth(hours + 1) <= leg.worth(hours)

  spec faster = leg.course.mileage.pace_for(hours * hour + hour / 2)
  spec slower = leg.course.mileage.pace_for((hours + 1) * hour + hour / 2)
  prove if slower < faster {
    leg.course.mileage.seconds(slower + 1) <= leg.course.mileage.seconds(faster)
  }

  prove faster * faster * faster <= slower * slower * slower
}

// Each leg gets the hours that it needs, and the rest go one by one to where they save most fuel.
pub fn Timetable.of(route: Route, weeks: Weeks) -> Timetable? {
  claim (result is not none) == fits(route, weeks)
  claim if result is some(timetable) { timetable.route == route and timetable.weeks == weeks }
  claim if result is some(timetable) { is_well_divided(timetable.hours, route) }

  if not fits(route, weeks) { return none }
  var hours = route.map(leg => leg.least_hours())
  var savings = route.map(leg => leg.saving(leg.least_hours()))
  for _ in least_hours(route)..weeks * week_hours {
    invariant savings.size == route.size and hours.size == route.size
    invariant every i, leg in route { savings[i] == leg.worth(hours[i]) }
    invariant is_well_divided(hours, route)

    // The prover can do without this, but takes much longer.
    invariant every given in hours { given >= 0 }

    neediest = place_of_largest(savings)
    hours[neediest] += 1
    savings[neediest] = route[neediest].saving(hours[neediest])
    proof worth_falls(route[neediest], hours[neediest] - 1)
  }

  Timetable { route, weeks, hours, paces: paces_for(route, hours) }
}

fn paces_for(route: Route, hours: [Int]) -> List<Pace> {
  List.filled_by(route.size, i => route[i].course.mileage.pace_for(hours[i] * hour))
}

// A measure of the fuel that one more hour would save, which goes up with the load and with the
// cube of the speed. That's the speed in the middle of the hour, since a leg with little open water
// slows down a great deal in the course of one. A ship that can go no slower would only wait.
fn Leg.saving(self, hours: Int) -> Int {
  claim result == @worth(hours)

  pace = @course.mileage.pace_for(hours * hour + hour / 2)
  if pace == slowest_pace { -hours } else { @load * 1_000_000_000_000 / (pace * pace * pace) }
}

fn place_of_largest(numbers: [Int]) -> Size {
  claim every number in numbers { result < numbers.size and number <= numbers[result] }

  var largest: Size = 0
  for i, number in numbers {
    if number > numbers[largest] { largest = i }
  }

  largest
}

// The cruising pace on a leg. Sailing each of its stretches at that pace, or at the limit where
// that's slower, reaches the next port on time.
pub fn Timetable.pace(self, leg: Size) -> Pace {
  require leg < @route.size
  claim @route[leg].course.stretches.sum(stretch => stretch.seconds(result)) <= @hours[leg] * hour

  // It's no faster than it has to be.
  claim result == slowest_pace
    or @route[leg].course.mileage.seconds(result + 1) > @hours[leg] * hour

  @paces[leg]
}

// A ship hurries when it sails faster than the leg's cruising pace.
pub fn Timetable.quickest(self, leg: Size, may_hurry: Bool) -> Pace {
  require leg < @route.size

  if may_hurry { fastest_pace } else { @pace(leg) }
}

// The seconds that a leg and its stay take, at the quickest pace.
pub spec fn Timetable.time_on(self, leg: Int, may_hurry: Bool) -> Int {
  if not (0 <= leg < @route.size) { return 0 }
  @route[leg].course.mileage.seconds(@quickest(leg, may_hurry)) + @route[leg].stay * hour
}

pub spec fn Timetable.time_from(self, first: Int, may_hurry: Bool) -> Int {
  range_list(min(first, @route.size), @route.size).sum(leg => @time_on(leg, may_hurry))
}

pub proof fn hurrying_is_no_slower(timetable: Timetable, leg: Size) {
  require leg <= timetable.route.size
  claim timetable.time_from(leg, true) <= timetable.time_from(leg, false)

  if leg < timetable.route.size { hurrying_is_no_slower(timetable, leg + 1) }
}

// From the end of a leg until a ship is ready to sail again, if it never waits for the timetable.
pub fn Timetable.seconds_after(self, leg: Size, may_hurry: Bool) -> Int {
  require leg < @route.size
  claim result == @route[leg].stay * hour + @time_from(leg + 1, may_hurry)

  var seconds = 0
  for later in reverse leg + 1..@route.size {
    invariant seconds == @time_from(later, may_hurry)

    seconds += @route[later].course.mileage.seconds(@quickest(later, may_hurry))
    seconds += @route[later].stay * hour
  }

  @route[leg].stay * hour + seconds
}

// When a round trip that begins at `sailing` is due to start a leg, and to finish it.
pub spec fn Timetable.due_out(self, sailing: Int, leg: Size) -> Int {
  require leg < @route.size

  sailing + (@hours[..leg].sum() + @route[..leg].sum(earlier => earlier.stay)) * hour
}

pub spec fn Timetable.due_in(self, sailing: Int, leg: Size) -> Int {
  require leg < @route.size

  @due_out(sailing, leg) + @hours[leg] * hour
}

// The seconds that a ship could make up on a leg by going flat out. There may be none.
pub spec fn Timetable.spare(self, leg: Size) -> Int {
  require leg < @route.size
  claim result >= 0

  @hours[leg] * hour - @route[leg].course.stretches.sum(stretch => stretch.seconds(fastest_pace))
}

// Each leg is due out one stay after the last is due in, and the final stay ends just as the
// service's weeks do.
pub proof fn port_times_join_up(timetable: Timetable, sailing: Int, leg: Size) {
  require leg < timetable.route.size

  spec worked = timetable.due_in(sailing, leg) + timetable.route[leg].stay * hour

  claim timetable.due_out(sailing, 0) == sailing
  claim if leg + 1 < timetable.route.size {
    worked == timetable.due_out(sailing, leg + 1)
  } else {
    worked == sailing + timetable.weeks * week
  }
}

// A ship that's on time at the end of any leg can be on time for its turn.
pub proof fn rest_fits(timetable: Timetable, sailing: Int, leg: Size) {
  require leg < timetable.route.size
  claim timetable.due_in(sailing, leg)
      + timetable.route[leg].stay * hour
      + timetable.time_from(leg + 1, true)
    <= sailing + timetable.weeks * week

  if leg + 1 < timetable.route.size { rest_fits(timetable, sailing, leg + 1) }
}

// The hours from the start of the round trip to the start of a leg.
pub fn Timetable.departure(self, leg: Size) -> Int {
  claim if leg < @route.size { result * hour == @due_out(0, leg) }

  @hours[..leg].sum() + @route[..leg].sum(earlier => earlier.stay)
}

pub fn Timetable.arrival(self, leg: Size) -> Int { @departure(leg) + @hours[leg] }

// The kilograms that a leg burns, with its load and at its own pace.
pub spec fn Timetable.burn_on(self, leg: Int) -> Int {
  if not (0 <= leg < @route.size) { return 0 }
  @route[leg].course.mileage.burn(@pace(leg)) * @route[leg].load / 100
}

// What one round trip burns. One ends every week, so that's also what the fleet burns in a week.
pub fn Timetable.fuel_tonnes(self) -> Int {
  claim result == range_list(0, @route.size).sum(i => @burn_on(i)) / 1000
  claim result >= 0

  var kilograms = 0
  for i, leg in @route {
    invariant kilograms == range_list(0, i).sum(done => @burn_on(done))

    kilograms += leg.course.mileage.fuel_kilograms(@pace(i)) * leg.load / 100
  }

  kilograms / 1000
}

// The dollars for one round trip: its fuel, less the ports' rebate for keeping to the lanes.
pub fn Timetable.cost(self) -> Int {
  claim result == 600 * @fuel_tonnes() - 80 * @route.sum(leg => leg.course.lane_miles)

  // A lane never makes a route dearer than its fuel.
  claim result <= 600 * @fuel_tonnes()

  @fuel_tonnes() * dollars_per_tonne
    - @route.sum(leg => leg.course.lane_miles) * rebate_per_lane_mile
}
