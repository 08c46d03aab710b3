// All of the services, and the chart that they sail by. Other modules can change the chart only by
// `rechart`, so no ship is ever left with a plan that was made for an older one.
import ./chart { Chart, fastest_pace }
import ./passage { Passage, routes }
import ./plan { Plan }
import ./service { Service }
import ./timetable { Weeks, rest_fits }
import ./voyage { Time, heeding_is_enough }

// The chart and the services as they were when time last passed.
data Settled { chart: Chart, services: List<Service> }

// `settled` is kept from the first change to the chart until time passes again.
pub type Shipping {
  pub readonly chart: Chart,
  pub readonly now: Time,
  pub readonly services: List<Service>,
  settled: Settled? = none,
}
  claim every service in @services { service.heeds(@chart) }
  claim every service in @services { service.is_as_of(@now) and service.sails_in_turn(@now) }
  claim every service in @services { service.keeps_time(@now) }
  claim if @settled is some(settled) {
    settled.services.size == @services.size and every service in settled.services {
      service.heeds(settled.chart) and service.is_as_of(@now) and service.keeps_time(@now)
    }
  }
  claim if @settled is some(settled) {
    every i, service in @services {
      service.plan.usual_weeks == settled.services[i].plan.usual_weeks
    }
  }

// No ship plans to exceed a slow zone's limit, whether it's in a fleet or on its way out of one.
pub proof fn no_ship_speeds(shipping: Shipping, service: Size, ship: Size) {
  require service < shipping.services.size

  spec ships = shipping.services[service].fleet + shipping.services[service].leaving

  require ship < ships.size

  claim ships[ship].voyage.never_speeds(shipping.chart)

  heeding_is_enough(ships[ship].voyage, shipping.chart)
}

// Every ship in a fleet is due when its service's timetable says, and goes flat out sooner than be
// late, unless it has lost its turn. One that's in port, and will be ready on time, leaves on time
// and arrives on time.
pub proof fn ships_keep_their_port_times(shipping: Shipping, service: Size, place: Size) {
  require service < shipping.services.size and place < shipping.services[service].fleet.size

  spec timetable = shipping.services[service].plan.timetable
  spec ship = shipping.services[service].fleet[place]

  claim ship.leg < timetable.route.size
  claim ship.voyage.end() <= timetable.due_in(ship.sailing, ship.leg)
    or ship.voyage.cruising == fastest_pace
    or ship.has_lost_turn(timetable)
  claim if shipping.now < ship.voyage.departs
      and ship.ready <= timetable.due_out(ship.sailing, ship.leg) {
    ship.voyage.departs == timetable.due_out(ship.sailing, ship.leg)
      and ship.voyage.end() <= timetable.due_in(ship.sailing, ship.leg)
  }
}

// One that has been given up never hurries, and otherwise makes up what time it can.
pub proof fn given_up_ships_never_hurry(shipping: Shipping, service: Size, place: Size) {
  require service < shipping.services.size and place < shipping.services[service].leaving.size

  spec timetable = shipping.services[service].plan.timetable
  spec ship = shipping.services[service].leaving[place]

  claim ship.leg < timetable.route.size and ship.voyage.cruising >= timetable.pace(ship.leg)
  claim ship.voyage.end() <= timetable.due_in(ship.sailing, ship.leg)
    or ship.voyage.cruising == timetable.pace(ship.leg)
}

// One that has lost its turn goes flat out if it would otherwise be late for the sailing that it's
// needed for, and at the timetable's speed if it wouldn't.
pub proof fn ships_out_of_turn_hurry_only_if_needed(
  shipping: Shipping,
  service: Size,
  place: Size,
) {
  require service < shipping.services.size and place < shipping.services[service].fleet.size

  spec timetable = shipping.services[service].plan.timetable
  spec ship = shipping.services[service].fleet[place]

  claim ship.has_lost_turn(timetable) == (ship.duty is :out_of_turn(_))
  claim if ship.duty is :out_of_turn(needed) {
    would_be_late = ship.soonest(timetable, false) > needed
    ship.voyage.cruising == if would_be_late { fastest_pace } else { timetable.pace(ship.leg) }
  }

  rest_fits(timetable, ship.sailing, ship.leg)
}

pub fn Shipping.new(chart: Chart) -> Shipping { Shipping { chart, now: 0, services: [] } }

// A ship that has been given up isn't counted.
pub fn Shipping.ship_count(self) -> Int { @services.sum(service => service.fleet.size) }

// The ships in all of the fleets, and the fuel that their timetables burn in a week.
pub data Needs { ships: Int, fuel_tonnes: Int }

fn Needs.of(plans: [Plan]) -> Needs {
  Needs {
    ships: plans.sum(plan => plan.timetable.weeks),
    fuel_tonnes: plans.sum(plan => plan.timetable.fuel_tonnes()),
  }
}

pub fn Shipping.needs(self) -> Needs {
  claim result.ships == @ship_count()
  claim result.fuel_tonnes == @services.sum(service => service.plan.timetable.fuel_tonnes())

  Needs.of(@services.map(service => service.plan))
}

// What the services would need on another chart. `proposals` is as for `rechart`.
pub fn Shipping.needs_on(self, chart: Chart, proposals: [List<Passage>]) -> Needs {
  require proposals.size == @services.size

  Needs.of(List.filled_by(@services.size, i => {
    Plan.choose(routes(proposals[i], chart), @services[i].plan.usual_weeks)
  }))
}

// This is never called. An estimate for a chart is just what the services need for as long as they
// sail by it, whatever has happened in between. No change or passing of time alters their usual
// weeks, which is all that `today` and `later` have to share.
pub fn an_estimate_comes_true(
  today: Shipping,
  later: Shipping,
  chart: Chart,
  proposals: [List<Passage>],
  seconds: Size,
) -> ProofOnly<Bool> {
  require later.services.size == today.services.size
  require every i, service in later.services {
    service.plan.usual_weeks == today.services[i].plan.usual_weeks
  }

  claim result

  estimate = today.needs_on(chart, proposals)
  var shipping = copy later
  shipping.rechart(chart, proposals)
  shipping.advance(seconds)
  needs = shipping.needs()
  proof_only(needs == estimate)
}

pub fn Shipping.add_service(
  edit self,
  passages: [Passage],
  usual_weeks: Weeks,
  first_sailing: Time,
) {
  require passages.size >= 1
  claim @chart == old @chart and @now == old @now
  claim identical(
    @services,
    old @services + [Service(passages, usual_weeks, first_sailing, @chart)],
  )

  @services.push(Service(passages, usual_weeks, first_sailing, @chart))
  @settled = none
}

// `proposals` has the passages for each service. The services answer from where they were when time
// last passed, so no ship is added, given up or sent off for a chart that has since been replaced.
pub fn Shipping.rechart(edit self, chart: Chart, proposals: [List<Passage>]) {
  require proposals.size == @services.size
  claim @chart == chart and @services.size == old @services.size
  claim every i, service in @services { service.plan.routes == routes(proposals[i], chart) }
  claim every i, service in @services {
    service.plan.usual_weeks == (old @services)[i].plan.usual_weeks
  }

  claim every i, service in @services {
    before = (old self).last_settled().services[i]
    identical(service, before) or service.has_replanned_from(before, @now)
  }

  claim @now == old @now and identical(@settled, some((old self).last_settled()))
  claim identical(@services, (old self).last_settled().answer(chart, proposals, @now))

  settled = @last_settled()
  @services = settled.answer(chart, proposals, @now)
  (@chart, @settled) = (chart, settled)
}

fn Shipping.last_settled(self) -> Settled {
  @settled else Settled { chart: @chart, services: @services }
}

fn Settled.answer(self, chart: Chart, proposals: [List<Passage>], now: Time) -> List<Service> {
  proved require proposals.size == @services.size
  proved require every service in @services { service.heeds(@chart) and service.is_as_of(now) }
  proved require every service in @services { service.keeps_time(now) }
  claim every service in result { service.keeps_time(now) }
  claim result.size == @services.size
  claim every i, service in result {
    identical(service, @services[i]) or service.has_replanned_from(@services[i], now)
  }

  claim every service in result { service.heeds(chart) and service.is_as_of(now) }
  claim every i, service in result { service.plan.usual_weeks == @services[i].plan.usual_weeks }
  claim every i, service in result {
    proposals[i].size >= 1 and service.plan.routes == routes(proposals[i], chart)
  }

  claim every i, service in result {
    if chart == @chart and service.plan.routes == @services[i].plan.routes {
      identical(service, @services[i])
    }
  }

  var services = @services
  for i, edit service in services {
    invariant every later in i..services.size { identical(services[later], @services[later]) }

    is_unchanged = chart == @chart and service.plan.routes == routes(proposals[i], chart)
    if not is_unchanged { service.replan(proposals[i], chart, now) }
  }

  services
}

pub fn Shipping.advance(edit self, seconds: Size) {
  claim @now == old @now + seconds
  claim @chart == old @chart and @services.size == old @services.size
  claim every i, service in @services { identical(service.plan, (old @services)[i].plan) }
  claim if seconds == 0 {
    identical(self, old self)
  } else {
    every i, service in @services { service.has_sailed_from((old @services)[i], @now) }
  }

  if seconds == 0 { return }
  (@now, @settled) = (@now + seconds, none)
  for edit service in @services { service.sail(@now) }
}

// The next two are never called. Together they say that changes which are taken back before any
// time passes leave no trace, however many there were. This one is for going back to a chart that
// was made in the same instant.
pub fn only_the_last_change_counts(
  shipping: Shipping,
  tried: Chart,
  tried_proposals: [List<Passage>],
  last: Chart,
  last_proposals: [List<Passage>],
) -> ProofOnly<Bool> {
  claim result

  var direct = copy shipping, roundabout = copy shipping
  roundabout.rechart(tried, tried_proposals)
  roundabout.rechart(last, last_proposals)
  direct.rechart(last, last_proposals)
  proof_only(identical(roundabout, direct))
}

// This one is for going back to the chart that the ships have been sailing by, and its tracks.
pub fn the_same_chart_changes_nothing(
  earlier: Shipping,
  seconds: Size,
  proposals: [List<Passage>],
) -> ProofOnly<Bool> {
  require seconds > 0
  claim result

  var shipping = copy earlier
  shipping.advance(seconds)
  before = copy shipping.services
  shipping.rechart(earlier.chart, proposals)
  spec is_as_before = every i, service in shipping.services {
    if service.plan.routes == before[i].plan.routes { identical(service, before[i]) }
  }

  proof_only(is_as_before)
}
