// All of the services, and the chart that they sail by. Other modules can change the chart only by
// `rechart`, so no ship is ever left with a plan that was made for an older one.
import ./chart { Chart, fastest_pace }
import ./clock { Time }
import ./fleet_size { FleetSize }
import ./passage { Passage, routes }
import ./plan { Plan }
import ./service { Service }
import ./timetable { Weeks, fits, rest_fits }
import ./voyage { heeding_is_enough }

// The chart and the services as they were when time last passed.
data Settled { chart: Chart, services: List<Service> }

// `sizes` has an entry for each service. `settled` is kept from the first change to the chart or to
// a size until time passes again.
pub type Shipping {
  pub readonly chart: Chart,
  pub readonly now: Time,
  pub readonly services: List<Service>,
  pub readonly sizes: List<FleetSize>,
  settled: Settled? = none,
}
  claim @sizes.size == @services.size
  claim every i, service in @services { service.plan.wanted_weeks == @sizes[i].wanted() }
  claim every service in @services { service.heeds(@chart) }
  claim every service in @services { service.is_as_of(@now) and service.sails_in_turn(@now) }
  claim every service in @services { service.keeps_time(@now) }
  claim if @settled is some(settled) {
    settled.services.size == @services.size and every service in settled.services {
      service.heeds(settled.chart) and service.is_as_of(@now) and service.keeps_time(@now)
    }
  }

// No ship plans to exceed a slow zone's limit, whether it's in a fleet or on its way out of one.
pub proof fn no_ship_speeds(shipping: Shipping, service: Size, ship: Size) {
  require service < shipping.services.size

  spec ships = shipping.services[service].fleet + shipping.services[service].leaving

  require ship < ships.size

  claim ships[ship].voyage.never_speeds(shipping.chart)

  heeding_is_enough(ships[ship].voyage, shipping.chart)
}

// Every ship in a fleet is due when its service's timetable says, and goes flat out sooner than be
// late, unless it has lost its turn. One that's in port, and will be ready on time, leaves on time
// and arrives on time.
pub proof fn ships_keep_their_port_times(shipping: Shipping, service: Size, place: Size) {
  require service < shipping.services.size and place < shipping.services[service].fleet.size

  spec timetable = shipping.services[service].plan.timetable
  spec ship = shipping.services[service].fleet[place]

  claim ship.leg < timetable.route.size
  claim ship.voyage.end() <= timetable.due_in(ship.sailing, ship.leg)
    or ship.voyage.cruising == fastest_pace
    or ship.has_lost_turn(timetable)
  claim if shipping.now < ship.voyage.departs
      and ship.ready <= timetable.due_out(ship.sailing, ship.leg) {
    ship.voyage.departs == timetable.due_out(ship.sailing, ship.leg)
      and ship.voyage.end() <= timetable.due_in(ship.sailing, ship.leg)
  }
}

// One that has been given up never hurries, and otherwise makes up what time it can.
pub proof fn given_up_ships_never_hurry(shipping: Shipping, service: Size, place: Size) {
  require service < shipping.services.size and place < shipping.services[service].leaving.size

  spec timetable = shipping.services[service].plan.timetable
  spec ship = shipping.services[service].leaving[place]

  claim ship.leg < timetable.route.size and ship.voyage.cruising >= timetable.pace(ship.leg)
  claim ship.voyage.end() <= timetable.due_in(ship.sailing, ship.leg)
    or ship.voyage.cruising == timetable.pace(ship.leg)
}

// One that has lost its turn goes flat out if it would otherwise be late for the sailing that it's
// needed for, and at the timetable's speed if it wouldn't.
pub proof fn ships_out_of_turn_hurry_only_if_needed(
  shipping: Shipping,
  service: Size,
  place: Size,
) {
  require service < shipping.services.size and place < shipping.services[service].fleet.size

  spec timetable = shipping.services[service].plan.timetable
  spec ship = shipping.services[service].fleet[place]

  claim ship.has_lost_turn(timetable) == (ship.duty is :out_of_turn(_))
  claim if ship.duty is :out_of_turn(needed) {
    would_be_late = ship.soonest(timetable, false) > needed
    ship.voyage.cruising == if would_be_late { fastest_pace } else { timetable.pace(ship.leg) }
  }

  rest_fits(timetable, ship.sailing, ship.leg)
}

// A service runs just the ships that were chosen, or its usual ones on "Auto", if any of its routes
// fits in that many weeks. If none does, it runs the fewest with which one does.
pub proof fn services_run_what_was_chosen(shipping: Shipping, place: Size) {
  require place < shipping.services.size

  spec size = shipping.sizes[place]
  spec asked = if size.chosen is some(number) { number } else { size.usual }
  spec ships = shipping.services[place].fleet.size
  spec compared = shipping.services[place].plan.routes

  claim ships >= asked >= size.usual
  claim every route in compared {
    if fits(route, asked) returns has_room { not has_room or ships == asked }
  }

  claim ships == asked or every route in compared { not fits(route, ships - 1) }
}

pub fn Shipping.new(chart: Chart) -> Shipping {
  Shipping { chart, now: 0, services: [], sizes: [] }
}

// A ship that has been given up isn't counted.
pub fn Shipping.ship_count(self) -> Int { @services.sum(service => service.fleet.size) }

// The ships in all of the fleets, and the fuel that their timetables burn in a week.
pub data Needs { ships: Int, fuel_tonnes: Int }

fn Needs.of(plans: [Plan]) -> Needs {
  Needs {
    ships: plans.sum(plan => plan.timetable.weeks),
    fuel_tonnes: plans.sum(plan => plan.timetable.fuel_tonnes()),
  }
}

pub fn Shipping.needs(self) -> Needs {
  claim result.ships == @ship_count()
  claim result.fuel_tonnes == @services.sum(service => service.plan.timetable.fuel_tonnes())

  Needs.of(@services.map(service => service.plan))
}

// What the services would need on another chart. `proposals` is as for `rechart`.
pub fn Shipping.needs_on(self, chart: Chart, proposals: [List<Passage>]) -> Needs {
  require proposals.size == @services.size

  Needs.of(List.filled_by(@services.size, i => {
    Plan.choose(routes(proposals[i], chart), @sizes[i].wanted())
  }))
}

// This is never called. An estimate for a chart is just what the services need for as long as they
// sail by it, whatever has happened in between. Only a choice of ships alters their sizes,
// which are all that `today` and `later` have to share.
pub fn an_estimate_comes_true(
  today: Shipping,
  later: Shipping,
  chart: Chart,
  proposals: [List<Passage>],
  seconds: Size,
) -> ProofOnly<Bool> {
  require later.sizes == today.sizes
  claim result

  estimate = today.needs_on(chart, proposals)
  var shipping = copy later
  shipping.rechart(chart, proposals)
  shipping.advance(seconds)
  needs = shipping.needs()
  proof_only(needs == estimate)
}

// Nor is this, which says the same when ships are chosen while that chart is already in force.
pub fn an_estimate_counts_a_choice(
  earlier: Shipping,
  chart: Chart,
  proposals: [List<Passage>],
  place: Size,
  ships: Weeks?,
) -> ProofOnly<Bool> {
  claim result

  var shipping = copy earlier
  shipping.rechart(chart, proposals)
  shipping.choose_ships(place, ships, proposals[place])
  prove every i, service in shipping.services {
    identical(service.plan, Plan.choose(routes(proposals[i], chart), shipping.sizes[i].wanted()))
  }

  (estimate, needs) = (shipping.needs_on(chart, proposals), shipping.needs())
  proof_only(needs == estimate)
}

pub fn Shipping.add_service(
  edit self,
  passages: [Passage],
  usual_weeks: Weeks,
  first_sailing: Time,
) {
  require passages.size >= 1
  claim @chart == old @chart and @now == old @now
  claim @sizes == old @sizes + [FleetSize(usual_weeks)]
  claim identical(
    @services,
    old @services + [Service(passages, usual_weeks, first_sailing, @chart)],
  )

  @services.push(Service(passages, usual_weeks, first_sailing, @chart))
  @sizes.push(FleetSize(usual_weeks))
  @settled = none
}

// `proposals` has the passages for each service. The services answer from where they were when time
// last passed, so no ship is added, given up or sent off for a chart that has since been replaced.
pub fn Shipping.rechart(edit self, chart: Chart, proposals: [List<Passage>]) {
  require proposals.size == @services.size
  claim @chart == chart and @services.size == old @services.size
  claim every i, service in @services { service.plan.routes == routes(proposals[i], chart) }
  claim identical(@sizes, old @sizes)
  claim every i, service in @services {
    before = (old self).last_settled().services[i]
    identical(service, before) or service.has_replanned_from(before, @now)
  }

  claim @now == old @now and identical(@settled, some((old self).last_settled()))
  claim identical(@services, (old self).last_settled().answer(chart, proposals, @sizes, @now))

  settled = @last_settled()
  @services = settled.answer(chart, proposals, @sizes, @now)
  (@chart, @settled) = (chart, settled)
}

// `ships` is none for "Auto". The service answers as it does to a new chart, and no other does.
pub fn Shipping.choose_ships(edit self, place: Size, ships: Weeks?, passages: [Passage]) {
  require place < @services.size
  claim @chart == old @chart and @now == old @now and @services.size == old @services.size
  claim @sizes[place].chosen == ships and @sizes[place].usual == (old @sizes)[place].usual
  claim @services[place].plan.routes == routes(passages, @chart)
  claim every i, service in @services {
    i == place or (identical(service, (old @services)[i]) and @sizes[i] == (old @sizes)[i])
  }

  spec before = (old self).last_settled().services[place]
  claim identical(@services[place], before) or @services[place].has_replanned_from(before, @now)
  claim identical(@settled, some((old self).last_settled()))

  settled = @last_settled()
  @sizes[place].choose(ships)
  @services[place] = settled.answer_by(place, @chart, passages, @sizes[place].wanted(), @now)
  @settled = settled
}

fn Shipping.last_settled(self) -> Settled {
  @settled else Settled { chart: @chart, services: @services }
}

fn Settled.answer(
  self,
  chart: Chart,
  proposals: [List<Passage>],
  sizes: [FleetSize],
  now: Time,
) -> List<Service> {
  proved require proposals.size == @services.size and sizes.size == @services.size
  proved require every service in @services { service.heeds(@chart) and service.is_as_of(now) }
  proved require every service in @services { service.keeps_time(now) }

  List.filled_by(@services.size, i => @answer_by(i, chart, proposals[i], sizes[i].wanted(), now))
}

fn Settled.answer_by(
  self,
  place: Size,
  chart: Chart,
  passages: [Passage],
  wanted_weeks: Weeks,
  now: Time,
) -> Service {
  proved require place < @services.size

  spec before = @services[place]

  proved require before.heeds(@chart) and before.is_as_of(now) and before.keeps_time(now)
  claim result.heeds(chart) and result.is_as_of(now) and result.keeps_time(now)
  claim identical(result, before) or result.has_replanned_from(before, now)
  claim passages.size >= 1 and result.plan.routes == routes(passages, chart)
  claim result.plan.wanted_weeks == wanted_weeks
  claim if chart == @chart
      and result.plan.routes == before.plan.routes
      and wanted_weeks == before.plan.wanted_weeks {
    identical(result, before)
  }

  var service = @services[place]
  is_unchanged = chart == @chart
    and service.plan.wanted_weeks == wanted_weeks
    and service.plan.routes == routes(passages, chart)
  if not is_unchanged { service.replan(passages, wanted_weeks, chart, now) }
  service
}

pub fn Shipping.advance(edit self, seconds: Size) {
  claim @now == old @now + seconds
  claim @chart == old @chart and @services.size == old @services.size
  claim identical(@sizes, old @sizes)
  claim every i, service in @services { identical(service.plan, (old @services)[i].plan) }
  claim if seconds == 0 {
    identical(self, old self)
  } else {
    every i, service in @services { service.has_sailed_from((old @services)[i], @now) }
  }

  if seconds == 0 { return }
  (@now, @settled) = (@now + seconds, none)
  for edit service in @services { service.sail(@now) }
}

// The rest are never called. Together they say that changes which are taken back before any
// time passes leave no trace, however many there were. This one is for going back to a chart that
// was made in the same instant.
pub fn only_the_last_change_counts(
  shipping: Shipping,
  tried: Chart,
  tried_proposals: [List<Passage>],
  last: Chart,
  last_proposals: [List<Passage>],
) -> ProofOnly<Bool> {
  claim result

  var direct = copy shipping, roundabout = copy shipping
  roundabout.rechart(tried, tried_proposals)
  roundabout.rechart(last, last_proposals)
  direct.rechart(last, last_proposals)
  proof_only(identical(roundabout, direct))
}

// This one is for going back to the chart that the ships have been sailing by, and its tracks.
pub fn the_same_chart_changes_nothing(
  earlier: Shipping,
  seconds: Size,
  proposals: [List<Passage>],
) -> ProofOnly<Bool> {
  require seconds > 0
  claim result

  var shipping = copy earlier
  shipping.advance(seconds)
  before = copy shipping.services
  shipping.rechart(earlier.chart, proposals)
  spec is_as_before = every i, service in shipping.services {
    if service.plan.routes == before[i].plan.routes { identical(service, before[i]) }
  }

  proof_only(is_as_before)
}

// The last three say the same of choices of ships. A change to the chart is answered in the same
// way whether or not a choice was tried first, even if it was taken back only after another change.
pub fn a_choice_that_is_taken_back_does_not_count(
  shipping: Shipping,
  place: Size,
  tried: Weeks?,
  tried_chart: Chart,
  tried_proposals: [List<Passage>],
  last: Chart,
  last_proposals: [List<Passage>],
) -> ProofOnly<Bool> {
  claim result

  var direct = copy shipping, roundabout = copy shipping
  roundabout.choose_ships(place, tried, tried_proposals[place])
  roundabout.rechart(tried_chart, tried_proposals)
  roundabout.rechart(last, last_proposals)
  roundabout.choose_ships(place, shipping.sizes[place].chosen, last_proposals[place])
  direct.rechart(last, last_proposals)
  proof_only(identical(roundabout, direct))
}

// It stays as it was answered if a choice is tried afterward, and then the same ships are asked
// for again, by number or by "Auto".
pub fn a_later_choice_can_be_taken_back(
  earlier: Shipping,
  chart: Chart,
  proposals: [List<Passage>],
  place: Size,
  tried: Weeks?,
  last: Weeks?,
) -> ProofOnly<Bool> {
  claim result

  var shipping = copy earlier
  shipping.rechart(chart, proposals)
  before = copy shipping
  shipping.choose_ships(place, tried, proposals[place])
  shipping.choose_ships(place, last, proposals[place])
  spec asks_the_same = shipping.sizes[place].wanted() == before.sizes[place].wanted()
  prove if asks_the_same { identical(shipping.services[place], before.services[place]) }
  spec is_as_before = (not asks_the_same or identical(shipping.services, before.services))
    and (last != before.sizes[place].chosen or identical(shipping, before))
  proof_only(is_as_before)
}

// And a choice that asks for the ships that a service has been sailing by changes nothing, whatever
// was tried first. That covers going from "Auto" to the usual number.
pub fn the_same_ships_change_nothing(
  earlier: Shipping,
  seconds: Size,
  place: Size,
  tried: Weeks?,
  last: Weeks?,
  passages: [Passage],
) -> ProofOnly<Bool> {
  require seconds > 0
  claim result

  var shipping = copy earlier
  shipping.advance(seconds)
  before = copy shipping.services
  shipping.choose_ships(place, tried, passages)
  shipping.choose_ships(place, last, passages)
  spec is_same_question = shipping.sizes[place].wanted() == earlier.sizes[place].wanted()
    and shipping.services[place].plan.routes == before[place].plan.routes
  proof_only(not is_same_question or identical(shipping.services, before))
}
