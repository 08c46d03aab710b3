// What's proved of the services as a whole. Nothing here runs, or is called.
//
// A `proof fn` says what holds of any Shipping at any moment. Each function that returns a
// ProofOnly takes some steps with a Shipping, and claims that they end as it says, for any input.
part of shipping

// No ship plans to exceed a slow zone's limit, whether it's in a fleet or on its way out of one.
pub proof fn no_ship_speeds(shipping: Shipping, service: Size, ship: Size) {
  require service < shipping.services.size

  spec ships = shipping.services[service].fleet + shipping.services[service].leaving

  require ship < ships.size

  claim ships[ship].voyage.never_speeds(shipping.chart)

  heeding_is_enough(ships[ship].voyage, shipping.chart)
}

// Every ship in a fleet is due when its service's timetable says, and goes flat out sooner than be
// late, unless it has lost its turn. One that's in port, and will be ready on time, leaves on time
// and arrives on time.
pub proof fn ships_keep_their_port_times(shipping: Shipping, service: Size, place: Size) {
  require service < shipping.services.size and place < shipping.services[service].fleet.size

  spec timetable = shipping.services[service].plan.timetable
  spec ship = shipping.services[service].fleet[place]

  claim ship.leg < timetable.route.size
  claim ship.voyage.end() <= timetable.due_in(ship.sailing, ship.leg)
    or ship.voyage.cruising == fastest_pace
    or ship.has_lost_turn(timetable)
  claim if shipping.now < ship.voyage.departs
      and ship.ready <= timetable.due_out(ship.sailing, ship.leg) {
    ship.voyage.departs == timetable.due_out(ship.sailing, ship.leg)
      and ship.voyage.end() <= timetable.due_in(ship.sailing, ship.leg)
  }
}

// A ship that has been given up never hurries, and otherwise makes up what time it can.
pub proof fn given_up_ships_never_hurry(shipping: Shipping, service: Size, place: Size) {
  require service < shipping.services.size and place < shipping.services[service].leaving.size

  spec timetable = shipping.services[service].plan.timetable
  spec ship = shipping.services[service].leaving[place]

  claim ship.leg < timetable.route.size and ship.voyage.cruising >= timetable.pace(ship.leg)
  claim ship.voyage.end() <= timetable.due_in(ship.sailing, ship.leg)
    or ship.voyage.cruising == timetable.pace(ship.leg)
}

// A ship that has lost its turn goes flat out if it would otherwise be late for the sailing that
// it's needed for, and at the timetable's speed if it wouldn't.
pub proof fn ships_out_of_turn_hurry_only_if_needed(
  shipping: Shipping,
  service: Size,
  place: Size,
) {
  require service < shipping.services.size and place < shipping.services[service].fleet.size

  spec timetable = shipping.services[service].plan.timetable
  spec ship = shipping.services[service].fleet[place]

  claim ship.has_lost_turn(timetable) == (ship.duty is :out_of_turn(_))
  claim if ship.duty is :out_of_turn(needed) {
    would_be_late = ship.soonest(timetable, false) > needed
    ship.voyage.cruising == if would_be_late { fastest_pace } else { timetable.pace(ship.leg) }
  }

  rest_fits(timetable, ship.sailing, ship.leg)
}

// A service runs just the ships that were chosen, or its usual ones on "Auto", if any of its routes
// fits in that many weeks. If none does, it runs the fewest with which one does.
pub proof fn services_run_what_was_chosen(shipping: Shipping, place: Size) {
  require place < shipping.services.size

  spec size = shipping.sizes[place]
  spec asked = if size.chosen is some(number) { number } else { size.usual }
  spec ships = shipping.services[place].fleet.size
  spec compared = shipping.services[place].plan.routes

  claim ships >= asked >= size.usual
  claim every route in compared {
    if fits(route, asked) returns has_room { not has_room or ships == asked }
  }

  claim ships == asked or every route in compared { not fits(route, ships - 1) }
}

// An estimate for a chart is just what the services need for as long as they sail by it, whatever
// has happened in between. Only a choice of ships alters their sizes, which are all that `today`
// and `later` have to share.
pub fn an_estimate_comes_true(
  today: Shipping,
  later: Shipping,
  chart: Chart,
  proposals: [List<Passage>],
  seconds: Size,
) -> ProofOnly<Bool> {
  require later.sizes == today.sizes
  claim result

  estimate = today.needs_on(chart, proposals)
  var shipping = copy later
  shipping.rechart(chart, proposals)
  shipping.advance(seconds)
  needs = shipping.needs()
  proof_only(needs == estimate)
}

// When ships are chosen, a new estimate for the chart in force is just what the services then need.
pub fn an_estimate_counts_a_choice(
  earlier: Shipping,
  chart: Chart,
  proposals: [List<Passage>],
  place: Size,
  ships: Weeks?,
) -> ProofOnly<Bool> {
  claim result

  var shipping = copy earlier
  shipping.rechart(chart, proposals)
  shipping.choose_ships(place, ships, proposals[place])
  prove every i, service in shipping.services {
    identical(service.plan, Plan.choose(routes(proposals[i], chart), shipping.sizes[i].wanted()))
  }

  (estimate, needs) = (shipping.needs_on(chart, proposals), shipping.needs())
  proof_only(needs == estimate)
}

// A chart that's replaced before any time passes leaves no trace. The services are just as they
// would be if they had been given only the last one.
pub fn only_the_last_change_counts(
  shipping: Shipping,
  tried: Chart,
  tried_proposals: [List<Passage>],
  last: Chart,
  last_proposals: [List<Passage>],
) -> ProofOnly<Bool> {
  claim result

  var direct = copy shipping, roundabout = copy shipping
  roundabout.rechart(tried, tried_proposals)
  roundabout.rechart(last, last_proposals)
  direct.rechart(last, last_proposals)
  proof_only(identical(roundabout, direct))
}

// Giving the services the chart and the tracks that they've been sailing by changes none of them.
pub fn the_same_chart_changes_nothing(
  earlier: Shipping,
  seconds: Size,
  proposals: [List<Passage>],
) -> ProofOnly<Bool> {
  require seconds > 0
  claim result

  var shipping = copy earlier
  shipping.advance(seconds)
  before = copy shipping.services
  shipping.rechart(earlier.chart, proposals)
  spec is_as_before = every i, service in shipping.services {
    if service.plan.routes == before[i].plan.routes { identical(service, before[i]) }
  }

  proof_only(is_as_before)
}

// A choice of ships that's taken back before any time passes has no effect on how a new chart is
// answered, even if it's taken back only after the chart has changed.
pub fn a_choice_that_is_taken_back_does_not_count(
  shipping: Shipping,
  place: Size,
  tried: Weeks?,
  tried_chart: Chart,
  tried_proposals: [List<Passage>],
  last: Chart,
  last_proposals: [List<Passage>],
) -> ProofOnly<Bool> {
  claim result

  var direct = copy shipping, roundabout = copy shipping
  roundabout.choose_ships(place, tried, tried_proposals[place])
  roundabout.rechart(tried_chart, tried_proposals)
  roundabout.rechart(last, last_proposals)
  roundabout.choose_ships(place, shipping.sizes[place].chosen, last_proposals[place])
  direct.rechart(last, last_proposals)
  proof_only(identical(roundabout, direct))
}

// A service keeps its answer to a new chart if, before any time passes, a choice of ships is tried
// and then the ships that it had are asked for again, by number or by "Auto".
pub fn a_later_choice_can_be_taken_back(
  earlier: Shipping,
  chart: Chart,
  proposals: [List<Passage>],
  place: Size,
  tried: Weeks?,
  last: Weeks?,
) -> ProofOnly<Bool> {
  claim result

  var shipping = copy earlier
  shipping.rechart(chart, proposals)
  before = copy shipping
  shipping.choose_ships(place, tried, proposals[place])
  shipping.choose_ships(place, last, proposals[place])
  spec asks_the_same = shipping.sizes[place].wanted() == before.sizes[place].wanted()
  prove if asks_the_same { identical(shipping.services[place], before.services[place]) }
  spec is_as_before = (not asks_the_same or identical(shipping.services, before.services))
    and (last != before.sizes[place].chosen or identical(shipping, before))
  proof_only(is_as_before)
}

// A choice that asks for the ships that a service has been sailing by changes nothing, whatever was
// tried first. That covers going from "Auto" to the usual number.
pub fn the_same_ships_change_nothing(
  earlier: Shipping,
  seconds: Size,
  place: Size,
  tried: Weeks?,
  last: Weeks?,
  passages: [Passage],
) -> ProofOnly<Bool> {
  require seconds > 0
  claim result

  var shipping = copy earlier
  shipping.advance(seconds)
  before = copy shipping.services
  shipping.choose_ships(place, tried, passages)
  shipping.choose_ships(place, last, passages)
  spec is_same_question = shipping.sizes[place].wanted() == earlier.sizes[place].wanted()
    and shipping.services[place].plan.routes == before[place].plan.routes
  proof_only(not is_same_question or identical(shipping.services, before))
}
