// All of the services, and the chart that they sail by. Other modules can change the chart only by
// `rechart`, so no ship is ever left with a plan that was made for an older one.
import ./chart { Chart }
import ./passage { Passage, routes }
import ./service { Service }
import ./timetable { Weeks }
import ./voyage { Time, heeding_is_enough }

pub type Shipping {
  pub readonly chart: Chart,
  pub readonly now: Time,
  pub readonly services: List<Service>,
}
  claim every service in @services { service.heeds(@chart) }

// No ship plans to exceed a slow zone's limit, whether it's in a fleet or on its way out of one.
pub proof fn no_ship_speeds(shipping: Shipping, service: Size, ship: Size) {
  require service < shipping.services.size

  spec ships = shipping.services[service].fleet + shipping.services[service].leaving

  require ship < ships.size

  claim ships[ship].voyage.never_speeds(shipping.chart)

  heeding_is_enough(ships[ship].voyage, shipping.chart)
}

pub fn Shipping.new(chart: Chart) -> Shipping { Shipping { chart, now: 0, services: [] } }

pub fn Shipping.add_service(
  edit self,
  passages: [Passage],
  usual_weeks: Weeks,
  first_sailing: Time,
) {
  require passages.size >= 1

  @services.push(Service(passages, usual_weeks, first_sailing, @chart))
}

// `proposals` has the passages for each service.
pub fn Shipping.rechart(edit self, chart: Chart, proposals: [List<Passage>]) {
  require proposals.size == @services.size
  claim @chart == chart and @services.size == old @services.size
  claim every i, service in @services { service.plan.routes == routes(proposals[i], chart) }

  @chart = chart
  for i, edit service in @services { service.replan(proposals[i], chart, @now) }
}

pub fn Shipping.advance(edit self, seconds: Size) {
  claim @now == old @now + seconds

  @now += seconds
  for edit service in @services { service.sail(@now) }
}

// The next two are never called. Together they say that changes which are taken back before any
// time passes leave no trace, however many there were. This one is for going back to a chart that
// was made in the same instant.
pub fn only_the_last_change_counts(
  shipping: Shipping,
  tried: Chart,
  tried_proposals: [List<Passage>],
  last: Chart,
  last_proposals: [List<Passage>],
) -> ProofOnly<Bool> {
  claim result

  var direct = copy shipping, roundabout = copy shipping
  roundabout.rechart(tried, tried_proposals)
  roundabout.rechart(last, last_proposals)
  direct.rechart(last, last_proposals)
  proof_only(identical(roundabout, direct))
}

// This one is for going back to the chart that the ships have been sailing by, and its tracks.
pub fn the_same_chart_changes_nothing(
  earlier: Shipping,
  seconds: Size,
  proposals: [List<Passage>],
) -> ProofOnly<Bool> {
  require seconds > 0
  claim result

  var shipping = copy earlier
  shipping.advance(seconds)
  before = copy shipping
  shipping.rechart(before.chart, proposals)
  proof_only(
    every i,
    service in shipping.services {
      if service.plan.routes == before.services[i].plan.routes {
        identical(service, before.services[i])
      }
    },
  )
}
