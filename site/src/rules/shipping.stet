// All of the services, and the chart that they sail by. Other modules can change the chart only by
// `rechart`, so no ship is ever left with a plan that was made for an older one. What follows from
// the claims here is in shipping_proofs.stet.
import ./chart { Chart, fastest_pace }
import ./clock { Time }
import ./fleet_size { FleetSize }
import ./passage { Passage, routes }
import ./plan { Plan }
import ./service { Service }
import ./timetable { Weeks, fits, rest_fits }
import ./voyage { heeding_is_enough }

part shipping_proofs

// The chart and the services as they were when time last passed.
data Settled { chart: Chart, services: List<Service> }

// `sizes` has an entry for each service. `settled` is kept from the first change to the chart or to
// a size until time passes again.
pub type Shipping {
  pub readonly chart: Chart,
  pub readonly now: Time,
  pub readonly services: List<Service>,
  pub readonly sizes: List<FleetSize>,
  settled: Settled? = none,
}
  claim @sizes.size == @services.size
  claim every i, service in @services { service.plan.wanted_weeks == @sizes[i].wanted() }
  claim every service in @services { service.heeds(@chart) }
  claim every service in @services { service.is_as_of(@now) and service.sails_in_turn(@now) }
  claim every service in @services { service.keeps_time(@now) }
  claim if @settled is some(settled) {
    settled.services.size == @services.size and every service in settled.services {
      service.heeds(settled.chart) and service.is_as_of(@now) and service.keeps_time(@now)
    }
  }

pub fn Shipping.new(chart: Chart) -> Shipping {
  Shipping { chart, now: 0, services: [], sizes: [] }
}

// A ship that has been given up isn't counted.
pub fn Shipping.ship_count(self) -> Int { @services.sum(service => service.fleet.size) }

// The ships in all of the fleets, and the fuel that their timetables burn in a week.
pub data Needs { ships: Int, fuel_tonnes: Int }

fn Needs.of(plans: [Plan]) -> Needs {
  Needs {
    ships: plans.sum(plan => plan.timetable.weeks),
    fuel_tonnes: plans.sum(plan => plan.timetable.fuel_tonnes()),
  }
}

pub fn Shipping.needs(self) -> Needs {
  claim result.ships == @ship_count()
  claim result.fuel_tonnes == @services.sum(service => service.plan.timetable.fuel_tonnes())

  Needs.of(@services.map(service => service.plan))
}

// What the services would need on another chart. `proposals` is as for `rechart`.
pub fn Shipping.needs_on(self, chart: Chart, proposals: [List<Passage>]) -> Needs {
  require proposals.size == @services.size

  Needs.of(List.filled_by(@services.size, i => {
    Plan.choose(routes(proposals[i], chart), @sizes[i].wanted())
  }))
}

pub fn Shipping.add_service(
  edit self,
  passages: [Passage],
  usual_weeks: Weeks,
  first_sailing: Time,
) {
  require passages.size >= 1
  claim @chart == old @chart and @now == old @now
  claim @sizes == old @sizes + [FleetSize(usual_weeks)]
  claim identical(
    @services,
    old @services + [Service(passages, usual_weeks, first_sailing, @chart)],
  )

  @services.push(Service(passages, usual_weeks, first_sailing, @chart))
  @sizes.push(FleetSize(usual_weeks))
  @settled = none
}

// `proposals` has the passages for each service. The services answer from where they were when time
// last passed, so no ship is added, given up or sent off for a chart that has since been replaced.
pub fn Shipping.rechart(edit self, chart: Chart, proposals: [List<Passage>]) {
  require proposals.size == @services.size
  claim @chart == chart and @services.size == old @services.size
  claim every i, service in @services { service.plan.routes == routes(proposals[i], chart) }
  claim identical(@sizes, old @sizes)
  claim every i, service in @services {
    before = (old self).last_settled().services[i]
    identical(service, before) or service.has_replanned_from(before, @now)
  }

  claim @now == old @now and identical(@settled, some((old self).last_settled()))
  claim identical(@services, (old self).last_settled().answer(chart, proposals, @sizes, @now))

  settled = @last_settled()
  @services = settled.answer(chart, proposals, @sizes, @now)
  (@chart, @settled) = (chart, settled)
}

// `ships` is none for "Auto". The service answers as it does to a new chart, and no other does.
pub fn Shipping.choose_ships(edit self, place: Size, ships: Weeks?, passages: [Passage]) {
  require place < @services.size
  claim @chart == old @chart and @now == old @now and @services.size == old @services.size
  claim @sizes[place].chosen == ships and @sizes[place].usual == (old @sizes)[place].usual
  claim @services[place].plan.routes == routes(passages, @chart)
  claim every i, service in @services {
    i == place or (identical(service, (old @services)[i]) and @sizes[i] == (old @sizes)[i])
  }

  spec before = (old self).last_settled().services[place]
  claim identical(@services[place], before) or @services[place].has_replanned_from(before, @now)
  claim identical(@settled, some((old self).last_settled()))

  settled = @last_settled()
  @sizes[place].choose(ships)
  @services[place] = settled.answer_by(place, @chart, passages, @sizes[place].wanted(), @now)
  @settled = settled
}

fn Shipping.last_settled(self) -> Settled {
  @settled else Settled { chart: @chart, services: @services }
}

fn Settled.answer(
  self,
  chart: Chart,
  proposals: [List<Passage>],
  sizes: [FleetSize],
  now: Time,
) -> List<Service> {
  proved require proposals.size == @services.size and sizes.size == @services.size
  proved require every service in @services { service.heeds(@chart) and service.is_as_of(now) }
  proved require every service in @services { service.keeps_time(now) }

  List.filled_by(@services.size, i => @answer_by(i, chart, proposals[i], sizes[i].wanted(), now))
}

fn Settled.answer_by(
  self,
  place: Size,
  chart: Chart,
  passages: [Passage],
  wanted_weeks: Weeks,
  now: Time,
) -> Service {
  proved require place < @services.size

  spec before = @services[place]

  proved require before.heeds(@chart) and before.is_as_of(now) and before.keeps_time(now)
  claim result.heeds(chart) and result.is_as_of(now) and result.keeps_time(now)
  claim identical(result, before) or result.has_replanned_from(before, now)
  claim passages.size >= 1 and result.plan.routes == routes(passages, chart)
  claim result.plan.wanted_weeks == wanted_weeks
  claim if chart == @chart
      and result.plan.routes == before.plan.routes
      and wanted_weeks == before.plan.wanted_weeks {
    identical(result, before)
  }

  var service = @services[place]
  is_unchanged = chart == @chart
    and service.plan.wanted_weeks == wanted_weeks
    and service.plan.routes == routes(passages, chart)
  if not is_unchanged { service.replan(passages, wanted_weeks, chart, now) }
  service
}

pub fn Shipping.advance(edit self, seconds: Size) {
  claim @now == old @now + seconds
  claim @chart == old @chart and @services.size == old @services.size
  claim identical(@sizes, old @sizes)
  claim every i, service in @services { identical(service.plan, (old @services)[i].plan) }
  claim if seconds == 0 {
    identical(self, old self)
  } else {
    every i, service in @services { service.has_sailed_from((old @services)[i], @now) }
  }

  if seconds == 0 { return }
  (@now, @settled) = (@now + seconds, none)
  for edit service in @services { service.sail(@now) }
}
