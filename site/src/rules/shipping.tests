import ../helpers/haste { expect_no_needless_haste }
import ../helpers/samples { banded, departures_ahead, eastward }
import ./chart { Limit, Point, fastest_pace }
import ./clock { hour, week }
import ./passage { Track }
import ./timetable { Timetable }

// Out for 2,400 miles and back, which takes two weeks in open water.
fn shuttle() -> List<Passage> {
  [eastward(75), eastward(75).reversed()].map(points => Passage {
    tracks: [Track { way: :direct, points }],
    load: 100,
    stay: 24,
  })
}

fn under_way() -> Shipping {
  var shipping = Shipping(Chart.blank())
  shipping.add_service(shuttle(), 2, 5 * hour)
  shipping.advance(3 * week)
  shipping
}

// When ships leave on a leg over the next four weeks, in hours from the start of this one.
fn departures(edit shipping: Shipping, leg: Size) -> List<Int> {
  var hours = List<Int>()
  start = shipping.now / week * week
  for _ in 0..4 * 168 {
    for ship in shipping.services[0].fleet {
      departs = ship.voyage.departs
      if ship.leg == leg and shipping.now <= departs < shipping.now + hour {
        hours.push((departs - start) / hour)
      }
    }

    shipping.advance(hour)
  }

  hours
}

test "a ship leaves each port at the same hour of every week" {
  var shipping = under_way()
  expect departures(edit shipping, 0) == [5, 173, 341, 509]
  expect departures(edit shipping, 1) == [5, 173, 341, 509]
}

test "a ship is added when the schedule no longer fits, and goes when it fits again" {
  var shipping = under_way()
  shipping.rechart(banded(0, 50, :slow), [shuttle()])
  expect shipping.services[0].fleet.map(ship => ship.id).sorted() == [0, 1, 2]

  shipping.advance(4 * week + 50 * hour)
  shipping.rechart(Chart.blank(), [shuttle()])
  expect (shipping.services[0].fleet.size, shipping.services[0].leaving.size) == (2, 1)

  shipping.advance(week)
  expect shipping.services[0].leaving.map(ship => ship.leg) == [1]
  shipping.advance(week)
  expect shipping.services[0].leaving.is_empty()
}

test "a ship at sea stays where it is when the chart changes twice in one instant" {
  var shipping = under_way()
  shipping.advance(6 * hour)
  chart = each(Chart.blank(), banded(30, 35, :gentle))
  for _ in 0..2 { shipping.rechart(chart, [shuttle()]) }
  places = shipping.services[0].fleet.map(ship => ship.voyage.fix(shipping.now).at.x)
  expect places.sorted() == [16, 2384]
}

test "an added ship takes a sailing that a late one in port has just missed" {
  var shipping = Shipping(Chart.blank())
  shipping.add_service(shuttle(), 2, 5 * hour)
  shipping.advance(173 * hour)

  // A zone keeps moving ahead of the first ship, which is due to sail again at hour 341.
  for from in [60, 45, 30, 15] {
    shipping.rechart(banded(from, from + 15, :slow), [shuttle()])
    shipping.advance(46 * hour)
  }

  shipping.advance(29 * hour)
  expect shipping.services[0].fleet.any(ship => ship.id == 0 and ship.voyage.departs == 509 * hour)
  shipping.rechart(banded(0, 50, :slow), [shuttle()])
  first_port = departures_ahead(shipping, 1).filter(departure => departure.leg == 0)
  expect first_port.map(departure => departure.time / hour) == [386, 509]
}

test "ships take the sailings in the order that they come in, however long a step of the clock is" {
  var shipping = under_way()
  shipping.advance(each(20, 21) * week)
  expect departures(edit shipping, each(0, 1)) == [5, 173, 341, 509]
}

type Column = Int where 0 <= it <= 80
data Change { from: Column, to: Column, limit: Limit, hours_later: u8 }

test "whatever the zones do, no ship jumps or speeds, and the weekly sailings come back" (
  changes: [Change; 4],
) {
  var shipping = under_way()
  for change in changes {
    before = shipping.services[0].ships()
    shipping.rechart(banded(change.from, change.to, change.limit), [shuttle()])
    for ship in shipping.services[0].ships() {
      earlier = before.first_where(other => other.id == ship.id) else continue
      expect ship.voyage.fix(shipping.now).at == earlier.voyage.fix(shipping.now).at
    }

    sail_watching_speeds(edit shipping, change.hours_later)
  }

  weeks = max(20, weeks_to_catch_up(shipping.services[0].plan.timetable))
  shipping.advance(weeks * week - shipping.now % week)
  expect departures(edit shipping, 0) == [5, 173, 341, 509]
}

// A ship may sail two days late, and on each round trip it can make up only the time that's spare.
// The shuttle always has some, whatever band it crosses. `tight_shuttle` is the one that has none.
fn weeks_to_catch_up(timetable: Timetable) -> Int {
  flat_out = timetable.route.sum(leg => leg.course.mileage.seconds(fastest_pace))
  spare = timetable.hours.sum() * hour - flat_out
  (3 + 48 * hour / spare) * timetable.weeks
}

test "a late ship catches up even on a timetable that has less than an hour to spare" {
  var shipping = under_way()
  shipping.advance(45 * hour)
  shipping.rechart(banded(0, 41, :gentle), [shuttle()])
  shipping.advance(20 * week - 45 * hour)
  expect departures(edit shipping, 0) == [5, 174, 341, 509]
  shipping.advance(weeks_to_catch_up(shipping.services[0].plan.timetable) * week)
  expect departures(edit shipping, 0) == [5, 173, 341, 509]
}

// This goes by the miles that are made good in each hour, and not by what the ship says of itself.
fn sail_watching_speeds(edit shipping: Shipping, hours: Int) {
  for _ in 0..hours {
    for ship in shipping.services[0].ships() {
      (from, to) = (ship.voyage.fix(shipping.now).at, ship.voyage.fix(shipping.now + hour).at)
      limit = max(shipping.chart.limit_at(from).knots, shipping.chart.limit_at(to).knots)
      expect from.miles_to(to) <= limit
    }

    shipping.advance(hour)
  }
}

// Round three ports by 5,120 miles. That takes two weeks in open water, and up to four in zones.
fn triangle() -> List<Passage> {
  legs = [eastward(30), eastward(80)[30..], eastward(80).reversed()]
  legs.map(points => Passage { tracks: [Track { way: :direct, points }], load: 100, stay: 30 })
}

data Band { from: Column, to: Column, limit: Limit }
type Bands = List<Band> where it.size <= 6
data Spell { band: Band, hours: u8 }
type Spells = List<Spell> where it.size <= 8

fn Band.chart(self) -> Chart { banded(min(@from, @to), max(@from, @to), @limit) }

// A service that has been through these spells, which may leave ships late, idle or leaving.
fn after(spells: Spells) -> Shipping {
  var shipping = Shipping(Chart.blank())
  shipping.add_service(triangle(), 2, 5 * hour)
  shipping.advance(week)
  for spell in spells {
    shipping.rechart(spell.band.chart(), [triangle()])
    for _ in 0..spell.hours { shipping.advance(hour) }
  }

  shipping
}

test "whatever is tried and taken back at once, every departure is as it would have been" (
  spells: Spells,
  tries: [Bands; 2],
) {
  untouched = after(spells)
  var shipping = copy untouched
  for bands in tries {
    for band in bands {
      shipping.rechart(band.chart(), [triangle()])
      shipping.advance(0)
    }

    shipping.rechart(untouched.chart, [triangle()])
  }

  expect departures_ahead(shipping, 6) == departures_ahead(untouched, 6)
}

// `made` has the ship that has been seen to make each sailing.
fn expect_sailings_in_turn(shipping: Shipping, edit made: Map<Int, Int>) {
  (service, now) = (shipping.services[0], shipping.now)
  for ship in service.ships().filter(ship => ship.leg > 0 or ship.is_at_sea(now)) {
    expect made.get_or_insert(ship.sailing, ship.id) == ship.id
  }

  waiting = service.ships().filter(ship => ship.leg == 0 and not ship.is_at_sea(now))
  for ship in waiting {
    for earlier in 5 * hour..ship.sailing by week {
      could_make = max(ship.ready, now) <= earlier + 48 * hour
      if could_make {
        expect made.has(earlier) or waiting.any(other => other.sailing == earlier)
      }
    }
  }
}

fn watch_sailings(spells: Spells) {
  var shipping = after([]), made = Map<Int, Int>()
  for spell in spells {
    shipping.rechart(spell.band.chart(), [triangle()])
    for _ in 0..spell.hours {
      expect_sailings_in_turn(shipping, edit made)
      shipping.advance(hour)
    }
  }
}

test "no ship waits while an earlier sailing that it could make has none, and none is made twice" (
  spells: Spells,
) {
  watch_sailings(spells)
}

test "a late ship that's given up in the first port still makes its sailing" {
  zones = [(52, 178), (10, 163), (0, 1), (4, 48)]
  watch_sailings(zones.map(((to, hours)) => Spell {
    band: Band { from: 0, to, limit: :slow },
    hours: u8(hours),
  }))
}

// Flat out, 2,700 miles take 123 hours to the second, and the stays fill the rest of two weeks.
fn tight_shuttle() -> List<Passage> {
  out = List.filled_by(28, i => Point { x: i * 100, y: 100 })
  [out, out.reversed()].map(points => Passage {
    tracks: [Track { way: :direct, points }],
    load: 100,
    stay: 45,
  })
}

// How many seconds late each of the coming weeks' sailings is. There has to be one in every week.
fn lateness_ahead(shipping: Shipping, weeks: Int) -> List<Int> {
  sailings = departures_ahead(shipping, weeks).filter(departure => departure.leg == 0)
  expect shipping.now % week == 0 and sailings.size == weeks
  List.filled_by(weeks, i => sailings[i].time - (shipping.now + i * week + 5 * hour))
}

// The first ship makes 109 miles flat out, and 90 at the 9 knots of a four-week timetable. From
// hour 20, the other 2,501 get it in 21,364 seconds after hour 128.
test "with no time to spare, a late ship stays just as late, and the other stays on time" {
  var shipping = Shipping(Chart.blank())
  shipping.add_service(tight_shuttle(), 2, 5 * hour)
  shipping.advance(10 * hour)
  shipping.rechart(banded(0, 112, :slow), [tight_shuttle()])
  shipping.advance(10 * hour)
  shipping.rechart(Chart.blank(), [tight_shuttle()])
  shipping.advance(each(2, 1000) * week - 20 * hour)
  expect lateness_ahead(shipping, 4) == [21_364, 0, 21_364, 0]
}

// This is worked out from the chart and the stays, and not from the timetable.
fn spare_seconds(passages: [Passage], chart: Chart, weeks: Int) -> Int {
  var spare = weeks * week
  for passage in passages {
    points = passage.tracks[0].points
    spare -= passage.stay * hour
    for i in 1..points.size {
      limit = chart.limit_between(points[i - 1], points[i])
      spare -= points[i - 1].miles_to(points[i]) * limit.pace
    }
  }

  spare
}

type Trip = shuttle | tight_shuttle | triangle

test "once the chart is left alone, each round trip makes up all of its spare time, if it has any" (
  trip: Trip,
  spells: Spells,
  is_cleared: Bool,
) {
  passages = match trip {
    :shuttle => shuttle()
    :tight_shuttle => tight_shuttle()
    :triangle => triangle()
  }

  var shipping = Shipping(Chart.blank())
  shipping.add_service(passages, 2, 5 * hour)
  for spell in spells {
    shipping.rechart(spell.band.chart(), [passages])
    shipping.advance(Int(spell.hours) * hour)
  }

  if is_cleared { shipping.rechart(Chart.blank(), [passages]) }

  // Sailings can be missed until every ship has been round.
  weeks = shipping.services[0].fleet.size
  shipping.advance((2 * weeks + 1) * week - shipping.now % week)
  spare = spare_seconds(passages, shipping.chart, weeks)
  late = lateness_ahead(shipping, 2 * weeks)
  for i in 0..weeks {
    expect 0 <= late[i] <= 48 * hour
    expect late[i + weeks] == max(0, late[i] - spare)
  }
}

type HoursInADay = Int where 1 <= it <= 24

test "a zone that's taken back within a day stops no port call" (
  hours_before: u8,
  band: Band,
  hours_kept: HoursInADay,
) {
  var untouched = after([])
  untouched.advance(Int(hours_before) * hour)
  var shipping = copy untouched
  shipping.rechart(band.chart(), [triangle()])
  shipping.advance(hours_kept * hour)
  shipping.rechart(Chart.blank(), [triangle()])
  untouched.advance(hours_kept * hour)

  // A departure may have been made before these begin, if the new timetable had it earlier.
  calls = departures_ahead(shipping, 5)
  for due in departures_ahead(untouched, 4).filter(due => due.time > shipping.now + 48 * hour) {
    expect calls.any(call => call.leg == due.leg and (call.time - due.time).abs() <= 24 * hour)
  }
}

test "the ships do the same in one long step of the clock as in many short ones" (
  spells: Spells,
  days: u8,
) {
  var at_once = after(spells)
  var daily = copy at_once
  at_once.advance(Int(days) * 24 * hour)
  for _ in 0..days { daily.advance(24 * hour) }
  expect at_once.services == daily.services
}

// Each leg that's sailed in the coming weeks, with the sailing that it's part of.
fn legs_sailed(shipping: Shipping, weeks: Int) -> Set<(Int, Int)> {
  var ahead = copy shipping, found = Set<(Int, Int)>()
  for _ in 0..weeks * 7 {
    ahead.advance(24 * hour)
    for ship in ahead.services[0].ships() {
      if ship.is_at_sea(ahead.now) { found.add((ship.sailing, ship.leg)) }
    }
  }

  found
}

test "taking zones away never costs a sailing or a port call that would have been made with them" (
  spells: Spells,
  last: Band,
  hours_kept: u8,
  kept_up_to: Column,
) {
  var zoned = after(spells)
  zoned.rechart(last.chart(), [triangle()])
  zoned.advance(Int(hours_kept) * 4 * hour)
  var eased = copy zoned
  (from, to) = (min(last.from, last.to), max(last.from, last.to))
  eased.rechart(banded(from, min(to, kept_up_to), last.limit), [triangle()])

  // A leg that's under way may end before it's seen.
  made = legs_sailed(eased, 10)
  under_way = zoned.services[0].ships().filter(ship => ship.is_at_sea(zoned.now))
  for (sailing, leg) in legs_sailed(zoned, 6) {
    expect made.has((sailing, leg))
      or under_way.any(ship => ship.sailing == sailing and ship.leg == leg)
  }
}

test "no ship hurries for nothing, and easing off loses or delays no sailing" (
  spells: Spells,
  last: Band,
) {
  var shipping = after(spells)
  if last.chart() == shipping.chart { return }
  shipping.rechart(last.chart(), [triangle()])
  expect_no_needless_haste(shipping.services[0], shipping.now)
}

test "a service runs the ships that are chosen, and more only while no route fits" {
  var shipping = under_way()
  ships = each(2, 3, 4, 5)
  shipping.choose_ships(0, ships, shuttle())
  expect shipping.ship_count() == ships
  shipping.rechart(banded(0, 50, :slow), [shuttle()])
  expect shipping.ship_count() == max(ships, 3) and shipping.sizes[0].chosen == ships
  sail_watching_speeds(edit shipping, 300)
  shipping.rechart(Chart.blank(), [shuttle()])
  expect shipping.ship_count() == ships
  shipping.choose_ships(0, none, shuttle())
  expect shipping.ship_count() == 2
}

type Ships = Int where 2 <= it <= 5
type Deed = paint(Band) | choose(Ships?)
data Move { deed: Deed, hours: u8 }
type Moves = List<Move> where it.size <= 8

fn carry_out(edit shipping: Shipping, deed: Deed) {
  match deed {
    :paint(band) => shipping.rechart(band.chart(), [triangle()])
    :choose(ships) => shipping.choose_ships(0, ships.map(it => Weeks(it)), triangle())
  }
}

fn after_moves(moves: Moves) -> Shipping {
  var shipping = after([])
  for move in moves {
    carry_out(edit shipping, move.deed)
    shipping.advance(Int(move.hours) * 2 * hour)
  }

  shipping
}

test "whatever ships are chosen, the sailings are made in turn, and soon there's one each week" (
  moves: Moves,
) {
  var shipping = after([]), made = Map<Int, Int>()
  for move in moves {
    carry_out(edit shipping, move.deed)
    for _ in 0..move.hours {
      expect_sailings_in_turn(shipping, edit made)
      sail_watching_speeds(edit shipping, 1)
    }
  }

  weeks = shipping.ship_count()
  shipping.advance((2 * weeks + 1) * week - shipping.now % week)
  expect lateness_ahead(shipping, weeks).all(late => 0 <= late <= 48 * hour)
}

test "after a choice of ships, none hurries for nothing, and easing off loses no sailing" (
  moves: Moves,
  ships: Ships,
) {
  var shipping = after_moves(moves)
  shipping.advance(hour)
  if ships == shipping.sizes[0].wanted() { return }
  carry_out(edit shipping, :choose(ships))
  expect_no_needless_haste(shipping.services[0], shipping.now)
}

test "choices and zones that are taken back at once, in either order, leave every ship as it was" (
  moves: Moves,
  tries: [Deed; 4],
  is_chart_first: Bool,
) {
  untouched = after_moves(moves)
  var shipping = copy untouched
  for deed in tries { carry_out(edit shipping, deed) }
  if is_chart_first { shipping.rechart(untouched.chart, [triangle()]) }
  shipping.choose_ships(0, untouched.sizes[0].chosen, triangle())
  if not is_chart_first { shipping.rechart(untouched.chart, [triangle()]) }
  expect shipping.services == untouched.services and shipping.sizes == untouched.sizes
}
