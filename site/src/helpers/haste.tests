// A plain model of which ships may hurry, and of the sailings that would be made if none eased off.
import ../rules/chart { Pace, fastest_pace }
import ../rules/clock { Time, hour, week }
import ../rules/course { Course }
import ../rules/service { Service }
import ../rules/ship { Ship }
import ../rules/timetable { Timetable }
import ./samples { hurries }

const two_days = 48 * hour
const weeks_watched = 10

type Manner = flat_out | unhurried | making_up_time

// The pace on a leg that's begun at `departs`, for a ship that goes about it in this manner.
fn pace_of(manner: Manner, course: Course, departs: Int, due: Int, usual: Pace) -> Pace {
  making_up_time = course.mileage.pace_for(due - departs)
  match manner {
    :flat_out => fastest_pace
    :unhurried => max(making_up_time, usual)
    :making_up_time => making_up_time
  }
}

// When it would be ready to sail again, from the start of the voyage that it's on.
fn ready_again(ship: Ship, timetable: Timetable, manner: Manner) -> Int {
  var time = ship.voyage.departs
  for leg in ship.leg..timetable.route.size {
    course = if leg == ship.leg { ship.voyage.course } else { timetable.route[leg].course }
    if leg > ship.leg {
      time = max(time, ship.sailing + timetable.departure(leg) * hour)
    }

    due = ship.sailing + timetable.arrival(leg) * hour
    pace = pace_of(manner, course, time, due, timetable.pace(leg))
    time += course.stretches.sum(stretch => stretch.seconds(pace))
    time += timetable.route[leg].stay * hour
  }

  time
}

// Each sailing before `until` that no ship has yet, with the time at which one would leave on it.
fn sailings_if_none_eased(service: Service, until: Int) -> Map<Int, Int> {
  timetable = service.plan.timetable
  var held = Set.of(service.ships().map(ship => ship.sailing)), made = Map<Int, Int>()
  var ships =
    service.fleet.map(ship => (ready_again(ship, timetable, :making_up_time), ship.sailing))
  loop {
    ships.sort()
    (ready, last) = ships[0]
    var sailing = last
    while held.has(sailing) or ready > sailing + two_days { sailing += week }
    if sailing >= until { return made }
    held.add(sailing)
    made[sailing] = max(ready, sailing)
    next = Ship(0, sailing, 0, ready, timetable)
    ships[0] = (ready_again(next, timetable, :making_up_time), sailing)
  }
}

fn expect_sailed(ship: Ship, timetable: Timetable, manners: [Manner]) {
  (voyage, usual) = (ship.voyage, timetable.pace(ship.leg))
  due = ship.sailing + timetable.arrival(ship.leg) * hour
  paces = manners.map(manner => pace_of(manner, voyage.course, voyage.departs, due, usual))
  expect paces.has(voyage.cruising)
}

// Watches a service from just after a change to the chart, which is then left alone.
pub fn expect_no_needless_haste(start: Service, changed: Time) {
  (timetable, until) = (start.plan.timetable, changed + weeks_watched * week)
  held = start.ships().map(ship => ship.sailing)
  lost = start.fleet.filter(ship => {
    ready_again(ship, timetable, :flat_out) > ship.sailing + timetable.weeks * week + two_days
  })

  // `would_be_ready` has each ship that hurried out of its turn, and when it would be back if not.
  var service = copy start, made = Map<Int, Int>(), would_be_ready = Map<Int, Int>()
  for now in changed..until by 6 * hour {
    service.sail(now)
    for ship in service.leaving { expect_sailed(ship, timetable, [:unhurried]) }
    for ship in service.fleet {
      if lost.any(it => it.sailing == ship.sailing) {
        expect_sailed(ship, timetable, [:unhurried, :flat_out])
        if hurries(ship, timetable) {
          would_be_ready[ship.id] = ready_again(ship, timetable, :unhurried)
        }
      } else {
        expect_sailed(ship, timetable, [:making_up_time])
        if would_be_ready.swap_remove(ship.id) is some(ready) { expect ready > ship.sailing }
      }

      is_new = ship.leg == 0 and not held.has(ship.sailing) and ship.sailing < until
      if is_new { made[ship.sailing] = ship.voyage.departs }
    }
  }

  // The last few days' sailings may not have been taken up yet.
  unchanged = sailings_if_none_eased(start, until - week)
  made.retain((sailing, _) => sailing < until - week)
  expect made == unchanged
}
