// A ship of a service, which works its way round the timetable one voyage at a time.
import ./chart { Chart }
import ./course { hour }
import ./passage { all_heed }
import ./timetable { Timetable }
import ./voyage { Time, Voyage }

// `sailing` is when the timetable has this round trip leave its first port. `ready` is when the
// ship's cargo is worked, which is the earliest that it can begin this leg.
pub data Ship { id: Int, sailing: Time, leg: Size, ready: Time, voyage: Voyage }

// A ship never leaves ahead of the timetable, and a late one still takes its whole stay in port.
pub fn Ship.new(id: Int, sailing: Time, leg: Size, ready: Time, timetable: Timetable) -> Ship {
  claim result.voyage.course == timetable.route[leg].course
  claim result.voyage.departs >= ready

  // A ship that's ready on time arrives on time.
  claim if ready <= sailing + timetable.departure(leg) * hour {
    result.voyage.departs + result.voyage.course.mileage.seconds(result.voyage.cruising)
      <= sailing + timetable.arrival(leg) * hour
  }

  departs = max(ready, sailing + timetable.departure(leg) * hour)
  due = sailing + timetable.arrival(leg) * hour
  Ship { id, sailing, leg, ready, voyage: Voyage(timetable.route[leg].course, departs, due) }
}

pub fn Ship.is_at_sea(self, now: Time) -> Bool { now >= @voyage.departs }

// Whether it has left the first port on this round trip.
pub fn Ship.has_sailed(self, now: Time) -> Bool { @leg > 0 or @is_at_sea(now) }

// When its cargo will have been worked in the port at the end of this leg.
pub fn Ship.ready_to_go_on(self, timetable: Timetable) -> Time {
  @voyage.arrives() + timetable.route[@leg].stay * hour
}

// The same for the end of this round trip, if the chart stays as it is.
pub fn Ship.ready_to_sail_again(self, timetable: Timetable) -> Time {
  var ready = @ready_to_go_on(timetable)
  for leg in @leg + 1..timetable.route.size {
    ready = Ship(@id, @sailing, leg, ready, timetable).ready_to_go_on(timetable)
  }

  ready
}

// A ship in port takes the new timetable's course. One at sea finishes the course that it's on, in
// the time that the new timetable gives it.
pub fn Ship.replanned(self, timetable: Timetable, chart: Chart, now: Time) -> Ship {
  proved require all_heed(timetable.route, chart)
  claim result.voyage.course.heeds(chart)
  claim result.sailing == @sailing and result.leg == @leg and result.ready >= @ready

  if not @is_at_sea(now) {
    return Ship(@id, @sailing, @leg, max(@ready, now), timetable)
  }

  due = @sailing + timetable.arrival(@leg) * hour
  Ship { ..self, voyage: Voyage { ..@voyage, due }.resurveyed(chart, now) }
}
