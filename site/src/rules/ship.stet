// A ship of a service, which works its way round the timetable one voyage at a time.
import ./chart { Chart }
import ./course { hour }
import ./passage { all_heed }
import ./timetable { Timetable }
import ./voyage { Time, Voyage }

// `sailing` is when the timetable has this round trip leave its first port. `ready` is when the
// ship's cargo is worked, which is the earliest that it can begin this leg.
pub data Ship { id: Int, sailing: Time, leg: Size, ready: Time, voyage: Voyage }

// A ship never leaves ahead of the timetable, and a late one still takes its whole stay in port.
pub fn Ship.new(id: Int, sailing: Time, leg: Size, ready: Time, timetable: Timetable) -> Ship {
  claim result.voyage.course == timetable.route[leg].course
  claim result.voyage.departs >= ready

  // A ship that's ready on time arrives on time.
  claim if ready <= sailing + timetable.departure(leg) * hour {
    result.voyage.departs + result.voyage.course.mileage.seconds(result.voyage.cruising)
      <= sailing + timetable.arrival(leg) * hour
  }

  departs = max(ready, sailing + timetable.departure(leg) * hour)
  due = sailing + timetable.arrival(leg) * hour
  Ship { id, sailing, leg, ready, voyage: Voyage(timetable.route[leg].course, departs, due) }
}

pub fn Ship.is_at_sea(self, now: Time) -> Bool { now >= @voyage.departs }

// A ship in port takes the new timetable's course. One at sea finishes the course that it's on, in
// the time that the new timetable gives it.
pub fn Ship.replanned(self, timetable: Timetable, chart: Chart, now: Time) -> Ship {
  proved require all_heed(timetable.route, chart)
  claim result.voyage.course.heeds(chart)

  if not @is_at_sea(now) {
    return Ship(@id, @sailing, @leg, max(@ready, now), timetable)
  }

  due = @sailing + timetable.arrival(@leg) * hour
  Ship { ..self, voyage: Voyage { ..@voyage, due }.resurveyed(chart, now) }
}
