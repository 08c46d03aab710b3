// One ship's plan for getting from a place to its next port.
import ./chart { Chart, Miles, Pace, Point, fastest_pace, slowest_pace }
import ./clock { Time }
import ./course { Course }

// The ship waits at the start of its course until `departs`. `quickest` is the fastest pace that it
// may take, which is flat out unless it's easing off.
pub type Voyage {
  pub readonly course: Frozen<Course>,
  pub readonly departs: Time,
  pub readonly due: Time,
  pub readonly quickest: Pace,
  pub readonly cruising: Pace,
}
  claim @cruising >= @quickest
  // It's late only if it's going as fast as it may.
  claim @departs + @course.mileage.seconds(@cruising) <= @due or @cruising == @quickest
  // It would be late if it went any slower.
  claim @cruising == slowest_pace or @departs + @course.mileage.seconds(@cruising + 1) > @due

// When it has sailed the last of its stretches.
pub spec fn Voyage.end(self) -> Int {
  @departs + @course.stretches.sum(stretch => stretch.seconds(@cruising))
}

pub spec fn Voyage.lateness(self) -> Int { max(0, @end() - @due) }

// It sails no faster than it has to, so a late start or a new zone is made up in open water.
pub fn Voyage.new(
  course: Frozen<Course>,
  departs: Time,
  due: Time,
  quickest: Pace = fastest_pace,
) -> Voyage {
  cruising = max(course.mileage.pace_for(due - departs), quickest)
  Voyage { course, departs, due, quickest, cruising }
}

pub fn Voyage.arrives(self) -> Time {
  claim result == @end()

  @departs + @course.mileage.seconds(@cruising)
}

// A ship is `done` seconds into a stretch that takes `seconds`.
pub data Progress { index: Size, done: Time, seconds: Time } where done <= seconds and seconds >= 1

pub fn Voyage.progress(self, now: Time) -> Progress {
  claim result.index < @course.stretches.size

  // It has sailed each earlier stretch in the time that its pace there takes, and no less.
  claim if max(now, @departs) < @end() {
    result.done < result.seconds
      and result.seconds == @course.stretches[result.index].seconds(@cruising)
      and max(now - @departs, 0)
        == @course.stretches[..result.index].sum(stretch => stretch.seconds(@cruising))
          + result.done
  }

  claim if now >= @end() {
    result.index == @course.stretches.size - 1 and result.done == result.seconds
  }

  var left: Time = max(now - @departs, 0)
  for index, stretch in @course.stretches {
    seconds = stretch.seconds(@cruising)
    if left < seconds { return Progress { index, done: left, seconds } }
    left -= seconds
  }

  Progress { index: @course.stretches.size - 1, done: 1, seconds: 1 }
}

// Where a ship is, to the mile, and how fast it plans to be going there.
pub data Fix { at: Point, pace: Pace }

pub fn Voyage.fix(self, now: Time) -> Fix {
  // It's on the stretch that it has got to, at the pace that it really takes over that.
  spec reached = @course.stretches[@progress(now).index]
  claim result.at.is_between(reached.from, reached.to) and result.pace >= reached.limit.pace
  claim result.pace * reached.miles == reached.seconds(@cruising)

  claim if now >= @end() {
    result.at == @course.stretches[@course.stretches.size - 1].to
  }

  progress = @progress(now)
  stretch = @course.stretches[progress.index]
  at = Point {
    x: part_way(stretch.from.x, stretch.to.x, progress),
    y: part_way(stretch.from.y, stretch.to.y, progress),
  }

  Fix { at, pace: stretch.pace(@cruising) }
}

fn part_way(from: Miles, to: Miles, progress: Progress) -> Int {
  claim min(from, to) <= result <= max(from, to)
  claim if progress.done == progress.seconds { result == to }

  from + (to - from) * progress.done / progress.seconds
}

// It starts now from where the earlier voyage has got to, and makes for the same points.
pub spec fn Voyage.continues(self, before: Voyage, now: Time) -> Bool {
  ahead = before.course.stretches[before.progress(now).index..]
  @departs == max(now, before.departs)
    and @course.stretches[0].from == before.fix(now).at
    and @course.stretches.size == ahead.size
    and every i, stretch in ahead { @course.stretches[i].to == stretch.to }
}

// The ship keeps its heading when the chart changes, but plans its speeds again from where it is.
pub fn Voyage.resurveyed(self, chart: Chart, now: Time, due: Time) -> Voyage {
  claim result.course.heeds(chart) and result.due == due and result.quickest == fastest_pace
  claim result.continues(self, now)

  ahead = @course.stretches[@progress(now).index..].map(stretch => stretch.to)
  course = Course.survey([@fix(now).at] + ahead, chart)
  Voyage(Frozen.of(course), max(now, @departs), due)
}

// At no moment, now or later, does the voyage go faster than the limit of the water that it's in.
pub spec fn Voyage.never_speeds(self, chart: Chart) -> Bool {
  every time: Time {
    @fix(time).pace * chart.limit_at(@fix(time).at).knots >= 3600
  }
}

pub proof fn heeding_is_enough(voyage: Voyage, chart: Chart) {
  require voyage.course.heeds(chart)
  claim voyage.never_speeds(chart)
}
