// A course is a ship's way through the water, in short stretches that each have one speed limit.
import ./chart { Chart, Limit, Miles, Pace, Point, fastest_pace, slowest_pace }
import ./clock { hour }

pub data Stretch { from: Point, to: Point, miles: Miles, limit: Limit, is_lane: Bool }

// A ship that's cruising at some pace slows down wherever the limit asks for it.
pub fn Stretch.pace(self, cruising: Pace) -> Pace { max(cruising, @limit.pace) }

pub fn Stretch.seconds(self, cruising: Pace) -> Int { @miles * @pace(cruising) }

// It's counted as no shorter than it is, and no water that it crosses has a stricter limit.
pub spec fn Stretch.heeds(self, chart: Chart) -> Bool {
  (across, down) = (@to.x - @from.x, @to.y - @from.y)
  @miles * @miles >= across * across + down * down and every point: Point {
    if point.is_between(@from, @to) { @limit.knots <= chart.limit_at(point).knots }
  }
}

// Nor is it counted as any worse than it is: it's less than a mile too long, and it's slowed only
// by a zone that's there. It's in a lane just when both of its ends are.
pub spec fn Stretch.is_true_to(self, chart: Chart) -> Bool {
  (across, down) = (@to.x - @from.x, @to.y - @from.y)
  (@miles == 0 or (@miles - 1) * (@miles - 1) < across * across + down * down)
    and (@limit == :open or chart.has_between(@from, @to, @limit))
    and @is_lane == (chart.is_lane[@from.cell()] and chart.is_lane[@to.cell()])
}

fn Stretch.survey(from: Point, to: Point, chart: Chart) -> Stretch {
  claim result.is_true_to(chart)
  claim result.heeds(chart) and result.from == from and result.to == to

  Stretch {
    from,
    to,
    miles: from.miles_to(to),
    limit: chart.limit_between(from, to),
    is_lane: chart.is_lane[from.cell()] and chart.is_lane[to.cell()],
  }
}

// The miles under each limit. Planning tries many speeds, and this saves going over each stretch.
pub data Mileage { open: Miles = 0, gentle: Miles = 0, slow: Miles = 0 }

pub fn Mileage.total(self) -> Int { @open + @gentle + @slow }

pub fn Mileage.seconds(self, cruising: Pace) -> Int {
  @open * cruising
    + @gentle * max(cruising, Limit.gentle.pace)
    + @slow * max(cruising, Limit.slow.pace)
}

fn Mileage.add(edit self, stretch: Stretch) {
  claim every pace: Pace {
    @seconds(pace) == (old self).seconds(pace) + stretch.seconds(pace)
  }

  match stretch.limit {
    :open => @open += stretch.miles
    :gentle => @gentle += stretch.miles
    :slow => @slow += stretch.miles
  }
}

// The slowest cruising pace that arrives within the time, or flat out if none does.
pub fn Mileage.pace_for(self, seconds: Int) -> Pace {
  claim if @seconds(fastest_pace) <= seconds {
    @seconds(result) <= seconds
  } else {
    result == fastest_pace
  }

  claim result == slowest_pace or @seconds(result + 1) > seconds

  var fast_enough: Pace = fastest_pace, too_slow = slowest_pace + 1
  while fast_enough + 1 < too_slow {
    middle = (fast_enough + too_slow) / 2
    if @seconds(middle) <= seconds { fast_enough = middle } else { too_slow = middle }
  }

  fast_enough
}

// The fuel for a mile goes up with the square of the speed, so that for an hour goes up with its
// cube. It's 60 kg a mile at 10 knots, and 240 kg at 20. A pace is `hour / pace` knots.
spec fn burn(miles: Int, pace: Pace) -> Int { 60 * miles * hour * hour / (10 * 10 * pace * pace) }

fn kilograms(miles: Miles, pace: Pace) -> Int {
  claim result == burn(miles, pace)

  miles * 7_776_000 / (pace * pace)
}

// Each mile burns fuel for the speed that it's really sailed at.
pub spec fn Mileage.burn(self, cruising: Pace) -> Int {
  burn(@open, cruising)
    + burn(@gentle, max(cruising, Limit.gentle.pace))
    + burn(@slow, max(cruising, Limit.slow.pace))
}

pub fn Mileage.fuel_kilograms(self, cruising: Pace) -> Int {
  claim result == @burn(cruising)

  // No mile is free, and none burns more than it would flat out.
  claim 38 * @total() <= result <= 290 * @total()

  kilograms(@open, cruising)
    + kilograms(@gentle, max(cruising, Limit.gentle.pace))
    + kilograms(@slow, max(cruising, Limit.slow.pace))
}

// Hurrying never saves fuel, so no route can be made to look cheap by being short of time.
pub proof fn slower_never_burns_more(mileage: Mileage, faster: Pace, slower: Pace) {
  require faster <= slower
  claim mileage.fuel_kilograms(slower) <= mileage.fuel_kilograms(faster)

  burn_falls(mileage.open, faster, slower)
  burn_falls(mileage.gentle, max(faster, Limit.gentle.pace), max(slower, Limit.gentle.pace))
  burn_falls(mileage.slow, max(faster, Limit.slow.pace), max(slower, Limit.slow.pace))
}

proof fn burn_falls(miles: Miles, faster: Pace, slower: Pace) {
  require faster <= slower
  claim burn(miles, slower) <= burn(miles, faster)
}

pub type Course {
  pub readonly stretches: List<Stretch>,
  pub readonly mileage: Mileage,
  pub readonly lane_miles: Int,
}
  claim @stretches.size >= 1
  // The mileage gives the same time as sailing each stretch does.
  claim every pace: Pace {
    @mileage.seconds(pace) == @stretches.sum(stretch => stretch.seconds(pace))
  }
  // Each mile is counted once under its own limit, and once more if it's in a lane.
  claim @mileage.open == miles_under(:open, @stretches)
  claim @mileage.gentle == miles_under(:gentle, @stretches)
  claim @mileage.slow == miles_under(:slow, @stretches)
  claim @lane_miles == @stretches.sum(stretch => if stretch.is_lane { stretch.miles } else { 0 })

pub spec fn miles_under(limit: Limit, stretches: [Stretch]) -> Int {
  stretches.sum(stretch => if stretch.limit == limit { stretch.miles } else { 0 })
}

pub spec fn Course.heeds(self, chart: Chart) -> Bool {
  every stretch in @stretches { stretch.heeds(chart) }
}

// It goes through just these points, and has what the chart says of the water between them.
pub spec fn Course.measures(self, points: [Point], chart: Chart) -> Bool {
  @heeds(chart) and @stretches.size == points.size - 1 and every i, stretch in @stretches {
    stretch.from == points[i] and stretch.to == points[i + 1] and stretch.is_true_to(chart)
  }
}

// Measures a line of points against the chart.
pub fn Course.survey(points: [Point], chart: Chart) -> Course {
  require points.size >= 2
  claim result.measures(points, chart)

  var stretches = List<Stretch>(), mileage = Mileage {}, lane_miles = 0
  for i in 1..points.size {
    stretch = Stretch.survey(points[i - 1], points[i], chart)
    mileage.add(stretch)
    if stretch.is_lane { lane_miles += stretch.miles }
    stretches.push(stretch)
  }

  Course { stretches, mileage, lane_miles }
}

// The fewest whole hours in which it can be sailed, going flat out wherever that's allowed.
pub fn Course.least_hours(self) -> Int { @mileage.seconds(fastest_pace).ceil_div(hour) }

pub fn Course.points(self) -> List<Point> {
  [@stretches[0].from] + @stretches.map(stretch => stretch.to)
}
