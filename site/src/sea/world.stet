// The whole ocean, and all that moves on it. There's nothing here about drawing or the page.
import shading { vec2 }
import ../rules/chart { Chart }
import ../rules/clock { Time, hour }
import ../rules/fortnight { Fortnight, until_changeover }
import ../rules/shipping { Needs, Shipping }
import ../rules/timetable { Weeks }
import ../rules/zones { Period }
import ./calendar { hours_in, opening, years_at }
import ./geography
import ./lines { Line }
import ./marks { Marks, Stroke, lane_reach }
import ./navigator { Navigator }
import ./risk { Risk }
import ./traffic { Traffic }
import ./watchers { Watchers, Zone }
import ./whales { Whale, herds, swim }

// Things that steer or turn go wrong if they're moved by much more than this at once.
const longest_step = hour
const watchers_start = 72 * hour

// `unguarded` is the same services on a blank chart, with their usual ships. It's never seen, and
// is only for comparison.
pub type World {
  soundings: List<F32>,
  navigator: Navigator,
  pub readonly marks: Marks = Marks(),
  pub readonly shipping: Shipping,
  pub readonly unguarded: Shipping,
  pub readonly risk: Risk = Risk(),
  pub readonly traffic: Traffic,
  pub readonly whales: List<Whale>,
  pub readonly watchers: Watchers,
}

// The world as the page opens. The watchers start a little before that, so that their first zone is
// in place and the second is on its way.
pub fn World.new() -> World {
  var world = World.blank(now: opening - watchers_start)
  world.apply(first_lane())
  world.set_watchers(true)
  world.advance(watchers_start)
  world
}

// A world that has had no zones, no lanes and no watchers on duty.
pub fn World.blank(now: Time = opening) -> World {
  soundings = geography.soundings()
  var navigator = Navigator(soundings), shipping = Shipping(Chart.blank())
  for i, passages in navigator.propose(shipping.chart) {
    shipping.add_service(passages, Line.all[i].usual_weeks, Line.all[i].first_hour * hour)
  }

  var world = World {
    soundings,
    navigator,
    shipping,
    unguarded: shipping,
    traffic: Traffic(),
    whales: herds(),
    watchers: Watchers(false),
  }

  world.advance(now)
  world
}

// The watchers have drawn one lane already, as an example.
fn first_lane() -> Stroke {
  var stroke = Stroke(:lane, vec2(2000, 1050), lane_reach)
  for at in [vec2(2330, 1100), vec2(2640, 1290)] { stroke.extend(at) }
  stroke
}

pub fn World.set_marks(edit self, take marks: Marks) {
  @marks = marks
  @publish_chart()
}

// A change that the person has made, with what's needed to take it back. `erased` has the watchers'
// zones that went with it.
pub type Change = to_marks(before: Marks, erased: List<Zone>) | to_ships(line: Line, before: Weeks?)

// Returns none if the stroke changed nothing.
pub fn World.apply(edit self, stroke: Stroke) -> ignorable Change? {
  (marks, zones) = (copy @marks, copy @watchers.zones)
  @marks.apply(stroke)
  if stroke.pen is :eraser and stroke.period is :all_year { @watchers.erase(stroke) }
  @publish_chart()

  erased = zones.filter(zone => not @watchers.zones.has(zone))
  if marks == @marks and erased.is_empty() { return none }
  Change.to_marks(marks, erased)
}

// Returns none if there was nothing to clear.
pub fn World.clear(edit self, period: Period) -> ignorable Change? {
  marks = copy @marks
  @marks.clear(period)
  @publish_chart()
  if marks == @marks { none } else { Change.to_marks(marks, []) }
}

// `ships` is none for "Auto". Returns none if that's what was chosen already.
pub fn World.choose_ships(edit self, line: Line, ships: Weeks?) -> ignorable Change? {
  before = @shipping.sizes[Int(line)].chosen
  if ships == before { return none }
  @shipping.choose_ships(Int(line), ships, @navigator.propose(@shipping.chart)[Int(line)])
  @traffic.follow(@shipping, 0)
  Change.to_ships(line, before)
}

// Changes have to be taken back in order, from the latest.
pub fn World.take_back(edit self, change: Change) {
  match change {
    :to_marks(before, erased) => {
      for zone in erased { @watchers.restore(zone, @shipping.now) }
      @set_marks(before)
    }
    :to_ships(line, before) => @choose_ships(line, before)
  }
}

pub fn World.set_watchers(edit self, is_on_duty: Bool) {
  @watchers.set_on_duty(is_on_duty)
  @publish_chart()
}

// What the services would need in a fortnight, with none of the watchers' zones.
pub fn World.needs_in(self, fortnight: Fortnight) -> Needs {
  chart = @marks.to_chart(fortnight)
  var navigator = copy @navigator
  @shipping.needs_on(chart, navigator.propose(chart))
}

fn World.chart_at(self, time: Time) -> Chart {
  var chart = @marks.to_chart(Fortnight.at(time))
  @watchers.mark(edit chart)
  chart
}

// Every service and every ship plans again at once, and is seen to, even if the clock is paused.
fn World.publish_chart(edit self) {
  chart = @chart_at(@shipping.now)
  if chart == @shipping.chart { return }
  @shipping.rechart(chart, @navigator.propose(chart))
  @traffic.follow(@shipping, 0)
}

pub fn World.advance(edit self, seconds: Size) {
  for done in 0..seconds by longest_step { @step(min(seconds - done, longest_step)) }
}

// A step stops at a changeover, so that the new zones come in at that very second. It goes straight
// through one that changes no limit, since even a shorter step would move the whales differently.
fn World.step(edit self, seconds: Size) {
  left = until_changeover(@shipping.now)
  if left < seconds and @chart_at(@shipping.now + left) != @shipping.chart {
    @move_on(left)
    @move_on(seconds - left)
  } else {
    @move_on(seconds)
  }
}

fn World.move_on(edit self, seconds: Size) {
  ends_fortnight = seconds >= until_changeover(@shipping.now)
  @shipping.advance(seconds)
  @unguarded.advance(seconds)
  hours = hours_in(seconds)
  @traffic.follow(@shipping, hours)
  swim(edit @whales, @soundings, years_at(@shipping.now), hours)
  @risk.record(@shipping, @unguarded, @whales, seconds)

  zones = copy @watchers.zones
  @watchers.step(@whales, @risk.stains, @shipping.now, hours)
  if ends_fortnight or @watchers.zones != zones { @publish_chart() }
}
