// Proposes tracks for each leg: straight there, around the slow zones, and along the lanes. It only
// suggests them. The rules measure each one, and decide which to take.
import shading { Vec2, smoothstep }
import ../rules/chart { Cell, Chart, Limit, Point, cell_count, columns, fastest_pace, rows }
import ../rules/clock { hour }
import ../rules/course { Course }
import ../rules/passage { Passage, Track }
import ../rules/timetable { Way }
import ./curves { resampled, smoothed, starboard }
import ./geography { cell_at, offshore, place_of, point_at }
import ./lines { Line }
import ./pathfinding { cheapest_path }

const stretch_miles = 26

// Ships keep this many miles to starboard, so that those going out pass those coming back.
const separation = 11

// Roughly what a mile is worth, next to one in open water.
const lane_toll = 0.7

table zone_toll(limit: Limit) -> F32 {
  :open   => 1
  :gentle => 1.2
  :slow   => 1.7
}

// The direct tracks never change, so they're found once, for each leg of each line. `by_lanes` has
// the best ways by the lanes in `is_lane` when there are no zones, and is kept until those change.
pub type Navigator {
  coast_tolls: List<F32>,
  direct: List<List<Track>>,
  is_lane: List<Bool>,
  by_lanes: List<List<Track>>,
}

pub fn Navigator.new(soundings: [F32]) -> Navigator {
  coast_tolls =
    soundings.map(miles => 1 + smoothstep(95, 40, miles) * 1.5 + smoothstep(45, 10, miles) * 40)
  direct = Line.all.map(line => List.filled_by(line.calls().size, leg => {
    (from, to) = (line.calls()[leg].port.berth, line.destination(leg).berth)
    Track { way: :direct, points: find(from, to, coast_tolls, 1) }
  }))

  Navigator { coast_tolls, direct, is_lane: Chart.blank().is_lane, by_lanes: direct }
}

// This only saves time, and makes no difference to what's proposed.
pub fn Navigator.remember_lanes(edit self, chart: Chart) {
  (@is_lane, @by_lanes) = (chart.is_lane, @ways_by_lanes(chart))
}

// For a leg that no lane is near, the best way is much like the direct one.
fn Navigator.ways_by_lanes(self, chart: Chart) -> List<List<Track>> {
  if chart.is_lane == @is_lane { return @by_lanes }
  if not chart.is_lane.has(true) { return @direct }
  tolls = with_lanes(@coast_tolls, chart)
  @direct.map(legs => legs.map(direct => find_another(direct, :lane, tolls)))
}

// A chart, and what a mile in each of its cells is worth on a detour and by the lanes.
data Tolls { chart: Chart, round_zones: List<F32>, by_lanes: List<F32> }

// Returns none if the chart has no zones.
fn Navigator.tolls_on(self, chart: Chart) -> Tolls? {
  if chart.limits.all(limit => limit == :open) { return none }
  round_zones = List.filled_by(cell_count, cell => @coast_tolls[cell] * zone_toll_near(chart, cell))
  Tolls { chart, round_zones, by_lanes: with_lanes(round_zones, chart) }
}

fn with_lanes(tolls: [F32], chart: Chart) -> List<F32> {
  List.filled_by(cell_count, cell => tolls[cell] * lane_toll_at(chart, cell))
}

// The passages of each line. Each has the tracks that it would have with no zones, and none is
// slower than it would be if every zone were of 10 knots.
pub fn Navigator.propose(self, chart: Chart) -> List<List<Passage>> {
  (by_lanes, tolls) = (@ways_by_lanes(chart), @tolls_on(chart))
  strict_tolls = if chart.limits.has(:gentle) { @tolls_on(at_ten_knots(chart)) } else { none }
  Line.all.map(line => List.filled_by(line.calls().size, leg => {
    (direct, by_lane) = (@direct[Int(line)][leg], by_lanes[Int(line)][leg])
    var tracks: List<Track> = [direct]
    if @follows_lanes(by_lane, direct, chart) { tracks.push(by_lane) }
    for track in @for_zones(direct, by_lane, tolls) {
      if tracks.all(other => other.points != track.points) { tracks.push(track) }
    }

    strict = @for_zones(direct, by_lane, strict_tolls)
    if wide_if_quicker(strict, tracks, chart) is some(track) { tracks.push(track) }
    Passage { tracks, load: line.calls()[leg].load, stay: line.stay }
  }))
}

// The tracks that go round the zones, with and without the lanes.
fn Navigator.for_zones(self, direct: Track, by_lane: Track, tolls: Tolls?) -> List<Track> {
  known = tolls else return []
  [@detour(direct, known), @bent_lane(direct, by_lane, known)].filter_map(track => track)
}

fn at_ten_knots(chart: Chart) -> Chart {
  Chart { ..chart, limits: chart.limits.map(limit => if limit == :open { limit } else { :slow }) }
}

// Only a leg's quickest track decides how many ships are needed, and each one that's added
// multiplies the routes. So of those for 10 knot zones, this keeps one at most.
fn wide_if_quicker(strict: [Track], usual: [Track], chart: Chart) -> Track? {
  quickest = try strict.min_by(track => least_hours(track, chart))
  hours = least_hours(quickest, chart)
  if usual.any(track => least_hours(track, chart) <= hours) { return none }
  Track { ..quickest, way: if quickest.way.is_lane { :wide_lane } else { :wide_detour } }
}

fn least_hours(track: Track, chart: Chart) -> Int {
  Course.survey(track.points, chart).mileage.seconds(fastest_pace).ceil_div(hour)
}

// The tolls only discourage the coast, and a track can be squeezed onto it by a zone or a lane. The
// margin covers the water between the places that are looked at.
fn Navigator.is_afloat(self, track: Track) -> Bool {
  resampled(track.points.map(place_of), 4)
    .all(at => @coast_tolls[cell_at(at)] == 1 or offshore(at) > 4)
}

// A detour is worth comparing only if it meets less slow water than the direct track does.
fn Navigator.detour(self, direct: Track, tolls: Tolls) -> Track? {
  if slowness(direct.points, tolls.chart) == 0 { return none }
  track = find_another(direct, :detour, tolls.round_zones)
  is_clearer = slowness(track.points, tolls.chart) < slowness(direct.points, tolls.chart)
  if is_clearer and @is_afloat(track) { track } else { none }
}

// The best way by the lanes has no need to bend unless it comes near a zone.
fn Navigator.bent_lane(self, direct: Track, by_lane: Track, tolls: Tolls) -> Track? {
  if not tolls.chart.is_lane.has(true) { return none }
  if by_lane.points.all(point => zone_toll_near(tolls.chart, point.cell()) == 1) { return none }
  track = find_another(direct, :bent_lane, tolls.by_lanes)
  if @follows_lanes(track, direct, tolls.chart) { track } else { none }
}

// A track that merely crosses a lane isn't following it, and none can follow one ashore.
fn Navigator.follows_lanes(self, track: Track, direct: Track, chart: Chart) -> Bool {
  in_lanes(track.points, chart) > in_lanes(direct.points, chart) + 3 and @is_afloat(track)
}

fn slowness(points: [Point], chart: Chart) -> Int {
  points.sum(point => chart.limit_at(point).pace - Limit.open.pace)
}

fn in_lanes(points: [Point], chart: Chart) -> Int {
  points.count(point => chart.is_lane[point.cell()])
}

fn find_another(track: Track, way: Way, tolls: [F32]) -> Track {
  (from, to) = (track.points[0], track.points[track.points.size - 1])
  least_toll: F32 = if way.is_lane { lane_toll } else { 1 }
  Track { way, points: find(place_of(from), place_of(to), tolls, least_toll) }
}

fn find(from: Vec2, to: Vec2, tolls: [F32], least_toll: F32) -> List<Point> {
  path = smoothed(resampled(cheapest_path(from, to, tolls, least_toll), stretch_miles), 8)
  List.filled_by(path.size, i => {
    from_port = F32(min(i, path.size - 1 - i))
    point_at(path[i] + starboard(path, i) * (separation * smoothstep(0, 5, from_port)))
  })
}

// A track is rounded off after it's found, so it has to keep a cell clear of a zone to stay out.
fn zone_toll_near(chart: Chart, cell: Cell) -> F32 {
  var toll: F32 = 1
  for near in block_around(cell) { toll = max(toll, zone_toll(chart.limits[near])) }
  toll
}

// In the same way, it has to keep to the middle of a lane to stay in.
fn lane_toll_at(chart: Chart, cell: Cell) -> F32 {
  if not chart.is_lane[cell] { return 1 }
  share = F32(block_around(cell).count(near => chart.is_lane[near])) / 9
  1 - (1 - lane_toll) * share * share
}

// The cell and the eight around it. At an edge of the chart, some are there twice.
fn block_around(cell: Cell) -> [Cell; 9] {
  var block: [Cell; 9] = [cell; 9]
  for i in 0..9 {
    column = (cell % columns + i % 3 - 1).clamp(0, columns - 1)
    row = (cell / columns + i / 3 - 1).clamp(0, rows - 1)
    block[i] = row * columns + column
  }

  block
}
