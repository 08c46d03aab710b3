// Proposes tracks for each leg: straight there, around the slow zones, and along the lanes. It only
// suggests them. The rules measure each one, and decide which to take.
import shading { Vec2, smoothstep }
import ../rules/chart { Cell, Chart, Limit, Point, cell_count, columns, fastest_pace, rows }
import ../rules/course { Course, hour }
import ../rules/passage { Passage, Track }
import ../rules/timetable { Way }
import ./curves { resampled, smoothed, starboard }
import ./geography { cell_at, offshore, place_of, point_at }
import ./lines { Line }
import ./pathfinding { cheapest_path }

const stretch_miles = 26

// Ships keep this many miles to starboard, so that those going out pass those coming back.
const separation = 11

// Roughly what a mile is worth, next to one in open water.
const lane_toll = 0.7

table zone_toll(limit: Limit) -> F32 {
  :open   => 1
  :gentle => 1.2
  :slow   => 1.7
}

// The direct tracks never change, so they're found once, for each leg of each line.
pub type Navigator { coast_tolls: List<F32>, direct: List<List<Track>> }

pub fn Navigator.new(soundings: [F32]) -> Navigator {
  coast_tolls =
    soundings.map(miles => 1 + smoothstep(95, 40, miles) * 1.5 + smoothstep(45, 10, miles) * 40)
  direct = Line.all.map(line => List.filled_by(line.calls().size, leg => {
    (from, to) = (line.calls()[leg].port.berth, line.destination(leg).berth)
    Track { way: :direct, points: find(from, to, coast_tolls, 1) }
  }))

  Navigator { coast_tolls, direct }
}

// A chart, and what a mile in each of its cells is worth on a detour and by the lanes.
data Tolls { chart: Chart, round_zones: List<F32>, by_lanes: List<F32> }

// Returns none if the chart has no zones.
fn Navigator.tolls_on(self, chart: Chart) -> Tolls? {
  if chart.limits.all(limit => limit == :open) { return none }
  round_zones = List.filled_by(cell_count, cell => @coast_tolls[cell] * zone_toll_near(chart, cell))
  Tolls { chart, round_zones, by_lanes: with_lanes(round_zones, chart) }
}

fn with_lanes(tolls: [F32], chart: Chart) -> List<F32> {
  List.filled_by(cell_count, cell => tolls[cell] * lane_toll_at(chart, cell))
}

// The passages of each line. Each has the tracks that it would have with no zones, and none is
// slower than it would be if every zone were of 10 knots.
pub fn Navigator.propose(self, chart: Chart) -> List<List<Passage>> {
  lane_tolls = with_lanes(@coast_tolls, chart)
  tolls = @tolls_on(chart)
  strict_tolls = if chart.limits.has(:gentle) { @tolls_on(at_ten_knots(chart)) } else { none }
  Line.all.map(line => List.filled_by(line.calls().size, leg => {
    direct = @direct[Int(line)][leg]
    var tracks: List<Track> = [direct]
    if @by_lane(direct, :lane, chart, lane_tolls) is some(track) { tracks.push(track) }
    for track in @for_zones(direct, tolls) {
      if tracks.all(other => other.points != track.points) { tracks.push(track) }
    }

    strict = @for_zones(direct, strict_tolls)
    if wide_if_quicker(strict, tracks, chart) is some(track) { tracks.push(track) }
    Passage { tracks, load: line.calls()[leg].load, stay: line.stay }
  }))
}

// The tracks that go round the zones, with and without the lanes.
fn Navigator.for_zones(self, direct: Track, tolls: Tolls?) -> List<Track> {
  Tolls { chart, round_zones, by_lanes } = tolls else return []
  [@detour(direct, chart, round_zones), @by_lane(direct, :bent_lane, chart, by_lanes)].filter_map(
    track => track
  )
}

fn at_ten_knots(chart: Chart) -> Chart {
  Chart { ..chart, limits: chart.limits.map(limit => if limit == :open { limit } else { :slow }) }
}

// Only a leg's quickest track decides how many ships are needed, and each one that's added
// multiplies the routes. So of those for 10 knot zones, this keeps one at most.
fn wide_if_quicker(strict: [Track], usual: [Track], chart: Chart) -> Track? {
  quickest = try strict.min_by(track => least_hours(track, chart))
  hours = least_hours(quickest, chart)
  if usual.any(track => least_hours(track, chart) <= hours) { return none }
  Track { ..quickest, way: if quickest.way.is_lane { :wide_lane } else { :wide_detour } }
}

fn least_hours(track: Track, chart: Chart) -> Int {
  Course.survey(track.points, chart).mileage.seconds(fastest_pace).ceil_div(hour)
}

// The tolls only discourage the coast, and a track can be squeezed onto it by a zone or a lane. The
// margin covers the water between the places that are looked at.
fn Navigator.is_afloat(self, points: [Point]) -> Bool {
  resampled(points.map(place_of), 4).all(at => @coast_tolls[cell_at(at)] == 1 or offshore(at) > 4)
}

// A detour is worth comparing only if it meets less slow water than the direct track does.
fn Navigator.detour(self, direct: Track, chart: Chart, tolls: [F32]) -> Track? {
  if slowness(direct.points, chart) == 0 { return none }
  points = find_another(direct, tolls, 1)
  if slowness(points, chart) >= slowness(direct.points, chart) { return none }
  if @is_afloat(points) { Track { way: :detour, points } } else { none }
}

// A track that merely crosses a lane isn't following it.
fn Navigator.by_lane(self, direct: Track, way: Way, chart: Chart, tolls: [F32]) -> Track? {
  if not chart.is_lane.has(true) { return none }
  points = find_another(direct, tolls, lane_toll)
  if in_lanes(points, chart) <= in_lanes(direct.points, chart) + 3 { return none }
  if @is_afloat(points) { Track { way, points } } else { none }
}

fn slowness(points: [Point], chart: Chart) -> Int {
  points.sum(point => chart.limit_at(point).pace - Limit.open.pace)
}

fn in_lanes(points: [Point], chart: Chart) -> Int {
  points.count(point => chart.is_lane[point.cell()])
}

fn find_another(track: Track, tolls: [F32], least_toll: F32) -> List<Point> {
  (from, to) = (track.points[0], track.points[track.points.size - 1])
  find(place_of(from), place_of(to), tolls, least_toll)
}

fn find(from: Vec2, to: Vec2, tolls: [F32], least_toll: F32) -> List<Point> {
  path = smoothed(resampled(cheapest_path(from, to, tolls, least_toll), stretch_miles), 8)
  List.filled_by(path.size, i => {
    from_port = F32(min(i, path.size - 1 - i))
    point_at(path[i] + starboard(path, i) * (separation * smoothstep(0, 5, from_port)))
  })
}

// A track is rounded off after it's found, so it has to keep a cell clear of a zone to stay out.
fn zone_toll_near(chart: Chart, cell: Cell) -> F32 {
  var toll: F32 = 1
  for near in block_around(cell) { toll = max(toll, zone_toll(chart.limits[near])) }
  toll
}

// In the same way, it has to keep to the middle of a lane to stay in.
fn lane_toll_at(chart: Chart, cell: Cell) -> F32 {
  if not chart.is_lane[cell] { return 1 }
  share = F32(block_around(cell).count(near => chart.is_lane[near])) / 9
  1 - (1 - lane_toll) * share * share
}

// The cell and the eight around it. At an edge of the chart, some are there twice.
fn block_around(cell: Cell) -> [Cell; 9] {
  var block: [Cell; 9] = [cell; 9]
  for i in 0..9 {
    column = (cell % columns + i % 3 - 1).clamp(0, columns - 1)
    row = (cell / columns + i / 3 - 1).clamp(0, rows - 1)
    block[i] = row * columns + column
  }

  block
}
