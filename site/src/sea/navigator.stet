// Proposes tracks for each leg. It only suggests them. The rules measure each one, and decide which
// to take. There are six ways, of which a leg always has the first:
//
// - A direct track takes no notice of zones or lanes.
// - A lane track follows the lanes, whatever the zones.
// - A detour goes round the zones.
// - A bent lane follows the lanes, but leaves them to go round the zones.
// - A wide detour and a wide lane are the detour and the bent lane that the leg would have if every
//   zone were of 10 knots. With them, a milder zone never costs more ships than a stricter one.
import shading { Vec2, smoothstep }
import ../rules/chart { Cell, Chart, Limit, Point, cell_count, columns, rows }
import ../rules/course { Course }
import ../rules/passage { Passage, Track }
import ../rules/timetable { Way }
import ./curves { resampled, smoothed, starboard }
import ./geography { cell_at, offshore, place_of, point_at }
import ./lines { Line }
import ./pathfinding { cheapest_path }

const stretch_miles = 26

// Ships keep this many miles to starboard, so that those going out pass those coming back.
const separation = 11

// Two tracks that merely cross the same lane can differ by a few of their points in it. Four more
// is about 100 miles, which is nearly the lane's width.
const least_points_gained = 4

// Roughly what a mile is worth, next to one in open water.
const lane_toll = 0.7

table zone_toll(limit: Limit) -> F32 {
  :open   => 1
  :gentle => 1.2
  :slow   => 1.7
}

// One leg of a line, from berth to berth, with its two paths that don't depend on the zones.
// `lane_path` is the best by the lanes, which is much like the direct one if none is near.
data Crossing {
  line: Line,
  load: Size,
  from: Vec2,
  to: Vec2,
  direct_path: List<Point>,
  lane_path: List<Point>,
}

// Searching is slow, so the crossings keep their paths. `is_lane` has the lanes that those are for.
pub type Navigator { coast_tolls: List<F32>, crossings: List<Crossing>, is_lane: List<Bool> }

pub fn Navigator.new(soundings: [F32]) -> Navigator {
  coast_tolls =
    soundings.map(miles => 1 + smoothstep(95, 40, miles) * 1.5 + smoothstep(45, 10, miles) * 40)
  crossings = Line.all.flat_map(line => List.filled_by(line.calls().size, leg => {
    call = line.calls()[leg]
    (from, to) = (call.port.berth, line.destination(leg).berth)
    path = find(from, to, coast_tolls, 1)
    Crossing { line, load: call.load, from, to, direct_path: path, lane_path: path }
  }))

  Navigator { coast_tolls, crossings, is_lane: Chart.blank().is_lane }
}

// The passages of each line. They depend only on the chart, and not on what was asked for before.
pub fn Navigator.propose(edit self, chart: Chart) -> List<List<Passage>> {
  if chart.is_lane != @is_lane { @find_lane_paths(chart) }
  var tracks = @crossings.map(crossing => @direct_and_lane(crossing, chart))

  if chart.limits.any(limit => limit != :open) {
    tolls = @tolls_on(chart)
    for i, crossing in @crossings {
      add_if_new(edit tracks[i], @detour(crossing, tolls, :detour))
      add_if_new(edit tracks[i], @bent_lane(crossing, tolls, :bent_lane))
    }
  }

  if chart.limits.has(:gentle) {
    tolls = @tolls_on(at_ten_knots(chart))
    for i, crossing in @crossings {
      wide = [@detour(crossing, tolls, :wide_detour), @bent_lane(crossing, tolls, :wide_lane)]
      add_if_quickest(edit tracks[i], wide.filter_map(track => track), chart)
    }
  }

  var passages = Line.all.map(_ => List<Passage>())
  for i, found in take tracks {
    (line, load) = (@crossings[i].line, @crossings[i].load)
    passages[Int(line)].push(Passage { tracks: found, load, stay: line.stay })
  }

  passages
}

fn Navigator.find_lane_paths(edit self, chart: Chart) {
  @is_lane = chart.is_lane
  if not chart.is_lane.has(true) {
    for edit crossing in @crossings { crossing.lane_path = crossing.direct_path }
    return
  }

  tolls = with_lanes(@coast_tolls, chart)
  for edit crossing in @crossings {
    crossing.lane_path = find(crossing.from, crossing.to, tolls, lane_toll)
  }
}

fn Navigator.direct_and_lane(self, crossing: Crossing, chart: Chart) -> List<Track> {
  var tracks: List<Track> = [Track { way: :direct, points: crossing.direct_path }]
  if @follows_lanes(crossing.lane_path, crossing, chart) {
    tracks.push(Track { way: :lane, points: crossing.lane_path })
  }

  tracks
}

// A detour is worth comparing only if it meets less slow water than the direct track does.
fn Navigator.detour(self, crossing: Crossing, tolls: Tolls, way: Way) -> Track? {
  direct_slowness = slowness(crossing.direct_path, tolls.chart)
  if direct_slowness == 0 { return none }
  points = find(crossing.from, crossing.to, tolls.for_detours, 1)
  is_clearer = slowness(points, tolls.chart) < direct_slowness
  if is_clearer and @is_afloat(points) { Track { way, points } } else { none }
}

// The best path by the lanes has no need to bend unless it comes near a zone.
fn Navigator.bent_lane(self, crossing: Crossing, tolls: Tolls, way: Way) -> Track? {
  if not tolls.chart.is_lane.has(true) { return none }
  if crossing.lane_path.all(point => zone_toll_near(tolls.chart, point.cell()) == 1) { return none }
  points = find(crossing.from, crossing.to, tolls.for_bent_lanes, lane_toll)
  if @follows_lanes(points, crossing, tolls.chart) { Track { way, points } } else { none }
}

fn add_if_new(edit tracks: List<Track>, take found: Track?) {
  track = found else return
  if tracks.all(other => other.points != track.points) { tracks.push(track) }
}

// Only a leg's quickest track decides how many ships are needed, and each one that's added
// multiplies the routes. So this adds one at most, and only if it beats all that the leg has.
fn add_if_quickest(edit tracks: List<Track>, found: [Track], chart: Chart) {
  quickest = found.min_by(track => hours_on(track, chart)) else return
  hours = hours_on(quickest, chart)
  if tracks.all(track => hours < hours_on(track, chart)) { tracks.push(quickest) }
}

fn hours_on(track: Track, chart: Chart) -> Int { Course.survey(track.points, chart).least_hours() }

// A path that merely crosses a lane isn't following it, and none can follow one ashore.
fn Navigator.follows_lanes(self, path: [Point], crossing: Crossing, chart: Chart) -> Bool {
  gained = in_lanes(path, chart) - in_lanes(crossing.direct_path, chart)
  gained >= least_points_gained and @is_afloat(path)
}

// The tolls only discourage the coast, and a path can be squeezed onto it by a zone or a lane. The
// margin covers the water between the places that are looked at.
fn Navigator.is_afloat(self, path: [Point]) -> Bool {
  resampled(path.map(place_of), 4).all(at => @coast_tolls[cell_at(at)] == 1 or offshore(at) > 4)
}

fn slowness(points: [Point], chart: Chart) -> Int {
  points.sum(point => chart.limit_at(point).pace - Limit.open.pace)
}

fn in_lanes(points: [Point], chart: Chart) -> Int {
  points.count(point => chart.is_lane[point.cell()])
}

fn find(from: Vec2, to: Vec2, tolls: [F32], least_toll: F32) -> List<Point> {
  path = smoothed(resampled(cheapest_path(from, to, tolls, least_toll), stretch_miles), 8)
  List.filled_by(path.size, i => {
    from_port = F32(min(i, path.size - 1 - i))
    point_at(path[i] + starboard(path, i) * (separation * smoothstep(0, 5, from_port)))
  })
}

// A chart, and what a mile in each of its cells is worth to the two searches that go round zones.
data Tolls { chart: Chart, for_detours: List<F32>, for_bent_lanes: List<F32> }

fn Navigator.tolls_on(self, chart: Chart) -> Tolls {
  for_detours = List.filled_by(cell_count, cell => @coast_tolls[cell] * zone_toll_near(chart, cell))
  Tolls { chart, for_detours, for_bent_lanes: with_lanes(for_detours, chart) }
}

fn with_lanes(tolls: [F32], chart: Chart) -> List<F32> {
  List.filled_by(cell_count, cell => tolls[cell] * lane_toll_at(chart, cell))
}

fn at_ten_knots(chart: Chart) -> Chart {
  Chart { ..chart, limits: chart.limits.map(limit => if limit == :open { limit } else { :slow }) }
}

// A track is rounded off after it's found, so it has to keep a cell clear of a zone to stay out.
fn zone_toll_near(chart: Chart, cell: Cell) -> F32 {
  var toll: F32 = 1
  for near in block_around(cell) { toll = max(toll, zone_toll(chart.limits[near])) }
  toll
}

// A track also has to keep to the middle of a lane to stay in.
fn lane_toll_at(chart: Chart, cell: Cell) -> F32 {
  if not chart.is_lane[cell] { return 1 }
  share = F32(block_around(cell).count(near => chart.is_lane[near])) / 9
  1 - (1 - lane_toll) * share * share
}

// The cell and the eight around it. At an edge of the chart, some are there twice.
fn block_around(cell: Cell) -> [Cell; 9] {
  var block: [Cell; 9] = [cell; 9]
  for i in 0..9 {
    column = (cell % columns + i % 3 - 1).clamp(0, columns - 1)
    row = (cell / columns + i / 3 - 1).clamp(0, rows - 1)
    block[i] = row * columns + column
  }

  block
}
