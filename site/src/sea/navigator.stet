// Proposes tracks for each leg: straight there, around the slow zones, and along the lanes. It only
// suggests them. The rules measure each one, and decide which to take.
import shading { Vec2, smoothstep }
import ../rules/chart { Cell, Chart, Limit, Point, cell_count, columns, rows }
import ../rules/passage { Passage, Track }
import ./curves { resampled, smoothed, starboard }
import ./geography { place_of, point_at }
import ./lines { Line, Port }
import ./pathfinding { cheapest_path }

const stretch_miles = 26

// Ships keep this many miles to starboard, so that those going out pass those coming back.
const separation = 11

// Roughly what a mile is worth, next to one in open water.
const lane_toll = 0.7

table zone_toll(limit: Limit) -> F32 {
  :open   => 1
  :gentle => 1.2
  :slow   => 1.7
}

// The direct tracks never change, so they're found once, for each leg of each line.
pub type Navigator { coast_tolls: List<F32>, direct: List<List<Track>> }

pub fn Navigator.new(soundings: [F32]) -> Navigator {
  coast_tolls =
    soundings.map(miles => 1 + smoothstep(95, 40, miles) * 1.5 + smoothstep(45, 10, miles) * 40)
  direct = Line.all.map(line => List.filled_by(line.calls().size, leg => {
    Track { way: :direct, points: find(line, leg, coast_tolls, 1) }
  }))

  Navigator { coast_tolls, direct }
}

// The passages of each line.
pub fn Navigator.propose(self, chart: Chart) -> List<List<Passage>> {
  zone_tolls = List.filled_by(cell_count, cell => @coast_tolls[cell] * zone_toll_near(chart, cell))
  lane_tolls = List.filled_by(cell_count, cell => zone_tolls[cell] * lane_toll_at(chart, cell))
  has_lanes = chart.is_lane.has(true)
  Line.all.map(line => List.filled_by(line.calls().size, leg => {
    var tracks: List<Track> = [@direct[Int(line)][leg]]
    if slowness(tracks[0].points, chart) > 0 {
      points = find(line, leg, zone_tolls, 1)
      is_clearer = slowness(points, chart) < slowness(tracks[0].points, chart)
      if is_clearer { tracks.push(Track { way: :detour, points }) }
    }

    if has_lanes {
      points = find(line, leg, lane_tolls, lane_toll)
      uses_more = in_lanes(points, chart) > in_lanes(tracks[0].points, chart) + 3
      if uses_more { tracks.push(Track { way: :lane, points }) }
    }

    Passage { tracks, load: line.calls()[leg].load, stay: line.stay }
  }))
}

fn slowness(points: [Point], chart: Chart) -> Int {
  points.sum(point => chart.limit_at(point).pace - Limit.open.pace)
}

fn in_lanes(points: [Point], chart: Chart) -> Int {
  points.count(point => chart.is_lane[point.cell()])
}

fn find(line: Line, leg: Size, tolls: [F32], least_toll: F32) -> List<Point> {
  (from, to) = (line.calls()[leg].port.berth, line.destination(leg).berth)
  path = smoothed(resampled(cheapest_path(from, to, tolls, least_toll), stretch_miles), 8)
  List.filled_by(path.size, i => {
    from_port = F32(min(i, path.size - 1 - i))
    point_at(path[i] + starboard(path, i) * (separation * smoothstep(0, 5, from_port)))
  })
}

// A track is rounded off after it's found, so it has to keep a cell clear of a zone to stay out.
fn zone_toll_near(chart: Chart, cell: Cell) -> F32 {
  var toll: F32 = 1
  for near in block_around(cell) { toll = max(toll, zone_toll(chart.limits[near])) }
  toll
}

// In the same way, it has to keep to the middle of a lane to stay in.
fn lane_toll_at(chart: Chart, cell: Cell) -> F32 {
  if not chart.is_lane[cell] { return 1 }
  share = F32(block_around(cell).count(near => chart.is_lane[near])) / 9
  1 - (1 - lane_toll) * share * share
}

// The cell and the eight around it. At an edge of the chart, some are there twice.
fn block_around(cell: Cell) -> [Cell; 9] {
  var block: [Cell; 9] = [cell; 9]
  for i in 0..9 {
    column = (cell % columns + i % 3 - 1).clamp(0, columns - 1)
    row = (cell / columns + i / 3 - 1).clamp(0, rows - 1)
    block[i] = row * columns + column
  }

  block
}
