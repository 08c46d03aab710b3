import random
import shading { vec2 }
import ../helpers/samples { waste_of }
import ../helpers/strokes { straight }
import ../rules/passage { routes }
import ../rules/plan { Plan }
import ../rules/timetable { Way }
import ./curves { distance_to_segment }
import ./geography { middle_of, offshore, soundings }
import ./lines { Port }
import ./marks { Marks, Stroke, cells_along }

fn eastbound_on_aurora(chart: Chart) -> List<Track> {
  Navigator(soundings()).propose(chart)[Int(Line.aurora)][0].tracks
}

fn disc(center: Vec2, radius: F32) -> Chart {
  var chart = Chart.blank()
  for cell in 0..cell_count {
    if (middle_of(cell) - center).length() < radius { chart.limits[cell] = :slow }
  }

  chart
}

test "every town is ashore, and every berth is afloat" {
  expect Port.all.filter(port => not (-40 < offshore(port.town) < 0)) == []
  expect Port.all.filter(port => offshore(port.berth) < 25) == []
}

test "an empty chart has only the direct track" {
  expect eastbound_on_aurora(Chart.blank()).map(track => track.way) == [Way.direct]
}

test "a zone across the direct track brings a detour that's clear of it" {
  chart = disc(vec2(1300, 600), 150)
  tracks = eastbound_on_aurora(chart)
  expect tracks.map(track => track.way) == [Way.direct, Way.detour]
  expect slowness(tracks[0].points, chart) > 0 and slowness(tracks[1].points, chart) == 0
}

test "a lane near the direct track brings one that follows it" {
  var chart = Chart.blank()
  for cell in 0..cell_count {
    chart.is_lane[cell] = distance_to_segment(middle_of(cell), vec2(900, 780), vec2(2000, 780)) < 56
  }

  tracks = eastbound_on_aurora(chart)
  expect tracks.map(track => track.way) == [Way.direct, Way.lane]
  expect in_lanes(tracks[1].points, chart) * stretch_miles > 1000
}

test "every track goes from berth to berth, and keeps off the land" {
  (x, y) = (each(500, 1200, 1900, 2600), each(700, 1400, 2000))
  var chart = disc(vec2(F32(x), F32(y)), 330)
  for cell in 0..cell_count {
    chart.is_lane[cell] = (middle_of(cell).y - F32(y) + 400).abs() < 56
  }

  for i, passages in Navigator(soundings()).propose(chart) {
    line = Line.all[i]
    for leg, passage in passages {
      for track in passage.tracks {
        expect track.points.first() == point_at(line.calls()[leg].port.berth)
        expect track.points.last() == point_at(line.destination(leg).berth)
        expect track.points.filter(point => offshore(place_of(point)) <= 0) == []
      }
    }
  }
}

// The places on any proposed track that are on land, looking every two miles or so.
fn aground(edit navigator: Navigator, strokes: [Stroke]) -> List<Vec2> {
  var marks = Marks()
  for made in strokes { marks.apply(made) }
  tracks = navigator.propose(marks.to_chart(:spring_3_4))
    .flat_map(line => line.flat_map(leg => leg.tracks))
  tracks
    .filter(track => track.way != :direct)
    .flat_map(track => resampled(track.points.map(place_of), 2))
    .filter(at => offshore(at) <= 0)
}

test "a lane over an island, with a zone beside it, doesn't lead Clipper ashore" {
  zone = straight(:zone(:slow), vec2(2410, 2198), vec2(3024, 881), radius: 119)
  lane = straight(:lane, vec2(2673, 755), vec2(2780, 1190), radius: 119)
  var navigator = Navigator(soundings())
  expect aground(edit navigator, [zone, lane]) == []
}

fn near(at: Vec2, reach: Int, edit dice: random.Rng) -> Vec2 {
  at + vec2(F32(dice.below(2 * reach) - reach), F32(dice.below(2 * reach) - reach))
}

// The smaller reach keeps to the narrows east of that island, and the larger goes anywhere.
test "no lane and zone can squeeze any part of a track onto the land" {
  set_time_limit(4m)
  reach = each(50, 2500)
  var navigator = Navigator(soundings()), dice = random.new(1)
  for _ in 0..30 {
    ends = [vec2(2410, 2198), vec2(3024, 881), vec2(2673, 755), vec2(2780, 1190)].map(
      at => near(at, reach, edit dice)
    )
    zone = straight(:zone(:slow), ends[0], ends[1], radius: 119)
    lane = straight(:lane, ends[2], ends[3], radius: 119)
    expect aground(edit navigator, [zone, lane]) == []
  }
}

// Broad strokes of each limit, over a sea that's all of one limit.
fn scribbled(seed: u32) -> Chart {
  var dice = random.new(seed), chart = Chart.blank()
  chart.limits.fill(Limit.all[dice.below(3)])
  for _ in 0..=dice.below(6) {
    (from, to) = (middle_of(dice.below(cell_count)), middle_of(dice.below(cell_count)))
    limit = Limit.all[dice.below(3)]
    for cell in cells_along(from, to, F32(40 + dice.below(700))) { chart.limits[cell] = limit }
  }

  chart
}

test "on any line and any chart, the best division of the hours saves less than 1% of the fuel" (
  seed: u32,
) {
  chart = scribbled(seed)
  for i, passages in Navigator(soundings()).propose(chart) {
    plan = Plan.choose(routes(passages, chart), Line.all[i].usual_weeks)
    expect waste_of(plan.timetable) < 100
    chosen = Plan.choose(plan.routes, Line.all[i].usual_weeks + 1 + seed % 3)
    expect waste_of(chosen.timetable) < 100
  }
}
