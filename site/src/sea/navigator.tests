import shading { vec2 }
import ../rules/timetable { Way }
import ./curves { distance_to_segment }
import ./geography { middle_of, offshore, soundings }
import ./lines { Port }

fn eastbound_on_aurora(chart: Chart) -> List<Track> {
  Navigator(soundings()).propose(chart)[Int(Line.aurora)][0].tracks
}

fn disc(center: Vec2, radius: F32) -> Chart {
  var chart = Chart.blank()
  for cell in 0..cell_count {
    if (middle_of(cell) - center).length() < radius { chart.limits[cell] = :slow }
  }

  chart
}

test "every town is ashore, and every berth is afloat" {
  expect Port.all.filter(port => not (-40 < offshore(port.town) < 0)) == []
  expect Port.all.filter(port => offshore(port.berth) < 25) == []
}

test "an empty chart has only the direct track" {
  expect eastbound_on_aurora(Chart.blank()).map(track => track.way) == [Way.direct]
}

test "a zone across the direct track brings a detour that's clear of it" {
  chart = disc(vec2(1300, 600), 150)
  tracks = eastbound_on_aurora(chart)
  expect tracks.map(track => track.way) == [Way.direct, Way.detour]
  expect slowness(tracks[0].points, chart) > 0 and slowness(tracks[1].points, chart) == 0
}

test "a lane near the direct track brings one that follows it" {
  var chart = Chart.blank()
  for cell in 0..cell_count {
    chart.is_lane[cell] = distance_to_segment(middle_of(cell), vec2(900, 780), vec2(2000, 780)) < 56
  }

  tracks = eastbound_on_aurora(chart)
  expect tracks.map(track => track.way) == [Way.direct, Way.lane]
  expect in_lanes(tracks[1].points, chart) * stretch_miles > 1000
}

test "every track goes from berth to berth, and keeps off the land" {
  (x, y) = (each(500, 1200, 1900, 2600), each(700, 1400, 2000))
  var chart = disc(vec2(F32(x), F32(y)), 330)
  for cell in 0..cell_count {
    chart.is_lane[cell] = (middle_of(cell).y - F32(y) + 400).abs() < 56
  }

  for i, passages in Navigator(soundings()).propose(chart) {
    line = Line.all[i]
    for leg, passage in passages {
      for track in passage.tracks {
        expect track.points.first() == point_at(line.calls()[leg].port.berth)
        expect track.points.last() == point_at(line.destination(leg).berth)
        expect track.points.filter(point => offshore(place_of(point)) <= 0) == []
      }
    }
  }
}
