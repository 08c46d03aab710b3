import shading { vec2 }
import ./geography { cell_at }

fn stroke(pen: Pen, from: Vec2, to: Vec2) -> Stroke {
  var stroke = Stroke(pen, from, 100)
  stroke.extend(to)
  stroke
}

fn limits_at(marks: Marks, places: [Vec2]) -> List<Limit> {
  places.map(at => marks.to_chart().limits[cell_at(at)])
}

test "a quick stroke paints all the way along, over what was there" {
  var marks = Marks()
  marks.apply(stroke(:zone(:slow), vec2(500, 1000), vec2(1500, 1000)))
  marks.apply(stroke(:zone(:gentle), vec2(1000, 500), vec2(1000, 1500)))
  marks.apply(stroke(:eraser, vec2(1500, 1000), vec2(1500, 1000)))
  places = [vec2(750, 1060), vec2(750, 1140), vec2(1000, 1000), vec2(1250, 1000), vec2(1500, 1000)]
  expect limits_at(marks, places) == [:slow, :open, :gentle, :slow, :open]
}

test "a stroke off the edge of the chart paints only what's on it" {
  var marks = Marks()
  marks.apply(stroke(:zone(:slow), vec2(-900, -900), vec2(9000, -400)))
  expect marks == Marks()
}

test "a lane marks the cells along it, and goes when any of it is erased" {
  var marks = Marks()
  marks.apply(stroke(:lane, vec2(500, 1000), vec2(1500, 1000)))
  is_lane = marks.to_chart().is_lane
  expect is_lane[cell_at(vec2(1000, 1030))] and not is_lane[cell_at(vec2(1000, 1090))]

  marks.apply(stroke(:eraser, vec2(600, 1000), vec2(600, 1000)))
  expect marks == Marks()
}

test "a tap makes no lane" {
  var marks = Marks()
  marks.apply(stroke(:lane, vec2(500, 1000), vec2(500, 1000)))
  expect marks.lanes.is_empty()
}

test "a lane that's beyond the edge of the chart goes when it's erased, and not before" {
  var marks = Marks()
  marks.apply(stroke(:lane, vec2(-300, 500), vec2(-300, 1500)))
  marks.apply(stroke(:eraser, vec2(60, 1000), vec2(60, 1000)))
  expect marks.lanes.size == 1
  marks.apply(stroke(:eraser, vec2(-300, 1000), vec2(-300, 1000)))
  expect marks.lanes.is_empty()
}

type Coordinate = Int where -1000 <= it <= 4500
type Offset = Int where -400 <= it <= 400

test "anywhere in the window, the eraser takes a lane just when it's over the lane's middle line" (
  x: Coordinate,
  y: Coordinate,
  across: Offset,
  down: Offset,
) {
  (start, touch) = (vec2(F32(x), F32(y)), vec2(F32(x + across), F32(y + down)))
  var marks = Marks()
  marks.apply(stroke(:lane, start, start + vec2(200, 0)))
  marks.apply(stroke(:eraser, touch, touch))

  // The eraser reaches 100 miles, and a lane's places are up to 30 miles apart.
  miles = vec2(F32(across - across.clamp(0, 200)), F32(down)).length()
  if miles < 98 { expect marks.lanes.is_empty() }
  if miles > 101 { expect marks.lanes.size == 1 }
}
