import shading { vec2 }
import ../helpers/strokes { straight }
import ./geography { cell_at }

const radius: F32 = 100

fn limits_at(marks: Marks, places: [Vec2], fortnight: Fortnight = :spring_3_4) -> List<Limit> {
  places.map(at => marks.to_chart(fortnight).limits[cell_at(at)])
}

test "a quick stroke paints all the way along, over what was there" {
  var marks = Marks()
  marks.apply(straight(:zone(:slow), vec2(500, 1000), vec2(1500, 1000), radius: radius))
  marks.apply(straight(:zone(:gentle), vec2(1000, 500), vec2(1000, 1500), radius: radius))
  marks.apply(straight(:eraser, vec2(1500, 1000), vec2(1500, 1000), radius: radius))
  places = [vec2(750, 1060), vec2(750, 1140), vec2(1000, 1000), vec2(1250, 1000), vec2(1500, 1000)]
  expect limits_at(marks, places) == [:slow, :open, :gentle, :slow, :open]
}

test "a stroke off the edge of the chart paints only what's on it" {
  var marks = Marks()
  marks.apply(straight(:zone(:slow), vec2(-900, -900), vec2(9000, -400), radius: radius))
  expect marks == Marks()
}

test "a lane marks the cells along it, and goes when any of it is erased" {
  var marks = Marks()
  marks.apply(straight(:lane, vec2(500, 1000), vec2(1500, 1000), radius: radius))
  is_lane = marks.to_chart(:spring_3_4).is_lane
  expect is_lane[cell_at(vec2(1000, 1030))] and not is_lane[cell_at(vec2(1000, 1090))]

  marks.apply(straight(:eraser, vec2(600, 1000), vec2(600, 1000), radius: radius))
  expect marks == Marks()
}

test "a tap makes no lane" {
  var marks = Marks()
  marks.apply(straight(:lane, vec2(500, 1000), vec2(500, 1000), radius: radius))
  expect marks.lanes.is_empty()
}

test "a lane that's beyond the edge of the chart goes when it's erased, and not before" {
  var marks = Marks()
  marks.apply(straight(:lane, vec2(-300, 500), vec2(-300, 1500), radius: radius))
  marks.apply(straight(:eraser, vec2(60, 1000), vec2(60, 1000), radius: radius))
  expect marks.lanes.size == 1
  marks.apply(straight(:eraser, vec2(-300, 1000), vec2(-300, 1000), radius: radius))
  expect marks.lanes.is_empty()
}

test "a later stroke paints over one in its own period, and between periods the lower limit wins" {
  summer: Period = :during(:summer_1_2)
  places = [vec2(500, 1000), vec2(1000, 1000), vec2(1500, 1000), vec2(2000, 1000)]
  var marks = Marks()
  marks.apply(straight(:zone(:slow), places[0], places[0], radius: radius))
  marks.apply(straight(:zone(:slow), places[1], places[2], radius: radius, period: summer))
  marks.apply(straight(:zone(:gentle), places[0], places[1], radius: radius, period: summer))
  marks.apply(straight(:zone(:gentle), places[2], places[3], radius: radius))
  expect limits_at(marks, places, fortnight: :summer_1_2) == [:slow, :gentle, :slow, :gentle]
  expect limits_at(marks, places, fortnight: :summer_3_4) == [:slow, :open, :gentle, :gentle]
}

test "a lane that's drawn in a fortnight is for all year, and only the all-year eraser takes it" {
  summer: Period = :during(:summer_1_2)
  (from, to) = (vec2(500, 1000), vec2(1500, 1000))
  var marks = Marks()
  marks.apply(straight(:lane, from, to, radius: radius, period: summer))
  marks.apply(straight(:eraser, from, to, radius: radius, period: summer))
  expect Fortnight.all.all(fortnight => marks.to_chart(fortnight).is_lane[cell_at(to)])
  marks.apply(straight(:eraser, from, to, radius: radius))
  expect marks == Marks()
}

type Coordinate = Int where -1000 <= it <= 4500
type Offset = Int where -400 <= it <= 400

test "anywhere in the window, the eraser takes a lane just when it's over the lane's middle line" (
  x: Coordinate,
  y: Coordinate,
  across: Offset,
  down: Offset,
) {
  (start, touch) = (vec2(F32(x), F32(y)), vec2(F32(x + across), F32(y + down)))
  var marks = Marks()
  marks.apply(straight(:lane, start, start + vec2(200, 0), radius: radius))
  marks.apply(straight(:eraser, touch, touch, radius: radius))

  // The eraser reaches 100 miles, and a lane's places are up to 30 miles apart.
  miles = vec2(F32(across - across.clamp(0, 200)), F32(down)).length()
  if miles < 98 { expect marks.lanes.is_empty() }
  if miles > 101 { expect marks.lanes.size == 1 }
}
