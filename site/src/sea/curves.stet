// Lines through a list of places, such as a track or a lane.
import shading { Vec2, saturate }

pub fn length_of(line: [Vec2]) -> F32 {
  var miles: F32 = 0
  for i in 1..line.size { miles += (line[i] - line[i - 1]).length() }
  miles
}

// The same line with its places evenly spread, no more than `spacing` apart.
pub fn resampled(line: [Vec2], spacing: F32) -> List<Vec2> {
  count = (length_of(line) / spacing).ceil().to_int_clamped(1, 99_999)
  gap = length_of(line) / F32(count)
  var places: List<Vec2> = [line[0]], wanted = gap
  for i in 1..line.size {
    miles = (line[i] - line[i - 1]).length()
    while wanted < miles and places.size < count {
      places.push(line[i - 1].mix(line[i], wanted / miles))
      wanted += gap
    }

    wanted -= miles
  }

  places + [line[line.size - 1]]
}

// Rounds the corners, and leaves the two ends where they are.
pub fn smoothed(line: [Vec2], passes: Int) -> List<Vec2> {
  var places: List<Vec2> = line
  for _ in 0..passes {
    var before = places[0]
    for i in 1..places.size - 1 {
      rounded = (before + places[i] * 2 + places[i + 1]) / 4
      before = replace(edit places[i], rounded)
    }
  }

  places
}

// The direction to starboard at one of the line's places.
pub fn starboard(line: [Vec2], i: Int) -> Vec2 {
  (line[min(i + 1, line.size - 1)] - line[max(i - 1, 0)]).normalize_or_zero().perpendicular()
}

pub fn distance_to_segment(at: Vec2, from: Vec2, to: Vec2) -> F32 {
  along = saturate((at - from).dot(to - from) / max((to - from).length_squared(), 0.001))
  (at - from.mix(to, along)).length()
}
