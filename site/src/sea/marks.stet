// What the person has put on the chart: slow zones and lanes.
import shading { Vec2 }
import ../rules/chart { Cell, Chart, Limit, cell_count, cell_miles, columns }
import ../rules/fortnight { Fortnight }
import ../rules/zones { Period, Zones }
import ./curves { distance_to_segment, length_of, resampled, smoothed }
import ./geography { middle_of, point_at }

pub const lane_reach: F32 = 56
const shortest_lane = 150

pub type Pen = zone(Limit) | lane | eraser

// One drag of the pointer. `period` is the calendar's when it began, and `is_covered` has an entry
// for each cell.
pub type Stroke {
  pub readonly pen: Pen,
  pub readonly period: Period,
  pub readonly places: List<Vec2>,
  pub readonly is_covered: List<Bool>,
  radius: F32,
}

pub fn Stroke.new(pen: Pen, at: Vec2, radius: F32, period: Period = :all_year) -> Stroke {
  is_covered = List.filled(cell_count, false)
  var stroke = Stroke { pen, period, places: [at], is_covered, radius }
  stroke.extend(at)
  stroke
}

pub fn Stroke.extend(edit self, to: Vec2) {
  for cell in cells_along(@places[@places.size - 1], to, @radius) { @is_covered[cell] = true }
  @places.push(to)
}

// This doesn't go by the cells, since a stroke can go beyond the chart.
fn Stroke.covers(self, at: Vec2) -> Bool {
  for i in 1..@places.size {
    if distance_to_segment(at, @places[i - 1], @places[i]) <= @radius { return true }
  }

  false
}

// The lane that a stroke would make, with the wobbles of the hand taken out.
pub fn Stroke.as_lane(self) -> List<Vec2> { smoothed(resampled(@places, 30), 10) }

// The cells whose middles are within `radius` of a straight line.
pub fn cells_along(from: Vec2, to: Vec2, radius: F32) -> List<Cell> {
  (first, last) = (point_at(from.min(to) - radius), point_at(from.max(to) + radius))
  var cells = List<Cell>()
  for row in first.y / cell_miles..=last.y / cell_miles {
    for column in first.x / cell_miles..=last.x / cell_miles {
      cell = row * columns + column
      if distance_to_segment(middle_of(cell), from, to) <= radius { cells.push(cell) }
    }
  }

  cells
}

pub type Marks { pub readonly zones: Zones, pub readonly lanes: List<List<Vec2>> }

pub fn Marks.new() -> Marks { Marks { zones: Zones(), lanes: [] } }

// A zone is painted over whatever its period had there. Lanes are for all year, and the all-year
// eraser takes all of any that it touches.
pub fn Marks.apply(edit self, stroke: Stroke) {
  match stroke.pen {
    :zone(limit) => @zones.paint(stroke.period, stroke.is_covered, limit)
    :lane => if length_of(stroke.places) >= shortest_lane { @lanes.push(stroke.as_lane()) }
    :eraser => {
      @zones.paint(stroke.period, stroke.is_covered, :open)
      if stroke.period is :all_year { @lanes.retain(lane => not lane.any(at => stroke.covers(at))) }
    }
  }
}

// Clearing all year takes everything, in every fortnight too.
pub fn Marks.clear(edit self, period: Period) {
  match period {
    :all_year => self = Marks()
    :during(_) => @zones.paint(period, List.filled(cell_count, true), :open)
  }
}

pub fn Marks.to_chart(self, fortnight: Fortnight) -> Chart {
  var is_lane = List.filled(cell_count, false)
  for lane in @lanes {
    for i in 1..lane.size {
      for cell in cells_along(lane[i - 1], lane[i], lane_reach) { is_lane[cell] = true }
    }
  }

  Chart { limits: @zones.in_force(fortnight), is_lane }
}
