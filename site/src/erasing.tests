// What the eraser leaves behind has to be seen in the picture, however little it is.
import random
import shading { Vec2, direction, vec2 }
import test_tabs { css }
import ./app
import ./draw/lens { Lens }
import ./helpers/watching { Watch, canvas }
import ./rules/chart { Limit, cell_count }
import ./rules/zones { Period }
import ./sea/geography { middle_of, offshore }
import ./ui/hand { Tool }

with test_tabs

const planned = Period.during(:spring_5_6)

// Clicks with the brush, and then with the eraser a little way off.
fn leave_a_scrap(edit watch: Watch, limit: Limit, at: Vec2, offset: Vec2) {
  watch.draw(if limit == :slow { Tool.slow } else { Tool.gentle }, at, at)
  watch.draw(:eraser, at + offset, at + offset)
}

fn zoned_places(watch: Watch, period: Period) -> List<(Vec2, Limit)> {
  List
    .filled_by(cell_count, cell => (middle_of(cell), watch.twin.marks.zones.limit(period, cell)))
    .filter(((_, limit)) => limit != :open)
}

// Sea-green for 10 knots, and lime for 14.
fn is_ink(watch: Watch, pixel: Vec2, limit: Limit) -> Bool {
  color = watch.tab.color_at(canvas, F64(pixel.x), F64(pixel.y))
  color.g > 150
    and if limit == :slow {
      color.r + 70 < color.b <= color.g
    } else {
      color.b + 15 < color.r < color.g
    }
}

// Reading the picture is slow, so these are just the pixels on four lines through a cell.
fn pixels_across(place: Vec2, lens: Lens) -> List<Vec2> {
  reach = (16 / lens.scale).to_int_clamped(5, 99) + 2
  [vec2(1, 1), vec2(1, -1), vec2(1, 0), vec2(0, 1)].flat_map(way => {
    List.filled_by(reach * 2 + 1, i => lens.pixel_of(place) + way * F32(i - reach))
  })
}

fn ink_at(watch: Watch, lens: Lens, place: Vec2, limit: Limit) -> Int {
  pixels_across(place, lens).count(pixel => is_ink(watch, pixel, limit))
}

// Presses Zoom in, and drags the place as near to the middle as it will go.
fn zoom_in_on(watch: Watch, place: Vec2, edit lens: Lens) {
  middle = lens.size / 2
  watch.tab.click("Zoom in")
  lens = lens.moved(middle, middle, 2)
  half_way = ((middle - lens.pixel_of(place)) / 2).map(part => part.round())
  (from, to) = (middle - half_way, middle + half_way)
  watch.tab.click("Look")
  watch.tab.point_at(canvas, F64(from.x), F64(from.y))
  watch.tab.pointer_down()
  watch.tab.point_at(canvas, F64(to.x), F64(to.y))
  watch.tab.pointer_up()
  lens = lens.moved(from, to, 1)
}

test "one cell of zone is plain at every zoom, at either limit, in force or planned" {
  set_time_limit(8m)
  var watch = Watch.paused(has_gpu: true)
  for period in [Period.all_year, planned] {
    y: F32 = if period == planned { 796 } else { 700 }
    watch.set_period(period)
    leave_a_scrap(edit watch, :slow, vec2(1700, y), vec2(7, 0))
    leave_a_scrap(edit watch, :gentle, vec2(1796, y), vec2(7, 0))
  }

  scraps = zoned_places(watch, :all_year) + zoned_places(watch, planned)
  expect scraps.size == 4 and scraps[0] == (vec2(1616, 624), :slow)
  var lens = watch.lens()
  loop {
    watch.run(1)
    for (place, limit) in scraps { expect ink_at(watch, lens, place, limit) >= 8 }
    if not lens.can_zoom_in() { break }
    zoom_in_on(watch, scraps[0].0, edit lens)
  }
}

test "one click of Erase on that cell leaves bare water, and Aurora goes direct" {
  set_time_limit(8m)
  var watch = Watch.paused(has_gpu: true)
  scrap = vec2(1616, 624)
  watch.tab.click("Aurora")
  leave_a_scrap(edit watch, :slow, vec2(1700, 700), vec2(7, 0))
  watch.run(3)
  expect watch.tab.texts(css(".open .tag")) == ["detour"]
  expect ink_at(watch, watch.lens(), scrap, :slow) >= 8

  watch.draw(:eraser, scrap, scrap)
  watch.run(3)
  expect ink_at(watch, watch.lens(), scrap, :slow) == 0
  expect watch.tab.texts(css(".routes .taken")) is ["direct, direct", _, "$613k"]
}

// An eighth or more of the cell that has this middle is water.
fn has_water(middle: Vec2) -> Bool {
  List
      .filled_by(16, i => middle - 12 + vec2(F32(i % 4), F32(i / 4)) * 8)
      .count(at => offshore(at) > 0)
    >= 2
}

// The clicks are spread over sea, shore and land, and leave specks, chains and thin crescents.
test "every cell that's left over water has its zone's color on it or hard by it" {
  set_time_limit(8m)
  var watch = Watch.paused(has_gpu: true), dice = random.new(1)
  for i in 0..40 {
    watch.set_period(if i % 2 == 0 { Period.all_year } else { planned })
    at = vec2(F32(200 + i % 10 * 340 + dice.below(60)), F32(420 + i / 10 * 560 + dice.below(200)))
    offset = direction(F32(dice.below(628)) / 100) * F32(4 + dice.below(36))
    leave_a_scrap(edit watch, if dice.below(2) == 0 { :slow } else { :gentle }, at, offset)
  }

  watch.tab.click("Look")
  watch.run(1)
  lens = watch.lens()
  left = (zoned_places(watch, :all_year) + zoned_places(watch, planned)).filter(
    ((at, _)) => has_water(at)
  )
  expect left.size > 100 and left.count(((at, _)) => offshore(at) < 0) >= 3
  for (at, limit) in left {
    expect pixels_across(at, lens).any(pixel => is_ink(watch, pixel, limit))
  }
}
