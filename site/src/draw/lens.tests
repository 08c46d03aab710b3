const whole = Lens.fitting(vec2(896, 640))

test "zooming keeps the place under the pointer where it is" {
  pointer = vec2(600, 200)
  close = whole.moved(pointer, pointer, 2)
  expect close.scale == 2
    and (close.place_under(pointer) - whole.place_under(pointer)).length() < 0.01
  expect close.pixel_of(close.place_under(pointer)) == pointer
}

test "the chart can't be dragged away, or zoomed past its limits" {
  expect whole.moved(vec2(0, 0), vec2(500, 500), 0) == whole
  closest = whole.moved(vec2(0, 0), vec2(9999, 0), 1000)
  expect closest.can_zoom_out() and not closest.can_zoom_in()
  expect closest.place_under(vec2(0, 0)).x.abs() < 0.01
}

type Pixels = Int where 200 <= it <= 3000
type Percent = Int where 101 <= it <= 700
data Pair { x: Pixels, y: Pixels }

fn Pair.vector(self) -> Vec2 { vec2(F32(@x), F32(@y)) }

test "in a new window, a zoomed view keeps its scale and its middle as far as it can" (
  before: Pair,
  after: Pair,
  pointer: Pair,
  zoom: Percent,
) {
  close = Lens.fitting(before.vector()).moved(pointer.vector(), pointer.vector(), F32(zoom) / 100)
  resized = close.resized(after.vector())
  expect resized.size == after.vector()
  if resized.scale < close.scale { expect not resized.can_zoom_out() }
  if resized.scale > close.scale { expect not resized.can_zoom_in() }

  // A view that's nearly whole can't be dragged onto all of the northernmost 150 miles.
  reach = resized.size * resized.scale / 2
  (first, last) = (close.center - reach, close.center + reach)
  shift = (resized.center - close.center).abs()
  if first.x >= 0 and last.x <= chart_size.x { expect shift.x < 0.01 }
  if first.y >= 150 and last.y <= chart_size.y { expect shift.y < 0.01 }

  // It's within the limits, so the next touch doesn't make it jump.
  touched = resized.moved(Vec2.zero(), Vec2.zero(), 1)
  expect touched.scale == resized.scale and (touched.center - resized.center).length() < 0.01
}

test "a view of the whole ocean stays whole in a new window, even after zooming in and out" (
  before: Pair,
  after: Pair,
  zoom: Percent,
) {
  (opening, middle) = (Lens.fitting(before.vector()), before.vector() / 2)
  back = opening.moved(middle, middle, F32(zoom) / 100).moved(middle, middle, 100 / F32(zoom))
  expect each(opening, back).resized(after.vector()) == Lens.fitting(after.vector())
}

// The brush reaches past the edge of the view, so a zone can be left anywhere.
test "in any window, a view at twice the size or closer can be dragged to each edge of the chart" (
  window: Pair,
  zoom: Percent,
) {
  (opening, growth) = (Lens.fitting(window.vector()), 1 + F32(zoom) / 100)
  northwest = opening.moved(Vec2.zero(), vec2(99_999, 99_999), growth).place_under(Vec2.zero())
  southeast = opening.moved(vec2(99_999, 99_999), Vec2.zero(), growth).place_under(opening.size)
  expect northwest.x < 0.01 and northwest.y < 0.01
  expect southeast.x > chart_size.x - 0.01 and southeast.y > chart_size.y - 0.01
}
