const whole = Lens.fitting(vec2(896, 640))

test "zooming keeps the place under the pointer where it is" {
  pointer = vec2(600, 200)
  close = whole.moved(pointer, pointer, 2)
  expect close.scale == 2
    and (close.place_under(pointer) - whole.place_under(pointer)).length() < 0.01
  expect close.pixel_of(close.place_under(pointer)) == pointer
}

test "the chart can't be dragged away, or zoomed past its limits" {
  expect whole.moved(vec2(0, 0), vec2(500, 500), 0) == whole
  closest = whole.moved(vec2(0, 0), vec2(9999, 0), 1000)
  expect closest.can_zoom_out() and not closest.can_zoom_in()
  expect closest.place_under(vec2(0, 0)).x.abs() < 0.01
}
