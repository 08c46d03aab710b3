// What part of the ocean the window shows.
import shading { Camera2d, Vec2, smoothstep, vec2 }
import ../rules/chart

pub const chart_size = vec2(F32(chart.width), F32(chart.height))

// `size` is the canvas's, in CSS pixels, and `scale` is the miles that one of them covers.
pub data Lens { center: Vec2, scale: F32, size: Vec2 }

// The view is set a little to the south, so that the toolbar doesn't cover the ships there.
const southing: F32 = 150
const home = chart_size / 2 + vec2(0, southing)
const most_zoom = 6

// Shows as much as there is to see.
pub fn Lens.fitting(size: Vec2) -> Lens {
  Lens { center: home, scale: max(chart_size.x / size.x, chart_size.y / size.y), size }
}

pub fn Lens.can_zoom_in(self) -> Bool { @scale > Lens.fitting(@size).scale / most_zoom }
pub fn Lens.can_zoom_out(self) -> Bool { @scale < Lens.fitting(@size).scale }

// What was under the pixel `from` goes to `to`, and everything grows about it, as far as the view
// can go without leaving the chart.
pub fn Lens.moved(self, from: Vec2, to: Vec2, growth: F32) -> Lens {
  widest = Lens.fitting(@size).scale
  scale = (@scale / max(growth, 0.001)).clamp(widest / most_zoom, widest)
  center = @place_under(from) - (to - @size / 2) * scale
  leeway = chart_size / 2 * (1 - scale / widest)

  // A zoomed view can make up for being set to the south, since there can be zones in the north.
  northwest = home - leeway - vec2(0, min(leeway.y, southing))
  Lens { center: center.max(northwest).min(home + leeway), scale, size: @size }
}

// A view of the whole ocean stays whole, even if rounding has left it a hair short after zooming in
// and out. Any other keeps its scale and its middle, within the same limits as when it's moved.
pub fn Lens.resized(self, size: Vec2) -> Lens {
  is_whole = @scale > Lens.fitting(@size).scale * 0.999
  if is_whole { Lens.fitting(size) } else { Lens { ..self, size }.moved(size / 2, size / 2, 1) }
}

pub fn Lens.camera(self) -> Camera2d {
  Camera2d { top_left: @place_under(Vec2.zero()), size: @size * @scale }
}

pub fn Lens.place_under(self, pixel: Vec2) -> Vec2 { @center + (pixel - @size / 2) * @scale }

pub fn Lens.pixel_of(self, place: Vec2) -> Vec2 { (place - @center) / @scale + @size / 2 }

// How much of a pixel is covered by a shape whose edge is this many miles away. The distance is
// negative inside the shape.
pub fn Lens.cover(self, distance: F32) -> F32 { smoothstep(0.6, -0.6, distance / @scale) }

// Ships and whales are drawn far larger than life. They grow more slowly than the chart does as
// it's zoomed, so they're never too small to see or so large that they cover it.
pub fn Lens.enlargement(self) -> F32 {
  (@scale / 3.5).pow(if @scale > 3.5 { 0.5 } else { 0.28 })
}
