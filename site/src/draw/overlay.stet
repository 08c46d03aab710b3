// What's shaded on the chart cell by cell. The cells are first blurred onto a small texture, so
// that a zone's edge can be drawn as a smooth line.
import gpu
import graphics as g
import shading {
  Quad, Rgb, Rgba, Vec2, abs, direction, floor, fract, rgba, saturate, sin, smoothstep, srgb,
  transparent,
}
import ../rules/chart { Limit, cell_count, cell_miles, columns, rows }
import ../sea/marks { Stroke }
import ./lens { Lens, chart_size }

pub const slow_green = srgb(0x3fe8d2)
pub const gentle_green = srgb(0xc4ee84)
const bruise = srgb(0x8c1f86)
const wound = srgb(0xff4fae)
const chalk = srgb(0xffffff)

const texels_per_cell = 4
const texture_width = columns * texels_per_cell
const texture_height = rows * texels_per_cell

// A stain this deep is about two thirds as bright as one can be.
const deep_stain: F32 = 420

// A cell's color, for either of the blurred textures. Red is a zone of 10 knots, green is one of
// 14, blue is the risk, and alpha is the stroke that's being made.
fn color_of(limit: Limit, risk: F32 = 0, is_drafted: Bool = false) -> u32 {
  rgba(level(limit == :slow), level(limit == :gentle), risk, level(is_drafted)).to_bytes()
}

// What a blurred texture has at a place. `slow`, `gentle` and `draft` are the miles to the edges of
// the 10 knot zones, the 14 knot zones and the stroke.
data Reading { slow: F32, gentle: F32, draft: F32, risk: F32 }

fn Reading.at(blurred: g.Texture, at: Vec2) -> Reading {
  texel = blurred.sample(at / chart_size)
  Reading { slow: edge(texel.r), gentle: edge(texel.g), draft: edge(texel.a), risk: texel.b }
}

// Each frame moves toward the new picture, so that zones swell and shrink.
pub fn blur_in_force(
  edit frame: g.Frame,
  limits: [Limit],
  stains: [F32],
  stroke: Stroke?,
  seconds: F32,
) -> g.Texture {
  cells = gpu.Buffer.of(List.filled_by(cell_count, cell => {
    is_drafted = stroke is some(made) and made.pen is not :lane and made.is_covered[cell]
    risk = stains[cell] / (stains[cell] + deep_stain / 2)
    color_of(limits[cell], risk: risk, is_drafted: is_drafted)
  }))

  frame.render_to_persistent_texture(0, texture_width, texture_height, (edit pass, before) => {
    pass.fill_with_alpha(:replace, pixel => {
      pixel.sample(before, pixel.uv).mix(spline(cells, pixel.uv), saturate(seconds * 11))
    })
  })
}

// A fortnight's zones come and go at once, as it's chosen in the calendar.
pub fn blur_planned(edit frame: g.Frame, limits: [Limit]) -> g.Texture {
  cells = gpu.Buffer.of(limits.map(limit => color_of(limit)))
  frame.render_to_texture(texture_width, texture_height, transparent, (edit pass) => {
    pass.fill_with_alpha(:replace, pixel => spline(cells, pixel.uv))
  })
}

fn level(is_set: Bool) -> F32 {
  if is_set { 1 } else { 0 }
}

// A cubic B-spline through the sixteen nearest cells.
fn spline(cells: gpu.Buffer<u32>, uv: Vec2) -> Rgba {
  at = uv * chart_size / F32(cell_miles) - 0.5
  var sum = transparent
  for down in -1..=2 {
    for across in -1..=2 {
      (x, y) = (floor(at.x) + F32(across), floor(at.y) + F32(down))
      cell = y.to_int_clamped(0, rows - 1) * columns + x.to_int_clamped(0, columns - 1)
      sum += Rgba.from_bytes(cells.items()[cell]) * (weight(at.x - x) * weight(at.y - y))
    }
  }

  sum
}

fn weight(offset: F32) -> F32 {
  (max(2 - abs(offset), 0).powi(3) - 4 * max(1 - abs(offset), 0).powi(3)) / 6
}

// Shades the water at one place.
pub fn tint(water: Rgb, blurred: g.Texture, at: Vec2, lens: Lens) -> Rgb {
  Reading { slow, gentle, draft, risk } = Reading.at(blurred, at)
  hatching = hatching_at(at, lens)
  zoned = water
    .mix(gentle_green, zone(gentle, hatching * 0.4, lens))
    .mix(slow_green, zone(slow, hatching, lens))
  stained(zoned, risk, at, lens).mix(chalk, zone(draft, 0, lens) + lens.cover(draft) * 0.04)
}

pub fn hatching_at(at: Vec2, lens: Lens) -> F32 {
  stripe = abs(fract((at.x + at.y) / lens.scale / 11) - 0.5) * 11
  smoothstep(1.2, 0.2, stripe)
}

// Risk is a wash of purple under a screen of dots, which swell where it's greater.
fn stained(water: Rgb, risk: F32, at: Vec2, lens: Lens) -> Rgb {
  screen = (at / lens.scale / 5.5).rotate(direction(0.785))
  from_dot = (screen.map(fract) - 0.5).length() * 5.5
  dot = smoothstep(0.6, -0.6, from_dot - risk * 2.3) * smoothstep(0.06, 0.3, risk)
  water.mix(bruise, risk * risk * 0.75).mix(wound, dot * (0.2 + risk * 0.5))
}

// Roughly the miles to the edge of a blurred shape, which are negative inside it.
fn edge(amount: F32) -> F32 { (0.5 - amount) * F32(cell_miles) * 1.4 }

fn zone(distance: F32, hatching: F32, lens: Lens) -> F32 {
  outline = lens.cover(abs(distance) - min(lens.scale * 0.6, 5))
  outline * 0.6
    + lens.cover(distance) * (0.03 + hatching * 0.085 + saturate(1 + distance / 22) * 0.05)
}

// A zone that isn't in force has a broken edge, and no wash or hatching. It's strewn with crosses
// for 10 knots, or dashes for 14, which can be seen over the zones that are in force.
pub fn planned_ink(blurred: g.Texture, at: Vec2, lens: Lens) -> Rgba {
  reading = Reading.at(blurred, at)
  pixel = at / lens.scale
  from_mark = ((pixel / 12).map(fract) - 0.5).abs() * 12
  dash = smoothstep(0.5, -0.5, max(from_mark.x - 2.5, from_mark.y - 0.6))
  upright = smoothstep(0.5, -0.5, max(from_mark.y - 2.5, from_mark.x - 0.6))

  // A checkerboard breaks the edge. It's turned, so that it doesn't line up with the cells.
  checks = pixel.rotate(direction(0.4)) * 0.55
  unbroken = smoothstep(-0.1, 0.1, sin(checks.x) * sin(checks.y))
  slow = planned_zone(reading.slow, max(dash, upright), unbroken, lens)
  gentle = planned_zone(reading.gentle, dash, unbroken, lens)
  (if slow > gentle { slow_green } else { gentle_green }).with_alpha(max(slow, gentle))
}

fn planned_zone(distance: F32, mark: F32, unbroken: F32, lens: Lens) -> F32 {
  outline = lens.cover(abs(distance) - min(lens.scale, 9))
  max(outline * unbroken * 0.9, lens.cover(distance) * mark * 0.55)
}

pub data Brush { at: Vec2, radius: F32 }

// A ring shows how much the next touch would paint.
pub fn draw_brush(edit pass: g.RenderPass, brush: Brush, lens: Lens) {
  pass.draw_quads(
    gpu.Buffer.of([brush]),
    :alpha,
    ring => Quad.square(ring.at, ring.radius * 1.1),
    (pixel, ring) => {
      distance = abs((pixel.position_2d() - ring.at).length() - ring.radius)
      chalk.with_alpha(lens.cover(distance - lens.scale * 0.5) * 0.45)
    },
  )
}
