// The watchers' plane, and the shadow that it casts on the water.
import gpu
import graphics as g
import shading { Quad, Vec2, abs, black, direction, mix, saturate, srgb, vec2 }
import ../sea/curves { distance_to_segment }
import ../sea/watchers { Watchers }
import ./lens { Lens }

const wing_white = srgb(0xfafcf5)
const tip_green = srgb(0x3fe8d2)

pub fn draw(edit pass: g.RenderPass, watchers: Watchers, lens: Lens) {
  (at, forward) = (watchers.plane_at, direction(watchers.heading))
  is_landed = watchers.flight is :grounded
  half_span = (if is_landed { F32(30) } else { F32(42) }) * lens.enlargement()
  shadow_offset = vec2(0.5, 0.7) * (if is_landed { half_span * 0.1 } else { half_span })
  pass.draw_quads(
    gpu.Buffer.of([at]),
    :alpha,
    center => Quad.square(center, half_span * 2),
    (pixel, center) => {
      body = seen_from(center, forward, pixel.position_2d()) / half_span
      shadow = seen_from(center + shadow_offset, forward, pixel.position_2d()) / half_span
      cover = lens.cover(outline(body) * half_span)
      paint = wing_white.mix(tip_green, saturate((abs(body.y) - 0.68) * 20))
      black.mix(paint, cover).with_alpha(max(cover, saturate(0.5 - outline(shadow) * 9) * 0.5))
    },
  )
}

fn seen_from(center: Vec2, forward: Vec2, place: Vec2) -> Vec2 {
  vec2((place - center).dot(forward), abs((place - center).dot(forward.perpendicular())))
}

// The distance to the plane's edge, in half spans, on one side.
fn outline(at: Vec2) -> F32 {
  fuselage =
    distance_to_segment(at, vec2(0.5, 0), vec2(-0.72, 0)) - mix(0.05, 0.12, saturate(at.x + 0.8))
  wing = distance_to_segment(at, vec2(0.15, 0), vec2(0.17, 0.92)) - mix(0.14, 0.08, saturate(at.y))
  tail = distance_to_segment(at, vec2(-0.66, 0), vec2(-0.7, 0.3)) - 0.065
  min(fuselage, min(wing, tail))
}
