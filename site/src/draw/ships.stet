// Container ships, seen from above, and the ports that they call at.
import gpu
import graphics as g
import shading {
  Quad, Rgb, Rgba, Vec2, abs, black, direction, exp, floor, fract, random, saturate, srgb, vec2,
}
import ../sea/lines { Port }
import ../sea/traffic { Vessel }
import ./lens { Lens }

const deck = srgb(0x27303a)
const paintwork = srgb(0xf4f6f2)
const lamplight = srgb(0xffd9a0)

// Shapes are measured in half lengths of the ship, so the bow is at 1.0.
const beam: F32 = 0.23

data Hull { at: Vec2, forward: Vec2, half_length: F32, color: Rgb, presence: F32, seed: i32 }

// How far a ship reaches from its middle, in miles.
pub fn half_length(lens: Lens) -> F32 { 52 * lens.enlargement() }

pub fn draw(edit pass: g.RenderPass, vessels: [Vessel], lens: Lens) {
  hulls = vessels.map(vessel => Hull {
    at: vessel.at,
    forward: direction(vessel.heading),
    half_length: half_length(lens),
    color: srgb(vessel.line.color),
    presence: vessel.presence,
    seed: i32.wrap(vessel.id * 7 + Int(vessel.line)),
  })

  pass.draw_quads(
    gpu.Buffer.of(hulls),
    :alpha,
    hull => Quad.square(hull.at, hull.half_length * 1.3),
    (pixel, hull) => hull.color_at(pixel.position_2d(), lens),
  )
}

fn Hull.color_at(self, place: Vec2, lens: Lens) -> Rgba {
  at = @local(place)
  body = lens.cover(outline(at) * @half_length)
  shadow = saturate(0.6 - outline(@local(place - vec2(0.08, 0.1) * @half_length)) * 6) * 0.6
  rail = lens.cover((-0.035 - outline(at)) * @half_length)
  bridge = lens.cover(max(abs(at.x + 0.66) - 0.08, abs(at.y) - beam) * @half_length)
  hold = lens.cover(max(abs(at.x - 0.03) - 0.57, abs(at.y) - beam * 0.8) * @half_length)
  color = deck.mix(paintwork * 0.7, rail).mix(@cargo(at), hold).mix(paintwork, bridge)
  alpha = max(body, shadow)
  black.mix(color, body / max(alpha, 0.001)).with_alpha(alpha * @presence)
}

fn Hull.local(self, place: Vec2) -> Vec2 {
  vec2((place - @at).dot(@forward), (place - @at).dot(@forward.perpendicular())) / @half_length
}

// The distance to the hull's edge. It has a square stern, straight sides and a pointed bow.
fn outline(at: Vec2) -> F32 {
  taper = max(at.x - 0.45, 0) / 0.55
  max(abs(at.y) - beam * (1 - taper * taper), -0.92 - at.x)
}

// The stacks of containers are all in the line's color, though some have faded.
fn Hull.cargo(self, at: Vec2) -> Rgb {
  bay = (at.x + 0.54) / 0.19
  stack = floor(bay) * 4 + floor(at.y / 0.092) + F32(@seed) * 31
  gap = saturate((abs(fract(bay) - 0.5) - 0.38) * 9)
  @color * ((0.6 + random(stack.to_int_clamped()) * 0.45) * (1 - gap * 0.6))
}

// The miles from a town to the outside of its marker's ring.
pub fn marker_radius(lens: Lens) -> F32 { 18.9 * lens.enlargement() }

pub fn draw_ports(edit pass: g.RenderPass, lens: Lens) {
  radius = marker_radius(lens) / 1.35
  pass.draw_quads(
    gpu.Buffer.of(Port.all.map(port => port.town)),
    :alpha,
    town => Quad.square(town, radius * 5),
    (pixel, town) => {
      distance = (pixel.position_2d() - town).length()
      ring = lens.cover(distance - radius * 1.35)
      glow = exp(-distance / radius * 0.9) * saturate(5 - distance / radius)
      lamplight.mix(deck, ring - lens.cover(distance - radius * 0.85)).with_alpha(max(ring, glow))
    },
  )
}
