// Whales seen from above, rising to blow and sinking again, and the glow of the grounds they're in.
import gpu
import graphics as g
import math { tau }
import shading {
  Quad, Rgb, Rgba, Vec2, abs, cos, direction, exp, fract, mix, noise, saturate, sin, smoothstep,
  srgb, vec2,
}
import ../sea/curves { distance_to_segment }
import ../sea/forecast { Outline }
import ../sea/risk { Alarm, alarm_hours }
import ../sea/whales { Species, Whale }
import ./lens { Lens }

const plankton = srgb(0x4f9fd8)
const depths = srgb(0x2a6c9c)
const expected = srgb(0xc9bcff)
const warning = srgb(0xff7cc4)
const spray = srgb(0xf2fbff)

// `girth` and `flipper` are in half lengths of the whale.
data Build { half_length: F32, girth: F32, flipper: F32, skin: u32 }

table build_of(species: Species) -> Build {
  :gray     => Build { half_length: 42, girth: 0.2, flipper: 0.26, skin: 0xb8c2c6 }
  :humpback => Build { half_length: 46, girth: 0.22, flipper: 0.52, skin: 0x9db4d6 }
  :blue     => Build { half_length: 59, girth: 0.145, flipper: 0.22, skin: 0x8fc6f2 }
  :right    => Build { half_length: 42, girth: 0.27, flipper: 0.28, skin: 0xa6abc9 }
}

// `breath` runs from 0.0 to 1.0 between one blow and the next.
data Figure {
  at: Vec2,
  forward: Vec2,
  build: Build,
  skin: Rgb,
  bend: F32,
  stroke: F32,
  breath: F32,
}

fn figure_of(whale: Whale, lens: Lens) -> Figure {
  build = build_of(whale.species)
  half_length = build.half_length * (0.85 + fract(whale.quirk * 71) * 0.25) * lens.enlargement()
  Figure {
    at: whale.at,
    forward: direction(whale.heading),
    build: Build { ..build, half_length },
    skin: srgb(build.skin),
    bend: whale.bend,
    stroke: whale.stroke + whale.quirk * 40,
    breath: fract(whale.stroke / (tau * 4) + whale.quirk * 7),
  }
}

// A calf swims close by its mother's side, and needs two strokes for each of hers.
fn Figure.calf(self) -> Figure {
  half_length = @build.half_length
  Figure {
    ..self,
    at: @at + vec2(-0.45, 0.62).rotate(@forward) * half_length,
    build: Build { ..@build, half_length: half_length * 0.48 },
    stroke: @stroke * 2,
  }
}

pub fn draw_grounds(edit pass: g.RenderPass, whales: [Whale], time: F32) {
  pass.draw_quads(
    gpu.Buffer.of(whales.map(whale => whale.at)),
    :add,
    at => Quad.square(at, 170),
    (pixel, at) => {
      nearness = smoothstep(170, 0, (pixel.position_2d() - at).length())
      bloom = noise(pixel.position_2d() / 55 + time * 0.06)
      plankton.with_alpha(nearness * nearness * (0.02 + bloom * 0.05))
    },
  )
}

// A line round where each herd is expected, with a faint glow on its inner side.
pub fn draw_forecast(edit pass: g.RenderPass, outlines: [Outline], lens: Lens) {
  pass.draw_quads(
    gpu.Buffer.of(outlines.map(outline => (outline, outline.extent()))),
    :alpha,
    ((outline, extent)) => Quad.square(outline.middle(), extent + lens.scale),
    (pixel, shape) => {
      distance = shape.0.distance(pixel.position_2d())
      line = lens.cover(abs(distance + lens.scale) - lens.scale)
      glow = lens.cover(distance) * saturate(1 + distance / 50).powi(2)
      expected.with_alpha(max(line * 0.8, glow * 0.08))
    },
  )
}

pub fn draw(edit pass: g.RenderPass, whales: [Whale], lens: Lens) {
  var figures = List<Figure>()
  for i, whale in whales {
    figure = figure_of(whale, lens)
    if i % 4 == 1 { figures.push(figure.calf()) }
    figures.push(figure)
  }

  pass.draw_quads(
    gpu.Buffer.of(figures),
    :alpha,
    figure => Quad.square(figure.at, figure.build.half_length * 1.4),
    (pixel, figure) => figure.color_at(pixel.position_2d(), lens),
  )
}

fn Figure.color_at(self, place: Vec2, lens: Lens) -> Rgba {
  // The snout is at x = 1.0. The body curves into a turn, and a ripple runs down to the tail.
  offset = (place - @at) / @build.half_length
  x = offset.dot(@forward)
  sway = (x - 0.3).powi(2) * (@bend * 0.2 + sin(@stroke + x * 2) * 0.045)
  at = vec2(x, abs(offset.dot(@forward.perpendicular()) - sway))
  outside = min(@trunk(at), min(@flukes(at), @flippers(at)))
  cover = lens.cover(outside * @build.half_length)

  risen = smoothstep(-0.7, 0.8, cos((@breath - 0.12) * tau))
  back = saturate(-@trunk(at) / @build.girth)
  mottle = noise(vec2(x, offset.dot(@forward.perpendicular())) * 9)
  skin = depths.mix(@skin * (0.6 + back * 0.55 + mottle * 0.15), 0.3 + risen * 0.7)
  blow = @blow(offset - @forward * 0.55)

  // A dark edge keeps the whale from being lost against the shading under it.
  shadow = smoothstep(0.16, 0, outside) * 0.6
  alpha = max(max(cover * mix(0.85, 1, risen), shadow), blow)
  (depths * 0.1).mix(skin, cover).mix(spray, blow / max(alpha, 0.001)).with_alpha(alpha)
}

// These three give the distance to the edge of a part, on one side of the body.
fn Figure.trunk(self, at: Vec2) -> F32 {
  head = (vec2(max(at.x - 0.35, 0) / 0.65 * @build.girth, at.y)).length()
  max(head - mix(0.035, @build.girth, smoothstep(-0.85, 0.25, at.x)), -0.8 - at.x)
}

fn Figure.flukes(self, at: Vec2) -> F32 {
  tip = vec2(-0.95 - cos(@stroke) * 0.06, 0.33)
  distance_to_segment(at, vec2(-0.77, 0.03), tip) - mix(0.095, 0.012, saturate(at.y / 0.33))
}

fn Figure.flippers(self, at: Vec2) -> F32 {
  shoulder = vec2(0.38, @build.girth * 0.7)
  tip = shoulder + direction(2.25 + sin(@stroke * 0.5) * 0.2) * @build.flipper
  distance_to_segment(at, shoulder, tip)
    - mix(0.07, 0.02, saturate((at - shoulder).length() / @build.flipper))
}

// A puff of spray at the blowhole, and a ring that spreads from it.
fn Figure.blow(self, from_blowhole: Vec2) -> F32 {
  age = saturate(@breath / 0.2)
  distance = from_blowhole.length()
  puff = exp(-(distance / (0.05 + age * 0.25)).powi(2)) * (1 - age)
  ring = smoothstep(0.05, 0, abs(distance - age.sqrt() * 0.75)) * (1 - age) * 0.45
  max(puff, ring) * saturate(age * 10)
}

// A ring spreads from a whale that a fast ship has only just missed.
pub fn draw_alarms(edit pass: g.RenderPass, alarms: [Alarm], whales: [Whale], lens: Lens) {
  radius = 75 * lens.enlargement()
  pass.draw_quads(
    gpu.Buffer.of(alarms.map(alarm => (whales[alarm.whale].at, alarm.age / alarm_hours))),
    :alpha,
    ((at, _)) => Quad.square(at, radius * 1.1),
    (pixel, ring) => {
      (at, age) = ring
      distance = abs((pixel.position_2d() - at).length() - radius * (0.25 + age.sqrt() * 0.75))
      warning.with_alpha(lens.cover(distance - lens.scale * 0.8) * (1 - age).powi(2))
    },
  )
}
