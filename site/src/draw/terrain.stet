// The land and the sea floor. They're costly to work out and never change, so they're drawn on a
// texture, and again only when the view moves.
import graphics as g
import shading { Rgb, Rgba, Vec2, abs, exp, fract, noise, saturate, smoothstep, srgb, vec2 }
import ../sea/geography { offshore, roughness }
import ./lens { Lens, chart_size }

const abyss = srgb(0x071a30)
const deep = srgb(0x0b2c4a)
const shelf = srgb(0x124c66)
const lagoon = srgb(0x2b8c90)
const sand = srgb(0xd9c79a)
const tundra = srgb(0x7d8474)
const forest = srgb(0x49674b)
const savanna = srgb(0xa39460)
const rock = srgb(0x8a8172)
const snow = srgb(0xe4ebee)

// The texture's alpha is the miles offshore, from which each frame draws the surf.
pub type Terrain { pub readonly texture: g.Texture, lens: Lens }

pub fn Terrain.new(width: g.Extent, height: g.Extent, lens: Lens) -> Terrain {
  sampler = g.Sampler { repeats: false, mipmaps: false }
  texture = g.create_texture_by_drawing(
    width,
    height,
    abyss.opaque(),
    (edit pass) => paint(edit pass, lens),
    sampler: sampler,
  )

  Terrain { texture, lens }
}

pub fn Terrain.follow(edit self, width: g.Extent, height: g.Extent, lens: Lens) {
  if (width, height) != (@texture.width, @texture.height) {
    self = Terrain(width, height, lens)
  } else if lens != @lens {
    @texture.redraw(none, (edit pass) => paint(edit pass, lens))
    @lens = lens
  }
}

fn paint(edit pass: g.RenderPass, lens: Lens) {
  pass.camera = lens.camera()
  pass.fill_with_alpha(:replace, pixel => color_at(pixel.position_2d(), lens))
}

fn color_at(at: Vec2, lens: Lens) -> Rgba {
  miles = offshore(at)
  color = sea_floor(at, miles, lens).mix(land(at, -miles), lens.cover(miles))
  color.with_alpha(miles)
}

fn sea_floor(at: Vec2, miles: F32, lens: Lens) -> Rgb {
  depth = max(miles, 0) * (1 + roughness(at / 420 + 9) * 1.5)
  color = abyss
    .mix(deep, exp(-depth / 420))
    .mix(shelf, exp(-depth / 85))
    .mix(lagoon, exp(-depth / 20) * (0.35 + 0.65 * saturate(at.y / chart_size.y)))

  // Contours are spaced more widely as the water deepens, and the grid is 512 miles to a square.
  level = (depth / 22).sqrt()
  contour = smoothstep(1.1, 0.2, abs(fract(level + 0.5) - 0.5) * 44 * level / lens.scale)
  grid = (at / 512 + 0.5).map(part => abs(fract(part) - 0.5) * 512)
  color * (1 + contour * 0.22 * exp(-depth / 500) + lens.cover(min(grid.x, grid.y)) * 0.35)
}

fn land(at: Vec2, inland: F32) -> Rgb {
  rise = smoothstep(0, 260, inland) * 0.55 + smoothstep(0, 70, inland) * 0.45
  peaks = crags(at)
  south = at.y / chart_size.y + roughness(at / 300 + 5) * 0.7
  color = tundra
    .mix(forest, smoothstep(0.05, 0.3, south))
    .mix(savanna, smoothstep(0.5, 0.85, south))
    .mix(rock, smoothstep(0.45, 0.75, peaks * rise))
    .mix(snow, smoothstep(0.74, 0.9, peaks * rise + 0.2 - max(south, 0.05) * 0.9))
    .mix(sand, smoothstep(9, 1, inland) * 0.8)

  // The sun is in the northwest, so land that's higher than what lies that way is lit.
  slope = (peaks - crags(at - vec2(4, 4))) * rise
  color * (0.62 + (slope * 5.5).clamp(-0.36, 0.42))
}

// Folding noise at its middle makes sharp crests.
fn crags(at: Vec2) -> F32 {
  1 - abs(roughness(at / 210 + 20)) * 2.4 - noise(at / 330) * 0.3
}
