// Long, thin shapes that bend, such as routes and wakes. A ribbon is a row of ribs, and the pieces
// between them share their edges, so that no joint shows.
import gpu
import graphics as g
import shading { Rgba, Vec2 }
import ../sea/curves { starboard }

// `side` reaches from the middle of the ribbon to its edge, and `along` is in miles.
data Rib { at: Vec2, side: Vec2, along: F32, color: Rgba }
pub data Piece { from: Rib, to: Rib }

// What a shader is given. `across` runs from -1.0 at one edge to 1.0 at the other.
pub data Spot { at: Vec2, across: F32, along: F32, color: Rgba }

// `style` gives the half width and the color at each of the line's places.
pub fn add(edit pieces: List<Piece>, line: [Vec2], style: fn(Size) -> (F32, Rgba)) {
  var last: Rib? = none
  for i, at in line {
    (reach, color) = style(i)
    along = last.map(rib => rib.along + (at - rib.at).length()) else 0
    rib = Rib { at, side: starboard(line, i) * reach, along, color }
    if last is some(from) { pieces.push(Piece { from, to: rib }) }
    last = rib
  }
}

pub needs_grant(gpu.each) fn draw(
  edit pass: g.RenderPass,
  pieces: [Piece],
  shade: pure fn(Spot) -> Rgba,
) {
  (buffer, camera) = (gpu.Buffer.of(pieces), pass.camera)
  pass.draw(
    :triangle_strip,
    4,
    pieces.size,
    :alpha,
    (corner, index) => {
      piece = try buffer.items().get(index)
      rib = if corner < 2 { piece.from } else { piece.to }
      across: F32 = if corner % 2 == 0 { -1 } else { 1 }
      at = rib.at + rib.side * across
      (camera.project(at), Spot { at, across, along: rib.along, color: rib.color })
    },
    (_, spot, _) => shade(spot),
  )
}
