// Pieces of zone that are too small to be shaded. The overlay's blur would shrink them to nothing,
// or leave them under the land, so each of their cells is drawn as a tile instead.
import gpu
import graphics as g
import shading { Quad, Rgba, Vec2, abs, black, vec2 }
import ../rules/chart { Cell, Limit, cell_count, cell_in, cell_miles, columns }
import ../sea/geography { CellKind, middle_of }
import ./lens { Lens }
import ./overlay { gentle_green, hatching_at, slow_green }

// A piece is shaded if the middles of this many of its cells are afloat.
const fewest_shaded = 9

// A tile is as wide as its cell, but never fewer pixels than this.
const least_pixels: F32 = 12

// A layer's zones, split by how they're drawn. `shaded` has the larger pieces, as a limit for each
// cell. `tiles` has each cell of the smaller ones, and `shaded` is open there.
pub data SplitZones { shaded: List<Limit>, tiles: List<(Cell, Limit)> }

pub fn SplitZones.of(limits: [Limit], kinds: [CellKind]) -> SplitZones {
  var zones = SplitZones { shaded: limits, tiles: [] }, is_found = List.filled(cell_count, false)
  for first, limit in limits {
    if limit == :open or is_found[first] or kinds[first] == :land { continue }
    piece = piece_from(first, limits, kinds, edit is_found)
    if piece.count(cell => kinds[cell] == :sea) >= fewest_shaded { continue }
    for cell in piece {
      zones.shaded[cell] = :open
      zones.tiles.push((cell, limit))
    }
  }

  zones
}

// The cells that have water and the same limit, and are joined to the first by their sides.
fn piece_from(
  first: Cell,
  limits: [Limit],
  kinds: [CellKind],
  edit is_found: [Bool],
) -> List<Cell> {
  var piece: List<Cell> = [first], done = 0
  is_found[first] = true
  while done < piece.size {
    (column, row) = (piece[done] % columns, piece[done] / columns)
    for (across, down) in [(-1, 0), (1, 0), (0, -1), (0, 1)] {
      cell = cell_in(column + across, row + down) else continue
      if is_found[cell] or limits[cell] != limits[first] or kinds[cell] == :land { continue }
      is_found[cell] = true
      piece.push(cell)
    }

    done += 1
  }

  piece
}

data Tile { at: Vec2, is_slow: Bool }

pub fn draw(edit pass: g.RenderPass, zones: SplitZones, is_planned: Bool, lens: Lens) {
  tiles = zones.tiles.map(((cell, limit)) => Tile { at: middle_of(cell), is_slow: limit == :slow })
  half_width = max(F32(cell_miles), least_pixels * lens.scale) / 2
  pass.draw_quads(
    gpu.Buffer.of(tiles),
    :alpha,
    tile => Quad.square(tile.at, half_width + lens.scale * 2),
    (pixel, tile) => ink(tile, pixel.position_2d(), half_width, is_planned, lens),
  )
}

// A tile is hatched as a zone is, or if it's planned has a broken edge and a cross or a dash. A
// dark rim sets it off from whatever is under it.
fn ink(tile: Tile, at: Vec2, half_width: F32, is_planned: Bool, lens: Lens) -> Rgba {
  from_middle = (at - tile.at).abs()
  (far, near) = (max(from_middle.x, from_middle.y), min(from_middle.x, from_middle.y))
  line = lens.scale * 0.9
  edge = abs(far - half_width + line) - line
  mark = max(far - half_width * 0.45, (if tile.is_slow { near } else { from_middle.y }) - line)
  distance = if is_planned { min(max(edge, half_width * 0.4 - near), mark) } else { edge }
  hatching = hatching_at(at, lens) * (if tile.is_slow { F32(0.3) } else { F32(0.12) })
  wash = if is_planned { F32(0) } else { lens.cover(far - half_width) * (0.16 + hatching) }
  bright = max(lens.cover(distance), wash)
  alpha = max(bright, lens.cover(distance - lens.scale) * 0.6)
  color = if tile.is_slow { slow_green } else { gentle_green }
  black.mix(color, bright / max(alpha, 0.001)).with_alpha(alpha)
}
