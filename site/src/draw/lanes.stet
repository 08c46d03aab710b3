// Lanes, drawn as on a chart: a pale road with ruled edges and a dashed line down the middle.
import graphics as g
import shading { Vec2, abs, fract, smoothstep, srgb }
import ../sea/marks { lane_reach }
import ./lens { Lens }
import ./ribbons { Piece }

const ink = srgb(0xa9d2ff)

pub fn draw(edit pass: g.RenderPass, lanes: [List<Vec2>], lens: Lens) {
  var pieces = List<Piece>()
  for lane in lanes {
    ribbons.add(edit pieces, lane, i => {
      is_end = i == 0 or i == lane.size - 1
      (lane_reach, ink.with_alpha(if is_end { 0 } else { 1 }))
    })
  }

  ribbons.draw(edit pass, pieces, spot => {
    out = abs(spot.across) * lane_reach
    ruled = lens.cover(abs(out - lane_reach * 0.85) - lens.scale * 0.45)
    dashed =
      lens.cover(out - lens.scale * 0.5) * smoothstep(0.3, 0.26, abs(fract(spot.along / 64) - 0.5))
    road = lens.cover(out - lane_reach * 0.85)
    spot.color.rgb().with_alpha((road * 0.05 + ruled * 0.55 + dashed * 0.45) * spot.color.a)
  })
}
