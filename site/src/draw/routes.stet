// Each service's route, as a dotted line in its color that runs the way its ships do.
import graphics as g
import shading { fract, smoothstep, srgb, vec2 }
import ../rules/shipping { Shipping }
import ../sea/geography { place_of }
import ../sea/lines { Line }
import ./lens { Lens }
import ./ribbons { Piece }

pub fn draw(edit pass: g.RenderPass, shipping: Shipping, lens: Lens, time: F32) {
  var pieces = List<Piece>()
  for i, service in shipping.services {
    color = srgb(Line.all[i].color).with_alpha(0.42)
    for leg in service.plan.timetable.route {
      ribbons.add(edit pieces, leg.course.points().map(place_of), _ => (lens.scale * 1.5, color))
    }
  }

  ribbons.draw(edit pass, pieces, spot => {
    along = (fract(spot.along / lens.scale / 7 - time * 0.6) - 0.5) * 7
    dot = smoothstep(1.4, 0.5, vec2(along, spot.across * 1.5).length())
    spot.color.rgb().with_alpha(spot.color.a * dot)
  })
}
