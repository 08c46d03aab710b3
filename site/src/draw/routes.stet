// Each service's route, as a dotted line in its color that runs the way its ships do. The service
// that's being looked at has a solid line in the colors of its planned speeds, and dashes for the
// tracks that it turned down.
import graphics as g
import shading { abs, fract, smoothstep, srgb, vec2, white }
import ../rules/plan { Plan }
import ../rules/shipping { Shipping }
import ../rules/timetable { Leg }
import ../sea/geography { place_of }
import ../sea/lines { Line }
import ../sea/motion { knots_at }
import ./lens { Lens }
import ./ribbons { Piece }
import ./wakes

pub fn draw(edit pass: g.RenderPass, shipping: Shipping, open_line: Line?, lens: Lens, time: F32) {
  var pieces = List<Piece>()
  for i, service in shipping.services {
    color = srgb(Line.all[i].color).with_alpha(if open_line is none { 0.45 } else { 0.15 })
    for leg in service.plan.timetable.route {
      ribbons.add(edit pieces, leg.course.points().map(place_of), _ => (lens.scale * 1.5, color))
    }
  }

  ribbons.draw(edit pass, pieces, spot => {
    along = (fract(spot.along / lens.scale / 7 - time * 0.6) - 0.5) * 7
    dot = smoothstep(1.4, 0.5, vec2(along, spot.across * 1.5).length())
    spot.color.rgb().with_alpha(spot.color.a * dot)
  })

  if open_line is some(line) {
    draw_rejected(edit pass, shipping.services[Int(line)].plan, lens)
    draw_taken(edit pass, shipping.services[Int(line)].plan, lens)
  }
}

fn draw_taken(edit pass: g.RenderPass, plan: Plan, lens: Lens) {
  var pieces = List<Piece>()
  for i, leg in plan.timetable.route {
    (stretches, cruising) = (leg.course.stretches, plan.timetable.pace(i))
    ribbons.add(edit pieces, leg.course.points().map(place_of), at => {
      pace = stretches[min(at, stretches.size - 1)].pace(cruising)
      (lens.scale * 2, wakes.color_of(knots_at(pace)).opaque())
    })
  }

  ribbons.draw(
    edit pass,
    pieces,
    spot => spot.color.rgb().with_alpha(smoothstep(1, 0.5, abs(spot.across))),
  )
}

fn draw_rejected(edit pass: g.RenderPass, plan: Plan, lens: Lens) {
  var pieces = List<Piece>()
  for leg in rejected_legs(plan) {
    ribbons.add(
      edit pieces,
      leg.course.points().map(place_of),
      _ => (lens.scale * 1.3, white.opaque()),
    )
  }

  ribbons.draw(edit pass, pieces, spot => {
    dash = smoothstep(0.33, 0.27, abs(fract(spot.along / lens.scale / 12) - 0.5))
    white.with_alpha(dash * smoothstep(1, 0.3, abs(spot.across)) * 0.6)
  })
}

// Each track that lost is in one route that's otherwise the same as the winner.
fn rejected_legs(plan: Plan) -> List<Leg> {
  taken = plan.timetable.route
  plan.routes.filter_map(route => {
    different = List.filled_by(route.size, i => i).filter(i => route[i].way != taken[i].way)
    if different is [only] { route[only] } else { none }
  })
}
