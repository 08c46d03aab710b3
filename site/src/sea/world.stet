// The whole ocean, and all that moves on it. There's nothing here about drawing or the page.
import ../rules/chart { Chart }
import ../rules/course { hour }
import ../rules/shipping { Shipping }
import ../rules/timetable { week }
import ./geography
import ./lines { Line }
import ./navigator { Navigator }
import ./traffic { Traffic }

// The ships set out this long before anyone is watching, so that they're spread along their routes.
const opening = 4 * week

// Things that steer or turn go wrong if they're moved by much more than this at once.
const longest_step = hour

pub type World {
  navigator: Navigator,
  pub readonly shipping: Shipping,
  pub readonly traffic: Traffic,
}

pub fn World.new() -> World {
  navigator = Navigator(geography.soundings())
  var shipping = Shipping(Chart.blank())
  for i, passages in navigator.propose(shipping.chart) {
    shipping.add_service(passages, Line.all[i].usual_weeks, Line.all[i].first_hour * hour)
  }

  var world = World { navigator, shipping, traffic: Traffic() }
  world.advance(opening)
  world
}

pub fn World.advance(edit self, seconds: Size) {
  for done in 0..seconds by longest_step { @step(min(seconds - done, longest_step)) }
}

fn World.step(edit self, seconds: Size) {
  @shipping.advance(seconds)
  @traffic.follow(@shipping, F32(seconds) / F32(hour))
}
