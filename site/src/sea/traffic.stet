// The ships as they're seen. The rules say where each one is, and this adds what the eye needs: a
// wake, a heading that swings round, and a ship that fades in or out when the fleet changes.
import shading { Vec2, exp, saturate }
import ../rules/clock { Time }
import ../rules/ship { Ship }
import ../rules/shipping { Shipping }
import ./geography { place_of }
import ./lines { Line }
import ./motion { knots_at, turn_between }

pub const wake_hours: F32 = 54
const ripple_spacing = 20

// A place that a ship has passed, `age` hours ago.
pub data Ripple { at: Vec2, knots: F32, age: F32 = 0 }

// `heading` is an angle, `knots` is 0 in port, and `presence` runs from 0.0 to 1.0.
pub data Vessel {
  line: Line,
  id: Int,
  at: Vec2,
  heading: F32,
  knots: F32 = 0,
  presence: F32 = 0,
  is_in_service: Bool = true,
  wake: List<Ripple> = [],
}

pub type Traffic { pub readonly vessels: List<Vessel> }

pub fn Traffic.new() -> Traffic { Traffic { vessels: [] } }

pub fn Traffic.follow(edit self, shipping: Shipping, hours: F32) {
  for edit vessel in @vessels { vessel.is_in_service = false }
  for i, service in shipping.services {
    for ship in service.fleet { @track(Line.all[i], ship, shipping.now, hours) }
    for ship in service.leaving { @track(Line.all[i], ship, shipping.now, hours) }
  }

  for edit vessel in @vessels {
    if not vessel.is_in_service { vessel.knots = 0 }
    change = if vessel.is_in_service { hours } else { -hours }
    vessel.presence = saturate(vessel.presence + change / 6)
    if hours > 0 { vessel.leave_wake(hours) }
  }

  @vessels.retain(vessel => vessel.is_in_service or vessel.presence > 0)
}

fn Traffic.track(edit self, line: Line, ship: Ship, now: Time, hours: F32) {
  progress = ship.voyage.progress(now)
  stretch = ship.voyage.course.stretches[progress.index]
  (from, to) = (place_of(stretch.from), place_of(stretch.to))
  at = from.mix(to, F32(progress.done) / F32(progress.seconds))
  bearing = (to - from).y.atan2((to - from).x)
  place = @vessels.find_where(vessel => vessel.line == line and vessel.id == ship.id) else {
    @vessels.push(Vessel { line, id: ship.id, at, heading: bearing })
    @vessels.size - 1
  }

  edit vessel = @vessels[place]
  (vessel.at, vessel.is_in_service) = (at, true)
  vessel.knots = if ship.is_at_sea(now) { knots_at(ship.voyage.fix(now).pace) } else { 0 }

  // The last mile of a stretch is too short to give a true bearing.
  if stretch.miles > 8 {
    turning_hours: F32 = if ship.is_at_sea(now) { 1.2 } else { 5 }
    vessel.heading += turn_between(vessel.heading, bearing) * (1 - exp(-hours / turning_hours))
  }
}

// The last ripple goes along with the ship, until it's far enough from the one before to be left.
fn Vessel.leave_wake(edit self, hours: F32) {
  for edit ripple in @wake { ripple.age += hours }
  @wake.retain(ripple => ripple.age < wake_hours)
  if @knots == 0 { return }
  if @wake is [.., before, last] and (last.at - before.at).length() < ripple_spacing {
    _ = @wake.pop()
  }

  @wake.push(Ripple { at: @at, knots: @knots })
}
