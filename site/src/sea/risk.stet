// Where fast hulls and whales overlap, how much they have lately, and the extra ships meanwhile.
import shading { Vec2, exp, smoothstep }
import ../rules/aim { ShipTime }
import ../rules/chart { cell_count }
import ../rules/clock { day }
import ../rules/shipping { Shipping }
import ./calendar { hours_in }
import ./geography { middle_of, place_of }
import ./marks { cells_along }
import ./motion { knots_at }
import ./whales { Whale }

// A whale is at some risk within `reach` miles of a ship, and it's a close call within `near_miss`.
const reach: F32 = 120
const near_miss: F32 = 40
const stain_radius: F32 = 75
const stain_days: F32 = 40
pub const alarm_hours: F32 = 12
pub const days_kept = 84

// At ten knots a whale can usually get clear, or survive the blow. At twenty it can do neither.
pub fn danger(knots: F32) -> F32 { smoothstep(10, 20, knots) }

// A fast ship and a whale that it's passing. `rate` is the risk for each hour that this goes on.
data Encounter { whale: Size, at: Vec2, miles: F32, rate: F32 }

fn encounters(shipping: Shipping, whales: [Whale]) -> List<Encounter> {
  var found = List<Encounter>()
  for ship in shipping.services.flat_map(service => service.ships()) {
    if not ship.is_at_sea(shipping.now) { continue }
    fix = ship.voyage.fix(shipping.now)
    (hull, knots) = (place_of(fix.at), knots_at(fix.pace))
    for i, whale in whales {
      miles = (whale.at - hull).length()
      rate = smoothstep(reach, 0, miles) * danger(knots) * knots
      if rate > 0 {
        found.push(Encounter { whale: i, at: hull.mix(whale.at, 0.4), miles, rate })
      }
    }
  }

  found
}

// The risk that was run, and what it would have been with no zones or lanes.
pub data Tally { actual: F32 = 0, unguarded: F32 = 0 }
pub Tally is vector

pub data Alarm { whale: Size, age: F32 = 0 }

// `stains` has an entry for each cell, and the last of `days` is today. `ship_times` has an entry
// for each of those days.
pub type Risk {
  pub readonly stains: List<F32> = List.filled(cell_count, F32(0)),
  pub readonly alarms: List<Alarm> = [],
  pub readonly days: List<Tally> = [Tally {}],
  ship_times: List<ShipTime> = [ShipTime {}],
  today: Int = 0,
}

pub fn Risk.new() -> Risk { Risk {} }

// `unguarded` is the same services on a blank chart, which pass the same whales.
pub fn Risk.record(
  edit self,
  shipping: Shipping,
  unguarded: Shipping,
  whales: [Whale],
  seconds: Size,
) {
  while @today < shipping.now / day { @begin_day() }
  @ship_times[@days.size - 1].add(seconds, shipping.ship_count() - unguarded.ship_count())

  hours = hours_in(seconds)
  for edit alarm in @alarms { alarm.age += hours }
  @alarms.retain(alarm => alarm.age < alarm_hours)

  for encounter in encounters(shipping, whales) {
    @days[@days.size - 1].actual += encounter.rate * hours
    @stain(encounter.at, encounter.rate * hours)
    is_new = not @alarms.any(alarm => alarm.whale == encounter.whale)
    if encounter.miles < near_miss and is_new { @alarms.push(Alarm { whale: encounter.whale }) }
  }

  for encounter in encounters(unguarded, whales) {
    @days[@days.size - 1].unguarded += encounter.rate * hours
  }
}

fn Risk.begin_day(edit self) {
  @today += 1
  @days.push(Tally {})
  @ship_times.push(ShipTime {})
  if @days.size > days_kept {
    _ = @days.remove(0)
    _ = @ship_times.remove(0)
  }

  for edit stain in @stains { stain *= exp(-1 / stain_days) }
}

fn Risk.stain(edit self, at: Vec2, amount: F32) {
  for cell in cells_along(at, at, stain_radius) {
    @stains[cell] += amount * smoothstep(stain_radius, 0, (middle_of(cell) - at).length())
  }
}

pub fn total(days: [Tally]) -> Tally {
  var sum = Tally {}
  for tally in days { sum += tally }
  sum
}

// The last three weeks are today so far, and the twenty days before it.
fn Risk.first_recent_day(self) -> Size { max(@days.size - 21, 0) }

pub fn Risk.recent_ship_times(self) -> [ShipTime] { @ship_times[@first_recent_day()..] }

// How the last three weeks compare with a sea that has no zones or lanes, as a percentage.
pub fn Risk.percent_change(self) -> Int {
  recent = total(@days[@first_recent_day()..])
  if recent.unguarded == 0 { return 0 }
  ((recent.actual / recent.unguarded - 1) * 100).round().to_int_clamped()
}
