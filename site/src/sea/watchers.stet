// Volunteer watchers, who fly out to the herd that's in most danger and declare a slow zone over
// it. They can keep up only two zones, and each lapses, so most of the work is left for the person.
import math { tau }
import shading { Vec2, direction }
import ../rules/chart { Chart }
import ../rules/clock { Time, day, week }
import ./calendar { years_at }
import ./geography { cell_at }
import ./lines { Port }
import ./marks { Stroke, cells_along }
import ./motion { turn_between }
import ./whales { Species, Whale, middle_of_herd }

const most_zones = 2
const zone_radius: F32 = 175
const zone_lasts = 3 * week
const survey_hours = 26
const plane_knots = 42
const airfield = Port.halfway.town - Vec2 { x: -50, y: 75 }

// It reaches from where the herd was seen to where it's expected.
pub data Zone { species: Species, from: Vec2, to: Vec2, until: Time }

pub type Flight = grounded | outbound(Species) | surveying(Species, hours: F32) | homeward

pub type Watchers {
  pub readonly is_on_duty: Bool,
  pub readonly zones: List<Zone> = [],
  pub readonly flight: Flight = :grounded,
  pub readonly plane_at: Vec2 = airfield,
  pub readonly heading: F32 = 0,
}

pub fn Watchers.new(is_on_duty: Bool) -> Watchers { Watchers { is_on_duty } }

pub fn Watchers.set_on_duty(edit self, is_on_duty: Bool) {
  @is_on_duty = is_on_duty
  if is_on_duty { return }
  @zones.clear()
  if @flight is not :grounded { @flight = :homeward }
}

// The eraser takes all of any zone that it touches.
pub fn Watchers.erase(edit self, stroke: Stroke) {
  @zones.retain(zone => not zone.cells().any(cell => stroke.is_covered[cell]))
}

// Puts back a zone that was erased, unless it would have gone by now or has been replaced.
pub fn Watchers.restore(edit self, zone: Zone, now: Time) {
  if @is_on_duty and now < zone.until and @has_room_for(zone.species) { @zones.push(zone) }
  if @flight is :outbound(species) | :surveying(species, _) and not @has_room_for(species) {
    @flight = :homeward
  }
}

fn Watchers.has_room_for(self, species: Species) -> Bool {
  @zones.size < most_zones and not @zones.any(zone => zone.species == species)
}

fn Zone.cells(self) -> List<Int> { cells_along(@from, @to, zone_radius) }

pub fn Watchers.mark(self, edit chart: Chart) {
  for cell in @zones.flat_map(zone => zone.cells()) { chart.limits[cell] = :slow }
}

pub fn Watchers.step(edit self, whales: [Whale], stains: [F32], now: Time, hours: F32) {
  @zones.retain(zone => now < zone.until)
  if @flight is :grounded | :homeward and @is_on_duty and @zones.size < most_zones {
    if @most_at_risk(whales, stains) is some(species) { @flight = :outbound(species) }
  }

  match @flight {
    :grounded => {}
    :outbound(species) => if @fly_to(middle_of_herd(whales, species), hours) < 200 {
      @flight = :surveying(species, 0)
    }
    :surveying(species, done) =>
      @survey(species, middle_of_herd(whales, species), done + hours, now, hours)
    :homeward => if @fly_to(airfield, hours) < 60 { @flight = :grounded }
  }
}

// The herd that's swimming in the most deeply stained water, of those that have no zone.
fn Watchers.most_at_risk(self, whales: [Whale], stains: [F32]) -> Species? {
  stained = whales.filter(whale => stains[cell_at(whale.at)] > 1)
  Species.all
    .filter(species => stained.any(whale => whale.species == species))
    .filter(species => @has_room_for(species))
    .max_by(species => stained.sum(whale => if whale.species == species {
      stains[cell_at(whale.at)]
    } else {
      0
    }))
}

// The plane circles the herd, by always making for a place a little further round.
fn Watchers.survey(edit self, species: Species, herd: Vec2, done: F32, now: Time, hours: F32) {
  outward = (@plane_at - herd).normalize_or_zero()
  _ = @fly_to(herd + outward.rotate(direction(0.9)) * 190, hours)
  @flight = :surveying(species, done)
  if done < survey_hours { return }

  drift = species.ground(years_at(now + 12 * day)) - species.ground(years_at(now))
  @zones.push(Zone { species, from: herd, to: herd + drift, until: now + zone_lasts })
  @flight = :homeward
}

// Returns the miles that are left.
fn Watchers.fly_to(edit self, goal: Vec2, hours: F32) -> F32 {
  way = goal - @plane_at
  turn = turn_between(@heading, way.y.atan2(way.x))
  @heading = (@heading + turn.clamp(-0.9, 0.9) * hours * 0.9) % tau
  @plane_at += direction(@heading) * (plane_knots * hours)
  (goal - @plane_at).length()
}
