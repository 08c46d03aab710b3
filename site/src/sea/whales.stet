// Four herds of whales, which calve in the south each winter and feed in the north each summer.
import math { tau }
import shading { Vec2, cos, direction, fract, mix, noise, random, saturate, smoothstep, vec2 }
import ./geography { cell_at }
import ./motion { turn_between }
import ./pathfinding { cheapest_path }

const turning_miles = 32

// `lateness` is the part of a year by which the herd trails the seasons.
pub table Species | label: Str        | count: Size | lateness: F32 {
  gray            | "gray whales"     | 12          | -0.05
  humpback        | "humpback whales" | 15          | 0.03
  blue            | "blue whales"     | 9           | 0.1
  right           | "right whales"    | 11          | -0.01
}

// The way that each herd goes, from its winter ground to its summer one.
table migration(species: Species) -> [Vec2; 5] {
  :gray     => [vec2(680, 1980), vec2(900, 1700), vec2(820, 1280), vec2(640, 980), vec2(720, 720)]
  :humpback => [vec2(1780, 1860), vec2(1400, 1620), vec2(1130, 1220), vec2(1200, 800), vec2(1640, 690)]
  :blue     => [vec2(2050, 2290), vec2(2060, 1830), vec2(2450, 1480), vec2(2300, 1020), vec2(2440, 640)]
  :right    => [vec2(3080, 1950), vec2(2760, 1640), vec2(2680, 1250), vec2(3000, 1020), vec2(3060, 740)]
}

// The middle of a herd's ground. It lingers at each end of the migration, and drifts with the
// plankton, so that no two years are alike.
pub fn Species.ground(self, years: F32) -> Vec2 {
  stops = migration(self)
  north = smoothstep(0.95, -0.95, cos((years - @lateness) * tau)) * 4
  stop = north.to_int_clamped(0, 3)
  seed = F32(Int(self)) * 17
  drift = vec2(noise(vec2(years * 3, seed)), noise(vec2(years * 3, seed + 9))) - 0.5
  stops[stop].mix(stops[stop + 1], north - F32(stop)) + drift * 230
}

// `quirk` is a number from 0.0 to 1.0 that sets a whale apart. `bend` is how hard it's turning, and
// `stroke` is the angle that its flukes have reached in their cycle.
pub data Whale {
  species: Species,
  quirk: F32,
  at: Vec2,
  heading: F32,
  bend: F32 = 0,
  stroke: F32 = 0,
  way_round: List<Vec2> = [],
}

pub fn herds() -> List<Whale> {
  Species.all.flat_map(species => List.filled_by(species.count, i => {
    quirk = (F32(i) + random(Int(species) * 100 + i)) / F32(species.count)
    Whale {
      species,
      quirk,
      at: species.ground(0) + direction(F32(i) * 2.4) * 90,
      heading: quirk * tau,
    }
  }))
}

pub fn middle_of_herd(whales: [Whale], species: Species) -> Vec2 {
  var sum = Vec2.zero()
  for whale in whales {
    if whale.species == species { sum += whale.at }
  }

  sum / F32(species.count)
}

pub fn swim(edit whales: List<Whale>, soundings: [F32], years: F32, hours: F32) {
  places = whales.map(whale => whale.at)
  for edit whale in whales {
    goal = whale.goal(years)
    to_goal = whale.next_mark(goal, soundings) - whale.at
    wish =
      to_goal / max(to_goal.length(), 130) + whale.elbow_room(places) + whale.seaward(soundings)
    knots = mix(1.7, 5, smoothstep(70, 320, (goal - whale.at).length()))
    whale.steer(wish, knots, hours)
    whale.stroke = (whale.stroke + (0.2 + knots * 0.09) * hours) % (tau * 100)

    // A whale that has run out of water turns on the spot until it finds some.
    ahead = whale.at + direction(whale.heading) * (knots * hours)
    if soundings[cell_at(ahead)] >= min(soundings[cell_at(whale.at)], 45) {
      whale.at = ahead
    } else {
      whale.heading += 0.25 * hours
    }
  }
}

// Some set out earlier than others, so a herd strings out as it travels and gathers when it stops.
fn Whale.goal(self, years: F32) -> Vec2 {
  round = direction(@quirk * 97 + years * (fract(@quirk * 53) - 0.5) * 60)
  @species.ground(years + (@quirk - 0.4) * 0.05) + round * (50 + fract(@quirk * 31) * 120)
}

// A whale that's far from its goal and close to land may be in a bay, so it finds a way round.
fn Whale.next_mark(edit self, goal: Vec2, soundings: [F32]) -> Vec2 {
  is_lost = (goal - @at).length() > 300 and soundings[cell_at(@at)] < 110
  if is_lost and @way_round.is_empty() {
    tolls = soundings.map(miles => 1 + smoothstep(130, 40, miles).powi(2) * 30)
    @way_round = cheapest_path(@at, goal, tolls, 1)
  }

  while @way_round.first() is some(mark) and (mark - @at).length() < 90 { _ = @way_round.remove(0) }
  if (goal - @at).length() < 150 { @way_round.clear() }
  @way_round.first() else goal
}

fn Whale.elbow_room(self, places: [Vec2]) -> Vec2 {
  var away = Vec2.zero()
  for place in places {
    (across, down) = (@at.x - place.x, @at.y - place.y)
    miles = (across * across + down * down).sqrt()
    if 0 < miles < 75 { away += vec2(across, down) * ((75 - miles) / miles / 25) }
  }

  away
}

// Which way the water deepens, if the coast is near.
fn Whale.seaward(self, soundings: [F32]) -> Vec2 {
  nearness = smoothstep(130, 50, soundings[cell_at(@at)])
  if nearness == 0 { return Vec2.zero() }
  slope = [vec2(48, 0), vec2(0, 48)].map(step => {
    soundings[cell_at(@at + step)] - soundings[cell_at(@at - step)]
  })

  vec2(slope[0], slope[1]).normalize_or_zero() * (nearness * 1.6)
}

// It turns faster as it swims faster, or a hurrying whale would swing wide of its marks.
fn Whale.steer(edit self, wish: Vec2, knots: F32, hours: F32) {
  turn = turn_between(@heading, wish.y.atan2(wish.x)).clamp(-1, 1)
  @bend = mix(@bend, turn, saturate(hours / 4))
  @heading = (@heading + @bend * knots * hours / turning_miles) % tau
}
