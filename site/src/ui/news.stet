// Puts into words how the services have answered a change to the chart.
import ../rules/timetable { Timetable }
import ../sea/lines { Line }
import ../sea/watchers { Zone }
import ../sea/world { World }
import ./schedule { tenths_of_knots }

const half_a_knot = 5

// `detours` and `lanes` count the legs that are sailed that way. `top_speed` is the highest of the
// Knots in the service's table, in tenths.
data Stance { weeks: Int, detours: Int, lanes: Int, top_speed: Int }

fn Stance.of(timetable: Timetable) -> Stance {
  speeds = List.filled_by(timetable.route.size, leg => tenths_of_knots(timetable, leg))
  Stance {
    weeks: timetable.weeks,
    detours: timetable.route.count(leg => leg.way.is_detour),
    lanes: timetable.route.count(leg => leg.way.is_lane),
    top_speed: speeds.max() else panic("a route has a leg"),
  }
}

// The first two go on to say how many ships.
table Answer | by_one: Str                 | by_several: Str {
  adds_ship  | "adds"                      | "each add"
  drops_ship | "gives up"                  | "each give up"
  takes_lane | "takes a lane"              | "take a lane"
  detours    | "detours"                   | "detour"
  hurries    | "speeds up to make up time" | "speed up to make up time"
  eases      | "eases off"                 | "ease off"
}

// Only the largest part of an answer is told.
fn answer(before: Stance, after: Stance) -> Answer? {
  if after.weeks > before.weeks { return :adds_ship }
  if after.weeks < before.weeks { return :drops_ship }
  if after.lanes > before.lanes { return :takes_lane }
  if after.detours > before.detours { return :detours }
  if after.top_speed >= before.top_speed + half_a_knot { return :hurries }
  if after.top_speed <= before.top_speed - half_a_knot { return :eases }
  none
}

// As much of the world as there can be news about.
pub type Situation { stances: List<Stance>, zones: List<Zone> }

pub fn Situation.of(world: World) -> Situation {
  stances = world.shipping.services.map(service => Stance.of(service.plan.timetable))
  Situation { stances, zones: world.watchers.zones }
}

// It's empty if nothing worth telling has happened.
pub fn Situation.news_since(self, before: Situation) -> Text {
  var sentences = @zones
    .filter(zone => not before.zones.has(zone))
    .map(zone => "Watchers declare a slow zone for the {zone.species.label}.")
  ships = Line.all.map(line => (@stances[Int(line)].weeks - before.stances[Int(line)].weeks).abs())
  for kind in Answer.all {
    lines = Line.all.filter(line => answer(before.stances[Int(line)], @stances[Int(line)]) == kind)
    for count in reverse 0..=(ships.max() else 0) {
      alike = lines.filter(line => ships[Int(line)] == count)
      if not alike.is_empty() { sentences.push(sentence(alike, kind, count)) }
    }
  }

  sentences.join(" ")
}

fn sentence(lines: [Line], kind: Answer, ships: Int) -> Text {
  object = match ships {
    0 => ""
    1 => " a ship"
    else => " {ships} ships"
  }

  if lines is [only] { return "{only.label} {kind.by_one}{object}." }
  "{listed(lines)} {kind.by_several}{object}."
}

fn listed(lines: [Line]) -> Text {
  last = lines.size - 1
  "{lines[..last].map(line => line.label).join(", ")} and {lines[last].label}"
}
