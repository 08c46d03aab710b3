// Puts into words how the services have answered a change to the chart.
import ../rules/timetable { Timetable }
import ../sea/lines { Line }
import ../sea/watchers { Zone }
import ../sea/world { World }

// `detours` and `lanes` count the legs that are sailed that way.
data Stance { weeks: Int, detours: Int, lanes: Int, fuel: Int }

fn Stance.of(timetable: Timetable) -> Stance {
  Stance {
    weeks: timetable.weeks,
    detours: timetable.route.count(leg => leg.way.is_detour),
    lanes: timetable.route.count(leg => leg.way.is_lane),
    fuel: timetable.fuel_tonnes(),
  }
}

// The first two go on to say how many ships.
table Answer | by_one: Str                 | by_several: Str {
  adds_ship  | "adds"                      | "each add"
  drops_ship | "gives up"                  | "each give up"
  takes_lane | "takes a lane"              | "take a lane"
  detours    | "detours"                   | "detour"
  hurries    | "speeds up to make up time" | "speed up to make up time"
  eases      | "eases off"                 | "ease off"
}

// Only the largest part of an answer is told.
fn answer(before: Stance, after: Stance) -> Answer? {
  if after.weeks > before.weeks { return :adds_ship }
  if after.weeks < before.weeks { return :drops_ship }
  if after.lanes > before.lanes { return :takes_lane }
  if after.detours > before.detours { return :detours }
  if after.fuel * 100 > before.fuel * 103 { return :hurries }
  if after.fuel * 103 < before.fuel * 100 { return :eases }
  none
}

// As much of the world as there can be news about.
pub type Situation { stances: List<Stance>, zones: List<Zone> }

pub fn Situation.of(world: World) -> Situation {
  stances = world.shipping.services.map(service => Stance.of(service.plan.timetable))
  Situation { stances, zones: world.watchers.zones }
}

// It's empty if nothing worth telling has happened.
pub fn Situation.news_since(self, before: Situation) -> Text {
  var sentences = @zones
    .filter(zone => not before.zones.has(zone))
    .map(zone => "Watchers declare a slow zone for the {zone.species.label}.")
  ships = Line.all.map(line => (@stances[Int(line)].weeks - before.stances[Int(line)].weeks).abs())
  for kind in Answer.all {
    lines = Line.all.filter(line => answer(before.stances[Int(line)], @stances[Int(line)]) == kind)
    for count in reverse 0..=(ships.max() else 0) {
      alike = lines.filter(line => ships[Int(line)] == count)
      if not alike.is_empty() { sentences.push(sentence(alike, kind, count)) }
    }
  }

  sentences.join(" ")
}

fn sentence(lines: [Line], kind: Answer, ships: Int) -> Text {
  object = match ships {
    0 => ""
    1 => " a ship"
    else => " {ships} ships"
  }

  if lines is [only] { return "{only.label} {kind.by_one}{object}." }
  "{listed(lines)} {kind.by_several}{object}."
}

fn listed(lines: [Line]) -> Text {
  last = lines.size - 1
  "{lines[..last].map(line => line.label).join(", ")} and {lines[last].label}"
}
