import random
import shading { vec2 }
import ../helpers/strokes { scribble, straight }
import ../helpers/worlds { opened, schedule_of }

const usual = Stance { weeks: 2, detours: 0, lanes: 0, top_speed: 180 }

fn news_of(changes: [Stance]) -> Text {
  before = Situation { stances: List.filled(7, usual), zones: [] }
  stances = List.filled_by(7, i => changes.get(i) else usual)
  Situation { stances, zones: [] }.news_since(before)
}

expect news_of([Stance { ..usual, top_speed: 184 }, Stance { ..usual, top_speed: 176 }]) == ""
expect news_of([usual, Stance { ..usual, top_speed: 175 }]) == "Meridian eases off."

test "services that answer alike share a sentence, and the largest answers come first" {
  (hurrying, grown) = (Stance { ..usual, top_speed: 185 }, Stance { ..usual, weeks: 3, detours: 1 })
  expect news_of([hurrying, hurrying, grown, hurrying])
    == "Monsoon adds a ship. Aurora, Meridian and Albatross speed up to make up time."
}

test "a service that adds two ships is said to add two" {
  expect news_of([Stance { ..usual, weeks: 4 }, Stance { ..usual, weeks: 3 }])
    == "Aurora adds 2 ships. Meridian adds a ship."
}

type Fleet = Int where 2 <= it <= 7

// The change that a reader would take from the news, in a line's number of ships.
fn ships_told(news: Str, line: Line) -> Int {
  sentence = news.split('.').list().first_where(it => it.contains(line.label)) else return 0
  words = sentence.words().list()
  count = if words[words.size - 2] == "a" { 1 } else { words[words.size - 2].to_int() else 0 }
  if sentence.contains(" add") { count } else if sentence.contains(" up ") { -count } else { 0 }
}

test "whatever the fleets do, the news gives each one's change in ships" (
  before: [Fleet; 7],
  after: [Fleet; 7],
) {
  situations = [before, after].map(fleets => Situation {
    stances: fleets.map(weeks => Stance { ..usual, weeks }),
    zones: [],
  })

  news = situations[1].news_since(situations[0])
  for i, line in Line.all { expect ships_told(news, line) == after[i] - before[i] }
}

fn knots(world: World, line: Line) -> List<Text> {
  schedule_of(world, line).legs.map(leg => leg.knots)
}

// The highest of the Knots in a line's table, in tenths.
fn top_speed(world: World, line: Line) -> Int {
  knots(world, line).filter_map(shown => shown.replace(".", "").to_int()).max() else panic("a leg")
}

// What the news says of a line, without the names.
fn said_of(line: Line, before: World, after: World) -> Text {
  news = Situation.of(after).news_since(Situation.of(before))
  sentence = news.split('.').list().first_where(it => it.contains(line.label)) else return ""
  if sentence.contains("up to make up time") { return "speeds up" }
  if sentence.ends_with(" off") { "eases off" } else { "something else" }
}

test "Albatross is said to speed up when it leaves the lane and all of its legs get faster" {
  var world = opened()
  world.apply(straight(:zone(:gentle), vec2(3100, 2100), vec2(1800, 900)))
  expect knots(opened(), :albatross) == ["16.4", "17.0", "19.8"]
  expect knots(world, :albatross) == ["17.1", "18.0", "20.6"]
  expect said_of(:albatross, opened(), world) == "speeds up"
}

test "of three services whose top speeds change, only the one that gains half a knot is news" {
  var world = opened()
  world.apply(straight(:zone(:gentle), vec2(2200, 2400), vec2(800, 2000)))
  world.apply(straight(:zone(:gentle), vec2(600, 600), vec2(1000, 1300)))
  before = copy world
  world.apply(straight(:zone(:slow), vec2(1800, 600), vec2(1500, 1300)))
  lines = [Line.zephyr, :meridian, :petrel]
  expect lines.map(line => top_speed(before, line)) == [201, 220, 205]
  expect lines.map(line => top_speed(world, line)) == [212, 217, 209]
  expect lines.map(line => said_of(line, before, world)) == ["speeds up", "", ""]

  painted = copy world
  world.set_marks(before.marks)
  expect lines.map(line => said_of(line, painted, world)) == ["eases off", "", ""]
}

// It has another number of ships, or more legs that follow a lane or make a detour.
fn has_larger_news(line: Line, before: World, after: World) -> Bool {
  (was, now) = (schedule_of(before, line), schedule_of(after, line))
  was.weeks != now.weeks or ["lane", "detour"].any(word => {
    now.ways.count(way => way.label.ends_with(word))
      > was.ways.count(way => way.label.ends_with(word))
  })
}

test "whatever is drawn or taken away, the news of each service's speed agrees with its table" {
  set_time_limit(4m)
  var dice = random.new(each(0..4)), heard = Set<Text>(), plain = opened()
  for _ in 0..15 {
    var marks = copy plain.marks, marked = copy plain
    scribble(edit marks, [:lane, :zone(:gentle), :zone(:slow)], edit dice)
    marked.set_marks(marks)
    for (before, after) in [(plain, marked), (marked, plain)] {
      for line in Line.all {
        rise = top_speed(after, line) - top_speed(before, line)
        of_speed = if rise >= 5 { "speeds up" } else if rise <= -5 { "eases off" } else { "" }
        expected = if has_larger_news(line, before, after) { "something else" } else { of_speed }
        expect said_of(line, before, after) == expected
        heard.add(expected)
      }
    }
  }

  expect heard.size == 4
}
