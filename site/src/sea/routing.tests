// What the services make of the navigator's tracks, where a missing one would cost a ship or money.
import random
import shading { vec2 }
import ../helpers/strokes { scribble, straight }
import ../helpers/worlds { opened, run_to, schedule_of }
import ../rules/chart { Chart, Limit, Point }
import ../rules/clock { hour }
import ../rules/course { Stretch }
import ../rules/passage { routes }
import ../rules/plan { Plan }
import ../rules/timetable { Timetable, Way, Weeks, least_hours }
import ../ui/news { Situation }
import ../ui/summary { estimate_for }
import ./geography { soundings }
import ./lines { Line }
import ./marks { Marks, Pen }
import ./navigator { Navigator }
import ./world { World }

// In thousands of dollars.
fn cost(world: World, line: Line) -> Int {
  schedule_of(world, line).routes.first_where(route => route.is_taken)?.cost
    else panic("it has one")
}

test "Meridian keeps two ships under a 14 knot stroke, as it does when that's 10 knots" {
  var world = opened()
  if each(true, false) { world.choose_ships(:meridian, 2) }
  world.apply(straight(:zone(:gentle), vec2(600, 900), vec2(1100, 1400)))
  expect schedule_of(world, :meridian).weeks == 2 and world.shipping.ship_count() == 18
  expect cost(world, :meridian) <= 888

  before = Situation.of(world)
  world.apply(straight(:zone(:slow), vec2(600, 900), vec2(1100, 1400)))
  expect not Situation.of(world).news_since(before).contains("ship")
}

test "Clipper and Aurora keep two ships under 14 knot strokes, all year or in a fortnight" {
  (line, from, to) = each(
    (Line.clipper, vec2(1900, 700), vec2(3000, 1800)),
    (Line.aurora, vec2(300, 1000), vec2(2700, 500)),
  )
  var all_year = opened(), planned = opened()
  all_year.apply(straight(:zone(:gentle), from, to))
  expect schedule_of(all_year, line).weeks == 2

  planned.apply(straight(:zone(:gentle), from, to, period: :during(:spring_5_6)))
  expect estimate_for(:spring_5_6, planned).starts_with("Spring 5–6 would take 18 ships,")
  run_to(edit planned, 336 * hour)
  expect planned.shipping.chart == all_year.shipping.chart and planned.shipping.ship_count() == 18
}

// Each line's plan on "Auto".
fn plans(edit navigator: Navigator, chart: Chart) -> List<Plan> {
  proposals = navigator.propose(chart)
  Line.all.map(line => Plan.choose(routes(proposals[Int(line)], chart), line.usual_weeks))
}

fn quickest_hours(plan: Plan) -> Int { plan.routes.map(least_hours).min() else panic("it has one") }

// Few charts bring a service to the brink of another ship, so this looks at the hours as well.
test "no service needs more hours or ships than it would if every zone were of 10 knots" {
  set_time_limit(4m)
  var navigator = Navigator(soundings()), dice = random.new(each(0..4))
  for _ in 0..25 {
    var marks = Marks()
    scribble(edit marks, [:lane, :zone(:gentle), :zone(:slow)], edit dice)
    scribble(edit marks, [:zone(:gentle)], edit dice)
    chart = marks.to_chart(:spring_3_4)
    limits = chart.limits.map(limit => if limit == :gentle { Limit.slow } else { limit })
    strict_plans = plans(edit navigator, Chart { ..chart, limits })
    for i, plan in plans(edit navigator, chart) {
      expect plan.timetable.weeks <= strict_plans[i].timetable.weeks
      expect quickest_hours(plan) <= quickest_hours(strict_plans[i])
    }
  }
}

// Aurora's ways out and back, and its cost.
fn auroras_route(world: World) -> (List<Way>, Int) {
  (schedule_of(world, :aurora).ways, cost(world, :aurora))
}

test "Aurora stays in a lane that's slowed to 10 knots, unless that's too slow for its ships" {
  var world = opened()
  (from, to) = (vec2(800, 800), vec2(2500, 750))
  world.choose_ships(:aurora, 5)
  for pen in [Pen.lane, :zone(:slow)] {
    world.apply(straight(pen, from, to))
    expect auroras_route(world) == ([:lane, :lane], -159)
    expect schedule_of(world, :aurora).legs.map(leg => leg.knots) == ["8.0", "8.0"]
  }

  world.choose_ships(:aurora, 4)
  expect auroras_route(world) == ([:lane, :lane], -141)
  world.choose_ships(:aurora, 3)
  expect auroras_route(world) == ([:lane, :direct], 114)
  world.choose_ships(:aurora, none)
  expect auroras_route(world) == ([:direct, :direct], 613)
    and schedule_of(world, :aurora).weeks == 2
}

test "whatever the zones, a leg still has each track that it has without them" {
  set_time_limit(4m)
  var navigator = Navigator(soundings()), dice = random.new(each(0..4))
  for _ in 0..15 {
    var marks = Marks()
    scribble(edit marks, [:lane], edit dice)
    unzoned = navigator.propose(marks.to_chart(:spring_3_4)).flat_map(line => line)
    scribble(edit marks, [:zone(:gentle), :zone(:slow)], edit dice)
    for i, passage in navigator.propose(marks.to_chart(:spring_3_4)).flat_map(line => line) {
      expect unzoned[i].tracks.filter(track => not passage.tracks.has(track)).map(it => it.way)
        == []

      // The list of routes tells them apart by their ways alone.
      expect Set.of(passage.tracks.map(track => track.way.label)).size == passage.tracks.size
    }
  }
}

// Opens just the water where a zone would slow these ships, so that the rest lies hard by them.
fn spare(edit chart: Chart, timetable: Timetable) {
  for i, leg in timetable.route {
    for stretch in leg.course.stretches {
      Stretch { from, to, .. } = stretch
      for corner in [from, to, Point { x: from.x, y: to.y }, Point { x: to.x, y: from.y }] {
        if chart.limit_at(corner).pace > timetable.pace(i) { chart.limits[corner.cell()] = :open }
      }
    }
  }
}

test "zones that wouldn't slow a service on its route never make it pay more" {
  set_time_limit(4m)
  line = Line.all[each(0..7)]
  var navigator = Navigator(soundings()), dice = random.new(Int(line))
  for i in 0..12 {
    var marks = Marks()
    scribble(edit marks, [:lane], edit dice)
    weeks = line.usual_weeks + i % 4
    unzoned = plan_on(marks.to_chart(:spring_3_4), edit navigator, line, weeks).timetable

    scribble(edit marks, [:zone(:gentle), :zone(:slow)], edit dice)
    var chart = marks.to_chart(:spring_3_4)
    spare(edit chart, unzoned)
    zoned = plan_on(chart, edit navigator, line, weeks).timetable
    expect zoned.weeks == weeks and zoned.cost() <= unzoned.cost()
  }
}

fn plan_on(chart: Chart, edit navigator: Navigator, line: Line, weeks: Weeks) -> Plan {
  Plan.choose(routes(navigator.propose(chart)[Int(line)], chart), weeks)
}

test "what's proposed doesn't depend on which lanes the navigator remembers" {
  fresh = Navigator(soundings())
  var navigator = copy fresh, marks = Marks(), dice = random.new(1)
  for i in 0..8 {
    if i == 5 { marks = Marks() }
    scribble(edit marks, if i % 2 == 0 { [Pen.lane] } else { [Pen.zone(:gentle)] }, edit dice)
    chart = marks.to_chart(:spring_3_4)
    var unused = copy fresh
    expected = unused.propose(chart)

    // The navigator has the last chart's lanes the first time, and this one's the second.
    for _ in 0..2 { expect navigator.propose(chart) == expected }
  }
}
