// What the services make of the navigator's tracks, where a missing one would cost a ship or money.
import shading { Vec2, vec2 }
import ../rules/zones { Choice }
import ../ui/news { Situation }
import ../ui/schedule { RouteRow, Schedule }
import ../ui/summary { estimate_for }
import ./changeovers { run_to }
import ../rules/course { hour }
import ./lines { Line }
import ./marks { Pen, Stroke }
import ./sailings { opened }
import ./world { World }

// The brush is as it is in a window of 1344 by 740.
pub fn draw(edit world: World, pen: Pen, from: Vec2, to: Vec2, choice: Choice = :all_year) {
  var stroke = Stroke(pen, from, 115, choice: choice)
  stroke.extend(to)
  world.apply(stroke)
}

pub fn schedule(world: World, line: Line) -> Schedule {
  Schedule.of(line, world.shipping.services[Int(line)], world.shipping.now)
}

// In thousands of dollars.
fn cost(world: World, line: Line) -> Int {
  schedule(world, line).routes.first_where(route => route.is_taken)?.cost else panic("it has one")
}

test "Meridian keeps two ships under a 14 knot stroke, as it does when that's 10 knots" {
  var world = opened()
  if each(true, false) { world.choose_ships(:meridian, 2) }
  draw(edit world, :zone(:gentle), vec2(600, 900), vec2(1100, 1400))
  expect schedule(world, :meridian).weeks == 2 and world.shipping.ship_count() == 18
  expect cost(world, :meridian) <= 888

  before = Situation.of(world)
  draw(edit world, :zone(:slow), vec2(600, 900), vec2(1100, 1400))
  expect not Situation.of(world).news_since(before).contains("ship")
}

test "Clipper and Aurora keep two ships under 14 knot strokes, all year or in a fortnight" {
  (line, from, to) = each(
    (Line.clipper, vec2(1900, 700), vec2(3000, 1800)),
    (Line.aurora, vec2(300, 1000), vec2(2700, 500)),
  )
  var all_year = opened(), planned = opened()
  draw(edit all_year, :zone(:gentle), from, to)
  expect schedule(all_year, line).weeks == 2

  draw(edit planned, :zone(:gentle), from, to, choice: :during(:spring_5_6))
  expect estimate_for(:spring_5_6, planned).starts_with("Spring 5–6 would take 18 ships,")
  run_to(edit planned, 336 * hour)
  expect planned.shipping.chart == all_year.shipping.chart and planned.shipping.ship_count() == 18
}
