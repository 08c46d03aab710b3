import shading { Vec2, direction }
import test_tabs { BoundingBox, TestColor, css, open_tab, wait }
import ./draw/lens { Lens }
import ./draw/ships
import ./helpers/watching { Watch, canvas, is_open_sea }
import ./rules/zones { Period }
import ./sea/forecast { Outline, forecast }
import ./sea/geography { middle_of, place_of }
import ./sea/lines { Line, Port }

with test_tabs

test "the sea is blue and the land isn't, even after the GPU has been lost" {
  set_time_limit(8m)
  watch = Watch()
  for _ in 0..2 {
    island = watch.color_at(vec2(1780, 1210))
    expect is_open_sea(watch.color_at(vec2(330, 1850)))
    expect island.g > island.b and island.r > 40
    watch.tab.lose_gpu(missing_for: 1s)
    wait(2500ms)
  }
}

test "a browser with no GPU is told so" {
  expect open_tab("/").is_visible("This page needs WebGPU.")
}

test "each port is lit" {
  set_time_limit(8m)
  watch = Watch()
  for port in Port.all { expect watch.color_at(port.town).r > 240 }
}

test "ships are where their voyages put them, in their lines' colors, with a white bridge astern" {
  set_time_limit(8m)
  var watch = Watch()
  watch.run(40)
  at_sea = watch.twin.traffic.vessels.filter(vessel => vessel.knots > 0)
  expect at_sea.size >= 10
  for vessel in at_sea {
    if at_sea.count(other => (other.at - vessel.at).length() < 110) > 1 { continue }
    (hold, bridge) =
      (watch.color_at(vessel.at), watch.color_at(vessel.at - direction(vessel.heading) * 37))
    expect min(bridge.r, min(bridge.g, bridge.b)) > 150
    if vessel.line == :meridian { expect hold.r > hold.g > hold.b + 40 }
    if vessel.line == :aurora { expect hold.b > hold.g > hold.r + 30 }
  }
}

test "a route is dotted in its line's color" {
  set_time_limit(8m)
  watch = Watch()
  leg = watch.twin.shipping.services[Int(Line.monsoon)].plan.timetable.route[2]
  colors = leg.course.points()[40..70].map(point => watch.color_at(place_of(point)))
  expect colors.count(color => color.r > color.g) >= 3 and colors.count(is_open_sea) >= 3
}

test "a fast ship's wake is redder than a slower one's" {
  set_time_limit(8m)
  var watch = Watch()
  watch.run(40)
  vessels = watch.twin.traffic.vessels
  ripples = vessels
    .flat_map(vessel => vessel.wake.filter(ripple => ripple.age < 8))
    .filter(ripple => vessels.all(vessel => (vessel.at - ripple.at).length() > 75))
  slowest = ripples.min_by(ripple => (ripple.knots - 16).abs()) else panic("ships are at sea")
  fastest = ripples.max_by(ripple => ripple.knots) else panic("ships are at sea")
  (slow, fast) = (watch.color_at(slowest.at), watch.color_at(fastest.at))
  expect slow.r > 170 and slow.g > 140 and slow.b < 130
  expect fast.r > 170 and fast.g < 120 and fast.b < 90
}

test "whales are pale shapes where the herds are, in water that glows" {
  set_time_limit(8m)
  var watch = Watch()
  watch.run(40)
  whales = watch.twin.whales.filter(whale => watch.is_clear_of_wakes(whale.at))
  expect whales.size >= 25
  for whale in whales {
    color = watch.color_at(whale.at)
    expect color.r > 70 and color.b > 140
  }

  // A body is far longer than it's wide, so this finds it only if it lies the way that it swims.
  heads = whales.map(whale => watch.color_at(whale.at + direction(whale.heading) * 22))
  expect heads.all(color => color.r > 60 and color.b > 120)

  // The water beside a whale is brighter than it was before the herd came, or will be after.
  beside = whales.map(whale => whale.at + direction(whale.heading).perpendicular() * -45)
  with_whales = beside.sum(place => watch.color_at(place).b)
  watch.run(700)
  expect with_whales > beside.sum(place => watch.color_at(place).b) + 15 * beside.size
}

// No route or whale comes this way in the first days.
const quiet_water = vec2(380, 1850)

test "zones are shaded in their own colors, and can be erased, undone and cleared" {
  set_time_limit(8m)
  var watch = Watch()
  (west, east) = (quiet_water, vec2(3200, 2000))
  (bare_west, bare_east) = (watch.shade_at(west), watch.shade_at(east))
  expect watch.tab.is_disabled("Undo")
  watch.draw(:slow, west - vec2(90, 0), west + vec2(90, 0))
  watch.draw(:gentle, east - vec2(90, 0), east + vec2(90, 0))
  watch.run(1)
  (slow, gentle) = (watch.shade_at(west), watch.shade_at(east))
  expect slow.g > bare_west.g + 12 and slow.r < bare_west.r + 12
  expect gentle.g > bare_east.g + 8 and gentle.r > bare_east.r + 20

  // The brush reaches 123 miles each way.
  for side in [vec2(0, 1), vec2(0, -1)] {
    expect watch.shade_at(east + side * 80).r > 40 and watch.shade_at(east + side * 165).r < 30
  }

  watch.draw(:eraser, west - vec2(90, 0), west + vec2(90, 0))
  watch.run(1)
  expect watch.shade_at(west).g < bare_west.g + 6 and not is_open_sea(watch.shade_at(east))

  watch.tab.click("Undo")
  watch.run(1)
  expect watch.shade_at(west).g > bare_west.g + 12

  watch.tab.click("Clear")
  watch.run(1)
  expect watch.shade_at(west).g < bare_west.g + 6 and is_open_sea(watch.shade_at(east))
}

test "a stroke shows while it's being made, and a lane stays when it's done" {
  set_time_limit(8m)
  var watch = Watch()
  watch.point_at(quiet_water)
  watch.tab.pointer_down()
  watch.run(1)
  expect watch.shade_at(quiet_water).r > 50
  watch.tab.pointer_up()

  watch.tab.set_gpu_drawing(false)
  watch.tab.click("Lane")
  watch.point_at(vec2(1000, 1750))
  watch.tab.pointer_down()
  watch.point_at(vec2(1400, 1750))
  watch.run(1)
  expect watch.shade_at(vec2(1150, 1725)).r > 40
  watch.tab.pointer_up()
  watch.run(1)
  expect watch.shade_at(vec2(1150, 1725)).r > 40 and is_open_sea(watch.shade_at(vec2(1050, 1850)))
}

// A fresh part of a wake that was made at ten knots, and isn't under a ship.
fn slow_ripple(watch: Watch) -> Vec2? {
  vessels = watch.twin.traffic.vessels
  vessels
    .flat_map(vessel => vessel.wake.filter(ripple => ripple.knots == 10 and ripple.age < 14))
    .map(ripple => ripple.at)
    .last_where(at => vessels.all(vessel => (vessel.at - at).length() > 75))
}

test "a ship leaves a sea-green wake in a slow zone" {
  set_time_limit(8m)
  var watch = Watch()
  watch.draw(:slow, vec2(1300, 300), vec2(1300, 2100))
  watch.draw(:slow, vec2(2300, 300), vec2(2300, 2100))
  while slow_ripple(watch) is none { watch.run_unseen(5) }
  watch.run(1)
  wake = watch.color_at(slow_ripple(watch) else panic("it lasts"))
  expect wake.g > 190 and wake.b > 170 and wake.r < 110
}

test "the water is stained pink where the risk has been greatest" {
  set_time_limit(8m)
  watch = Watch()
  stains = watch.twin.risk.stains
  cells = List.filled_by(stains.size, cell => cell).filter(cell => watch.is_clear(middle_of(cell)))
  worst = cells.max_by(cell => stains[cell]) else panic("some water is clear")
  shade = watch.shade_at(middle_of(worst))
  expect shade.r > shade.g + 30 and shade.b > shade.g
}

test "a ring marks a whale that a fast ship has just missed" {
  set_time_limit(8m)
  var watch = Watch()
  while not watch.twin.risk.alarms.any(alarm => 1 < alarm.age < 2) { watch.run_unseen(1) }
  watch.run(1)
  alarm = watch.twin.risk.alarms.first_where(alarm => 1.5 < alarm.age < 3) else panic("it lasts")
  whale = watch.twin.whales[alarm.whale]
  radius = 80 * (0.25 + (alarm.age / 12).sqrt() * 0.75)
  ring = List.filled_by(16, i => watch.color_at(whale.at + direction(F32(i) * 0.39) * radius))
  expect ring.count(color => color.r > 170 and color.b > color.g + 25) >= 6
}

test "the watchers' plane is seen in the air, and their zone on the water" {
  set_time_limit(8m)
  watch = Watch()
  watchers = watch.twin.watchers
  plane = watch.color_at(watchers.plane_at)
  expect watchers.flight is not :grounded and plane.r > 230 and plane.g > 230

  around = List.filled_by(24, i => watchers.zones[0].from + direction(F32(i)) * 130)
  colors = around.filter(place => watch.is_clear(place)).map(place => watch.shade_at(place))
  expect colors.size >= 2 and colors.all(color => color.g > 60)
}

test "a chosen service's route is a solid line, and the track that it turned down is dashed" {
  set_time_limit(8m)
  var watch = Watch()
  watch.draw(:slow, vec2(1100, 560), vec2(1400, 560))
  watch.tab.click("Aurora")
  watch.run(1)
  plan = watch.twin.shipping.services[Int(Line.aurora)].plan
  taken =
    plan.timetable.route[0].course.points()[24..36].map(point => watch.color_at(place_of(point)))
  direct = plan.routes[0][0].course.points()[24..36].map(point => watch.color_at(place_of(point)))
  expect taken.all(color => color.r > 200 and color.b < 110)
  expect 2 <= direct.count(color => color.r > 110 and color.b > 130) <= 10
}

test "the chart zooms in and out, and the labels go with it" {
  set_time_limit(8m)
  var watch = Watch()
  expect watch.tab.texts(css(".port")) == Port.all.map(port => Text(port.label))
  expect watch.tab.texts(css(".herd")).has("humpback whales")

  // The button zooms about the middle of the canvas, so the town goes twice as far from there.
  (middle, town) = (vec2(448, 320), watch.pixel_of(Port.coralie.town))
  watch.tab.set_gpu_drawing(true)
  watch.tab.click("Zoom in")
  watch.run(1)
  moved = middle + (town - middle) * 2
  expect watch.tab.color_at(canvas, F64(moved.x), F64(moved.y)).r > 240
  label = watch.tab.bounding_box(css(".port", text: "Coralie"))
  expect (label.x + label.width / 2 - F64(moved.x)).abs() < 2 and 0 < label.y - F64(moved.y) < 15

  watch.tab.set_gpu_drawing(false)
  for _ in 0..8 { watch.tab.scroll_by(canvas, 0.0, 120.0) }
  watch.run(1)
  expect watch.tab.is_disabled("Zoom out")
}

// A window of 1400 by 850, whose canvas has its middle at (540, 425), after two presses of Zoom in.
fn zoomed_in() -> Watch {
  var watch = Watch()
  watch.tab.set_gpu_drawing(false)
  watch.tab.resize(1400, 850)
  watch.run_unseen(2)
  for _ in 0..2 { watch.tab.click("Zoom in") }
  watch.run_unseen(1)
  watch
}

test "Halfway's name is just above its marker when the chart is zoomed in" {
  set_time_limit(8m)
  var watch = zoomed_in()
  watch.run(1)
  middle = vec2(540, 425)
  town = middle + (watch.pixel_of(Port.halfway.town) - middle) * 4

  // The marker's edge is a dark ring, and its glow is outside that.
  eastward = List.filled_by(24, i => watch.tab.color_at(canvas, F64(town.x) + F64(i), F64(town.y)))
  radius = eastward.find_last_where(color => color.r < 60) else panic("it has a ring")
  expect eastward[0].r > 240 and radius == 14
  label = watch.tab.bounding_box(css(".port", text: "Halfway"))
  expect 1 < F64(town.y) - F64(radius) - (label.y + label.height) < 6
}

test "the arrows move a zoomed view when the chart has the focus" {
  set_time_limit(8m)
  var watch = zoomed_in()
  before = watch.tab.bounding_box(css(".port", text: "Halfway"))
  watch.tab.press_in(canvas, "left")
  watch.run_unseen(1)
  expect (watch.tab.bounding_box(css(".port", text: "Halfway")).x - before.x - 108).abs() < 0.1
}

test "a zoomed view keeps its zoom and its middle when the window is made shorter" {
  set_time_limit(8m)
  var watch = zoomed_in()
  names = ["Halfway", "Coralie"]
  before = names.map(name => watch.tab.bounding_box(css(".port", text: name)))
  watch.tab.resize(1400, 840)
  watch.run_unseen(2)

  // The middle of the canvas has moved up by five pixels, and so has all that's on it.
  for i, name in names {
    label = watch.tab.bounding_box(css(".port", text: name))
    expect (label.x - before[i].x).abs() < 0.1 and (label.y - before[i].y + 5).abs() < 0.1
  }
}

// The pixels between a label and something round that's drawn above or below it.
fn gap(label: BoundingBox, at: Vec2, miles: F32, lens: Lens) -> F64 {
  (label.y + label.height / 2 - F64(lens.pixel_of(at).y)).abs()
    - label.height / 2
    - F64(miles / lens.scale)
}

test "in any window and at any zoom, a label is close to its port or ship, and doesn't touch it" {
  set_time_limit(8m)
  var watch = Watch()
  watch.run_unseen(1)
  watch.tab.click("Aurora")
  for (width, height) in [(360, 740), (1400, 850), (2560, 1440)] {
    watch.tab.resize(width, height)
    watch.run_unseen(2)
    var lens = watch.lens()
    for _ in 0..4 {
      for port in Port.all {
        label = watch.tab.bounding_box(css(".port", text: port.label))
        expect 1 < gap(label, port.town, ships.marker_radius(lens), lens) < 8
      }

      ship = watch.twin.traffic.vessels[0]
      label = watch.tab.bounding_box(css(".herd + .speed"))
      expect 1 < gap(label, ship.at, ships.half_length(lens), lens) < 8
      if lens.can_zoom_in() { watch.tab.click("Zoom in") }
      lens = lens.moved(lens.size / 2, lens.size / 2, 2)
      watch.run_unseen(1)
    }

    watch.tab.click("Show all")
  }
}

test "a click on a ship opens its service, and shows its speed" {
  set_time_limit(8m)
  var watch = Watch()
  watch.run_unseen(1)
  ship = watch.twin.traffic.vessels.first_where(
    vessel => vessel.line == :clipper and vessel.knots > 0
  ) else panic("one is at sea")
  watch.tab.click("Look")
  watch.point_at(ship.at)
  watch.tab.pointer_down()
  watch.tab.pointer_up()
  expect watch.tab.texts(css(".open b")) == ["Clipper"] and watch.tab.is_disabled("Undo")
  expect watch.tab.texts(css(".speed")).has("{ship.knots.to_fixed(0)} knots")
}

test "a ship's speed is shown to drop when a zone is painted over it with the clock paused" {
  set_time_limit(8m)
  var watch = Watch()
  watch.run_unseen(20)
  watch.tab.click("Pause")
  watch.tab.click("Aurora")
  expect watch.tab.texts(css(".speed")) == ["in port", "17 knots"]
  watch.draw(:slow, vec2(500, 560), vec2(3000, 560))
  wait(1s)
  expect watch.tab.texts(css(".speed"))[..2] == ["in port", "10 knots"]
}

test "after a band is painted and undone five times, both of Meridian's ships sail that week" {
  set_time_limit(8m)
  var watch = Watch()
  watch.tab.set_gpu_drawing(false)
  watch.tab.click("Pause")
  watch.stand_down_volunteers()
  for _ in 0..5 {
    watch.draw_band()
    wait(300ms)
    expect watch.tab.texts(css(".figures dd"))[2] == "19 +1"
    watch.tab.click("Undo")
  }

  watch.tab.click("Meridian")
  watch.tab.click("Pause")
  watch.run_unseen(120)
  expect watch.tab.texts(css(".date")) == ["Spring, week 3, Thursday"]
  expect watch.tab.texts(css(".speed")).sorted() == ["20 knots", "21 knots"]
}

test "a ring under the mouse shows the size of the brush" {
  set_time_limit(8m)
  var watch = Watch()
  watch.tab.set_gpu_drawing(false)
  watch.point_at(quiet_water)
  watch.run(1)
  ring = List.filled_by(24, i => watch.color_at(quiet_water + direction(F32(i)) * 123))
  expect ring.count(color => color.r > 80) >= 12 and is_open_sea(watch.color_at(quiet_water))
}

// The percentage of an outline's edge that's violet, where no ship, wake or whale is over it.
fn violet_round(watch: Watch, outline: Outline) -> Int {
  edge = List.filled_by(24, i => {
    var at = outline.middle()
    while outline.distance(at) < -4.5 { at += direction(F32(i) * 0.26) }
    at
  })

  colors = edge.filter(at => watch.is_clear(at)).map(at => watch.color_at(at))
  colors.count(color => color.b > 180 and color.b > color.r > color.g) * 100 / colors.size
}

fn expect_named(watch: Watch, outline: Outline) {
  label = watch.tab.bounding_box(css(".forecast", text: "{outline.species.label} Spring 3–4"))
  middle = watch.pixel_of(outline.middle())
  expect (label.x + label.width / 2 - F64(middle.x)).abs() < 1
  expect (label.y + label.height / 2 - F64(middle.y)).abs() < 1
}

test "a chosen fortnight has a named outline for each herd, which moves on when it has passed" {
  set_time_limit(8m)
  var watch = Watch()
  watch.tab.set_gpu_drawing(false)
  watch.set_period(:during(:spring_3_4))
  watch.run(1)
  this_years = forecast(:spring_3_4, watch.twin.shipping.now)
  expect watch.tab.count(css(".forecast")) == 4
  expect not watch.tab.texts(css(".herd")).has("blue whales")
  for outline in this_years {
    expect violet_round(watch, outline) >= 85
    expect_named(watch, outline)
  }

  watch.run(480)
  next_years = forecast(:spring_3_4, watch.twin.shipping.now)
  expect next_years != this_years and watch.tab.texts(css(".herd")).has("blue whales")
  for outline in next_years {
    expect violet_round(watch, outline) >= 85
    expect_named(watch, outline)
  }

  watch.set_period(:all_year)
  watch.run(1)
  expect watch.tab.count(css(".forecast")) == 0
  expect next_years.all(outline => violet_round(watch, outline) < 10)
}

// A square of pixels, which has room for just one cross or dash.
fn patch_at(watch: Watch, place: Vec2) -> List<TestColor> {
  corner = watch.pixel_of(place) - 6
  List.filled_by(144, i => {
    watch.tab.color_at(canvas, F64(corner.x) + F64(i % 12), F64(corner.y) + F64(i / 12))
  })
}

test "planned zones are marks on bare water while they're chosen, and are washes when in force" {
  set_time_limit(8m)
  var watch = Watch()
  watch.tab.set_gpu_drawing(false)
  watch.stand_down_volunteers()
  watch.run_unseen(460)
  (west, east) = (quiet_water, vec2(3200, 2000))
  watch.set_period(:during(:spring_5_6))
  watch.draw(:slow, west - vec2(90, 0), west + vec2(90, 0))
  watch.draw(:gentle, east - vec2(90, 0), east + vec2(90, 0))
  watch.run(1)
  (slow, gentle) = (patch_at(watch, west), patch_at(watch, east))
  crosses = slow.count(color => color.g > 130 and color.r < 80)
  dashes = gentle.count(color => color.g > 130 and color.r > color.b)
  expect crosses > dashes >= 4
  expect slow.count(is_open_sea) > 100 and gentle.count(is_open_sea) > 100

  watch.set_period(:during(:summer_1_2))
  watch.run(1)
  (bare_slow, bare_gentle) = (patch_at(watch, west), patch_at(watch, east))
  expect (bare_slow + bare_gentle).all(color => color.g < 130)

  // Once they're in force, they look the same whether they're chosen or not.
  watch.run_unseen(20)
  for period in [Period.during(:summer_1_2), :during(:spring_5_6), :all_year] {
    watch.set_period(period)
    watch.run(1)
    (slow_wash, gentle_wash) = (patch_at(watch, west), patch_at(watch, east))
    expect (slow_wash + gentle_wash).all(color => color.g < 130)
    expect slow_wash.sum(color => color.g) > bare_slow.sum(color => color.g) + 12 * 144
    expect gentle_wash.sum(color => color.r) > bare_gentle.sum(color => color.r) + 20 * 144
  }
}

test "the arrows choose in the calendar without moving a zoomed view" {
  set_time_limit(8m)
  var watch = zoomed_in()
  before = watch.tab.bounding_box(css(".port", text: "Halfway"))
  watch.tab.press_in("All year", "right")
  watch.run_unseen(1)
  expect watch.tab.attribute("Spring 1–2", "aria-selected") == "true"
  expect watch.tab.bounding_box(css(".port", text: "Halfway")) == before
}
