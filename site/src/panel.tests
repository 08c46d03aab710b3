// What the page says in words and figures. These need no GPU.
import shading { vec2 }
import test_tabs { BrowserTab, css, wait }
import ./app
import ./helpers/watching { Watch, canvas }
import ./sea/lines { Line }
import ./sea/marks { Marks }
import ./ui/hand { Tool }

with test_tabs

test "the figures follow the chart, and the watchers can be stood down" {
  set_time_limit(4m)
  var watch = Watch(has_gpu: false)
  watch.stand_down_volunteers()
  watch.tab.click("Clear")
  watch.twin.set_marks(Marks())
  watch.run_unseen(4)
  expect watch.tab.texts(css(".date")) == ["Spring, week 3, Monday"]
  expect watch.tab.texts(css(".figures dd"))[1..] == ["0%", "18"]

  // Two of the services that cross this band can't make up the time.
  for x in [1000, 1200, 1400] { watch.draw(:slow, vec2(F32(x), 200), vec2(F32(x), 1500)) }
  watch.run_unseen(40)
  expect watch.tab.texts(css(".date")) == ["Spring, week 3, Tuesday"]
  expect watch.tab.texts(css(".figures dd"))[2] == "20 +2"
  expect watch.twin.shipping.services.sum(service => service.fleet.size) == 20
  expect watch.tab.count(css(".history .actual")) == 6
  expect watch.tab.is_visible("Can you cut the risk by 75%, and add two ships at most?")
}

// One stroke, to and fro, that leaves no cell of the chart unpainted.
fn slow_the_whole_sea(watch: Watch) {
  watch.tab.click(Tool.slow.label)
  watch.point_at(vec2(100, 150))
  watch.tab.pointer_down()
  for y in 150..2600 by 150 {
    for x in [100, 3480] { watch.point_at(vec2(F32(x), F32(y))) }
  }

  watch.tab.pointer_up()
}

test "when a slowed sea is cleared, the panel says how many ships it took" {
  set_time_limit(4m)
  var watch = Watch(has_gpu: false)
  watch.tab.click("Pause")
  watch.stand_down_volunteers()
  slow_the_whole_sea(watch)
  watch.tab.click("Fast forward")
  wait(48s)
  watch.tab.click("Pause")
  watch.tab.click("Clear")
  wait(1s)
  figures = watch.tab.texts(css(".figures dd"))
  expect (figures[0], figures[2]) == ("−100%", "18") and watch.tab.count(css(".met")) == 0
  expect watch.tab.texts(css(".aim"))
    == ["The risk is down, but it took 15.0 more ships on average over these three weeks."]
}

test "a service opens to show its legs, and the routes that it compared, cheapest first" {
  set_time_limit(4m)
  var watch = Watch(has_gpu: false)
  watch.draw(:slow, vec2(1100, 560), vec2(1400, 560))
  watch.tab.click("Aurora")
  watch.run_unseen(3)
  expect watch.tab.texts(css(".open .heading > :not(svg)")) == ["Aurora", "detour", "2 ships"]
  expect watch.tab.texts(css(".services b")).size == 7

  plan = watch.twin.shipping.services[0].plan
  hours = plan.timetable.hours
  expect hours.sum() == 2 * 168 - 2 * 26
  expect watch.tab.texts(css(".legs td:nth-child(1)")) == ["Norhaven", "Kittiwake"]
  expect watch.tab.texts(css(".legs td:nth-child(3)")) == hours.map(count => "{count}")

  costs = plan.prices.filter_map(price => price).sorted().map(price => "${(price + 500) / 1000}k")
  expect costs.size == 3
  expect watch.tab.texts(css(".routes td:nth-child(3)")) == costs + ["too slow"]
  expect watch.tab.texts(css(".routes td:nth-child(1) .taken")) == ["detour, detour"]

  watch.tab.click("Aurora")
  expect watch.tab.count(css(".details")) == 0
}

// At 10 knots, a mile in a lane earns more than it burns.
fn slow_sea_with_a_lane() -> Watch {
  var watch = Watch(has_gpu: false)
  watch.tab.click("Pause")
  watch.stand_down_volunteers()
  slow_the_whole_sea(watch)
  watch.draw(:lane, vec2(505, 600), vec2(2990, 650))
  wait(1s)
  watch
}

test "a route whose rebate exceeds its fuel has a minus sign before the dollar sign" {
  set_time_limit(4m)
  tab = slow_sea_with_a_lane().tab
  tab.click("Aurora")
  expect tab.texts(css(".routes .taken")) == ["bent lane, bent lane", "5,169", "−$255k"]
}

test "each service's costs read back in order, on both sides of zero, and no figure has a hyphen" {
  set_time_limit(4m)
  tab = slow_sea_with_a_lane().tab
  var seen = List<Int>()
  for line in Line.all {
    tab.click(line.label)
    cells = tab.texts(css(".routes td:nth-child(3)")).filter(cell => cell != "too slow")
    costs = cells.map(cell => thousands_in(cell) else panic("{cell} isn't a cost"))
    expect costs == costs.sorted() and not tab.has_text(css("aside"), "-")
    seen.extend(costs)
  }

  expect seen.any(cost => cost < 0) and seen.any(cost => cost > 0)
}

fn thousands_in(cost: Str) -> Int? {
  if cost.strip_prefix("−") is some(rest) { return -(try thousands_in(rest)) }
  (try (try cost.strip_prefix("$")).strip_suffix("k")).replace(",", "").parse_digits(10)
}

test "there's news of what the services do, and of the watchers' zones" {
  set_time_limit(4m)
  var watch = Watch(has_gpu: false)
  watch.draw(:slow, vec2(1100, 560), vec2(1400, 560))
  watch.run_unseen(3)
  expect watch.tab.has_text(css(".toasts"), "Aurora detours.")
  watch.run_unseen(50)
  expect watch.tab.has_text(css(".toasts"), "Watchers declare a slow zone for the humpback whales.")
}

test "time can be paused and hurried, by the buttons or the keys" {
  set_time_limit(4m)
  tab = Watch(has_gpu: false).tab
  tab.click("Pause")
  wait(20s)
  expect tab.texts(css(".date")) == ["Spring, week 3, Monday"]
  tab.press("f")
  wait(3s)
  expect tab.texts(css(".date")) == ["Spring, week 3, Thursday"]
  tab.press("f")
  wait(3s)
  expect tab.texts(css(".date")) == ["Spring, week 3, Friday"]
}

test "the keys choose a tool, undo a stroke and open the help" {
  set_time_limit(4m)
  var watch = Watch(has_gpu: false)
  expect watch.tab.count(css(".hint")) == 1
  watch.draw(:slow, vec2(1100, 560), vec2(1400, 560))
  expect watch.tab.count(css(".hint")) == 0 and not watch.tab.is_disabled("Undo")
  watch.tab.press("control+z")
  expect watch.tab.is_disabled("Undo")
  watch.tab.press("4")
  expect watch.tab.attribute("Lane", "aria-pressed") == "true"
  watch.tab.press("?")
  expect watch.tab.has_text(css("dialog"), "it earns $80 a mile")
  watch.tab.click("Back to sea")
  expect watch.tab.count(css("dialog")) == 0
}

test "the toolbar and the panel fit a phone" {
  set_time_limit(4m)
  tab = Watch(has_gpu: false).tab
  tab.resize(360, 740)
  (toolbar, panel) = (tab.bounding_box(css(".toolbar")), tab.bounding_box(css("aside")))
  expect toolbar.x >= 0 and toolbar.x + toolbar.width <= 360
  expect toolbar.y + toolbar.height <= panel.y and panel.width == 360
}

fn expect_toolbar_within_chart(tab: BrowserTab) {
  (toolbar, chart) = (tab.bounding_box(css(".toolbar")), tab.bounding_box(canvas))
  expect chart.x <= toolbar.x and toolbar.x + toolbar.width <= chart.x + chart.width
  expect chart.y <= toolbar.y and toolbar.y + toolbar.height <= chart.y + chart.height
}

test "the toolbar fits a phone on its side, and each of its buttons can be pressed" {
  set_time_limit(4m)
  tab = Watch(has_gpu: false).tab
  tab.resize(640, 360)
  expect_toolbar_within_chart(tab)
  for tool in Tool.all {
    tab.click(tool.label)
    expect tab.attribute(tool.label, "aria-pressed") == "true"
  }

  tab.click("Clear")
  tab.click("Undo")
  expect tab.is_disabled("Undo")
}

test "in a window of any shape, the toolbar is within the chart, clear of the hint, and usable" {
  set_time_limit(4m)
  tab = Watch(has_gpu: false).tab
  tab.click("Pause")
  on_its_side = [480, 568, 600, 640, 667, 700, 740, 844, 940, 941, 1024].map(width => (width, 320))
  upright = [280, 320, 360, 760, 761].map(width => (width, 800))
  for (width, height) in on_its_side + upright {
    tab.resize(width, height)
    expect_toolbar_within_chart(tab)
    (toolbar, hint) = (tab.bounding_box(css(".toolbar")), tab.bounding_box(css(".hint")))
    expect hint.y + hint.height <= toolbar.y
    for label in Tool.all.map(tool => tool.label) + ["Undo", "Clear"] {
      button = tab.bounding_box(label)
      expect button.width >= 24 and toolbar.x <= button.x
      expect button.x + button.width <= toolbar.x + toolbar.width
      if not tab.is_disabled(label) { tab.click(label) }
    }
  }
}

test "the risk figure and a service's bar show what the world has worked out" {
  set_time_limit(4m)
  var watch = Watch(has_gpu: false)
  watch.run_unseen(240)
  watch.tab.click("Pause")
  wait(1s)
  change = watch.twin.risk.percent_change()
  expect change < -10 and watch.tab.texts(css(".risk")) == ["−{-change}%"]

  // Aurora's way is clear, so its bar has a span for each leg, and the first is the laden one.
  bar = "li:first-child .round-trip"
  expect watch.tab.count(css("{bar} .marker")) == 2
    and watch.tab.count(css("{bar} rect[fill]")) == 2
  hours = watch.twin.shipping.services[0].plan.timetable.hours[0]
  width = watch.tab.attribute(css("{bar} rect[fill][x='0']"), "width")?.to_float() else 0.0
  expect hours > 142 and (width - F64(hours) / 336 * 280).abs() < 1
}

// Each service's name, with its detours, lanes and ships.
fn headings(watch: Watch) -> List<Text> {
  wait(300ms)
  watch.tab.texts(css(".heading"))
}

test "Undo brings back a volunteers' zone that was erased, and leaves the stroke before it" {
  set_time_limit(4m)
  var watch = Watch(has_gpu: false)
  watch.tab.click("Pause")
  watch.draw(:slow, vec2(1100, 560), vec2(1400, 560))
  (before, theirs) = (headings(watch), watch.twin.watchers.zones[0].from)
  watch.draw(:eraser, theirs, theirs)
  expect headings(watch) != before
  watch.tab.click("Undo")
  expect headings(watch) == before
}

// The figures for fuel and ships, and each service's hours and speeds as its bar has them.
fn plans(watch: Watch) -> List<Text> {
  headings(watch) + watch.tab.texts(css(".figures dd")) + List.filled_by(7, i => {
    bar = css("li:nth-child({i + 1}) .round-trip rect[fill][x='0']")
    "{watch.tab.attribute(bar, "width") else ""} {watch.tab.attribute(bar, "fill") else ""}"
  })
}

test "Undo takes back any tool's stroke, over anyone's zone or lane, and nothing else" {
  set_time_limit(4m)
  var watch = Watch(has_gpu: false)
  watch.tab.click("Pause")
  opening = plans(watch)
  watch.draw(:gentle, vec2(1100, 560), vec2(1400, 560))
  watch.draw(:slow, vec2(1100, 1400), vec2(1400, 1400))
  before = plans(watch)
  places = [vec2(1300, 560), vec2(2300, 1100), watch.twin.watchers.zones[0].from]
  for tool in Tool.all.filter(tool => tool.pen is not none) {
    for place in places {
      watch.draw(tool, place, place + vec2(300, 100))
      watch.tab.click("Undo")
      expect plans(watch) == before
    }
  }

  for _ in 0..2 { watch.tab.click("Undo") }
  expect plans(watch) == opening and opening != before and watch.tab.is_disabled("Undo")
}

test "with only a keyboard, the chart can be zoomed and painted after a button has been used" {
  set_time_limit(4m)
  watch = Watch(has_gpu: false)
  watch.tab.press_in("Pause", "enter")
  watch.tab_to_chart()
  for key in ["+", "enter", "shift+right", "enter"] { watch.tab.press(key) }
  expect not watch.tab.is_disabled("Zoom out") and not watch.tab.is_disabled("Undo")
}

// The brush begins in the middle of the view, and each press moves it 64 miles in this window.
test "each tool does by the keyboard just what it does by the mouse" {
  set_time_limit(4m)
  var watch = Watch(has_gpu: false)
  tool = each(Tool.slow, Tool.gentle, Tool.lane, Tool.eraser)
  watch.tab.press_in("Pause", "enter")
  untouched = plans(watch)
  watch.tab.press_in(tool.label, "enter")
  watch.tab_to_chart()
  watch.press("shift+left", times: 4)
  watch.press("shift+down", times: 12)
  watch.press("shift+up")
  watch.press("enter")
  watch.press("shift+right", times: 14)
  watch.press("enter")
  by_keys = plans(watch)

  watch.press("control+z")
  expect by_keys != untouched and plans(watch) == untouched
  watch.draw(tool, vec2(1536, 2134), vec2(2432, 2134))
  expect plans(watch) == by_keys
}

test "the keyboard can reach everything that has a tip" {
  set_time_limit(4m)
  tab = Watch(has_gpu: false).tab
  expect tab.count(css("[data-tip]")) >= 14
  expect tab.count(css("[data-tip]:not(button, [tabindex='0'])")) == 0
}
