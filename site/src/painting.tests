// Strokes on the page, and what it then says.
import shading { vec2 }
import test_tabs { css }
import ./app
import ./helpers/strokes { band_north, band_south }
import ./helpers/watching { Watch }

with test_tabs

test "the example in README.md runs as it's shown" {
  set_time_limit(4m)
  var watch = Watch(has_gpu: false)
  (width, height) = each((1344, 740), (1920, 1000))
  watch.tab.resize(width, height)

  // Measuring the chart moves the test to a real browser, where the brush has its true size.
  expect watch.lens().size.y == F32(height)
  watch.press("p")
  watch.stand_down_volunteers()
  watch.let_news_go()
  expect watch.ships_and_fuel() == ["18", "+1%"]

  watch.tab_to_chart()
  watch.press("shift+left", times: 50)
  watch.press("enter")
  watch.press("shift+right", times: 100)
  watch.press("enter")
  expect watch.news()
    == ["Meridian and Clipper each add a ship. Albatross, Zephyr and Petrel detour."]
  expect watch.ships_and_fuel() == ["20 +2", "−10%"]

  watch.tab.click("Meridian")
  expect watch.tab.texts(css(".open .fleet")) == ["3 ships (+1)"]
  expect watch.tab.texts(css(".legs td:nth-child(5)")) == ["12.9", "13.4", "13.8"]
  watch.tab.click("Undo")
  expect watch.ships_and_fuel() == ["18", "+1%"]
}

test "Meridian takes a wide lane past a 14 knot zone, and compares it with just one other route" {
  set_time_limit(4m)
  var watch = Watch.paused()
  watch.let_news_go()
  watch.draw(:gentle, vec2(1900, 1700), vec2(2100, 1500))
  watch.tab.click("Meridian")
  expect watch.news() == ["Meridian takes a lane. Zephyr and Petrel detour."]
  expect watch.tab.texts(css(".open .heading > :not(svg)")) == ["Meridian", "lane", "2 ships"]

  taken: List<Text> = ["direct, wide lane, direct", "5,491", "$761k"]
  expect watch.tab.texts(css(".routes td")) == taken + ["direct, direct, direct", "5,472", "$778k"]
  expect watch.tab.texts(css(".routes .taken")) == taken
}

test "a stroke of 149 miles makes no lane and no change to undo, and one of 151 miles does" {
  set_time_limit(4m)
  var watch = Watch.paused()
  watch.draw(:lane, vec2(900, 760), vec2(1049, 760))
  expect watch.twin.marks.lanes.size == 1 and watch.tab.is_disabled("Undo")
  watch.draw(:lane, vec2(900, 760), vec2(1051, 760))
  expect watch.twin.marks.lanes.size == 2 and not watch.tab.is_disabled("Undo")
}

// Drags a band of 10 knots, and doesn't let go.
fn hold_a_band(watch: Watch) {
  watch.tab.click("10 knots")
  watch.point_at(band_north)
  watch.tab.pointer_down()
  watch.point_at(band_south)
}

test "Escape in the middle of a stroke closes the open service, and the stroke is still painted" {
  set_time_limit(4m)
  watch = Watch.paused()
  watch.tab.click("Aurora")
  hold_a_band(watch)
  expect watch.tab.texts(css(".open b")) == ["Aurora"]
  watch.tab.press("escape")
  expect watch.tab.texts(css(".open b")) == [] and watch.ships_and_fuel() == ["18", "+1%"]
  watch.tab.pointer_up()
  expect watch.ships_and_fuel() == ["19 +1", "−1%"]
}

test "a stroke keeps the limit that it began with, though the tool is changed before it ends" {
  set_time_limit(4m)
  watch = Watch.paused()
  hold_a_band(watch)
  watch.tab.press("3")
  watch.tab.pointer_up()
  expect watch.tab.attribute("14 knots", "aria-pressed") == "true"
  expect watch.ships_and_fuel() == ["19 +1", "−1%"]

  var fresh = Watch.paused()
  fresh.draw_band(tool: :gentle)
  expect fresh.ships_and_fuel() == ["18", "+3%"]
}
