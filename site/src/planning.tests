// The calendar on the page, and what it says. These need no GPU.
import shading { vec2 }
import test_tabs { css, wait }
import ./app
import ./helpers/strokes { band_north }
import ./helpers/watching { Watch }
import ./rules/fortnight { Fortnight }
import ./rules/zones { Period }

with test_tabs

fn zoned(watch: Watch) -> List<Text> { watch.tab.texts(css(".dates.zoned")) }

test "the calendar opens on All year, offers twelve fortnights, and choosing changes nothing" {
  set_time_limit(4m)
  var watch = Watch.paused()
  names = ["Spring", "Summer", "Autumn", "Winter"].flat_map(
    season => ["1–2", "3–4", "5–6"].map(weeks => "{season} {weeks}")
  )
  expect watch.tab.texts(css(".dates")) == ["All year"] + names
  expect watch.period_shown() == ["All year"] and zoned(watch) == []
  expect watch.tab.texts(css(".dates.today")) == ["Spring 3–4"]
  for i, fortnight in Fortnight.all {
    watch.set_period(:during(fortnight))
    expect watch.period_shown() == [names[i]] and watch.ships_and_fuel() == ["18", "+1%"]
  }

  expect watch.tab.is_disabled("Undo")
  watch.draw_band()
  expect watch.tab.is_visible("Winter 5–6 (has zones)")
  watch.tab.reload()
  expect watch.period_shown() == ["All year"] and zoned(watch) == []
}

test "the estimate keeps up with each change while the clock is paused, and the figures wait" {
  set_time_limit(4m)
  var watch = Watch.paused()
  expect watch.estimate() == []
  watch.set_period(:during(:spring_5_6))
  unpainted: List<Text> = ["Spring 5–6 would take 18 ships, with fuel at +1%."]
  expect watch.estimate() == unpainted
  watch.draw_band()
  expect watch.estimate() == ["Spring 5–6 would take 19 ships, with fuel at −1%."]
  expect watch.ships_and_fuel() == ["18", "+1%"]
  watch.tab.click("Undo")
  expect watch.estimate() == unpainted

  // A lane is for all year, so the figures follow it too.
  watch.draw(:lane, vec2(900, 760), vec2(2000, 760))
  fuel = watch.ships_and_fuel()[1]
  expect fuel != "+1%"
    and watch.estimate() == ["Spring 5–6 would take 18 ships, with fuel at {fuel}."]
  watch.set_period(:all_year)
  expect watch.estimate() == []
}

test "the estimate for today's fortnight leaves out the volunteers' zones" {
  set_time_limit(4m)
  var watch = Watch(has_gpu: false)
  watch.set_period(:during(:spring_3_4))
  expect watch.ships_and_fuel() == ["18", "+4%"]
  expect watch.estimate() == ["Spring 3–4 would take 18 ships, with fuel at +1%."]
}

test "a fortnight's zones come into force with the usual news, and that isn't a change to undo" {
  set_time_limit(4m)
  var watch = Watch.paused()
  watch.set_period(:during(:spring_5_6))
  watch.draw_band()
  expect watch.ships_and_fuel() == ["18", "+1%"] and zoned(watch) == ["Spring 5–6"]
  watch.tab.click("Fast forward")
  wait(11s)
  expect watch.ships_and_fuel() == ["18", "+1%"]
    and not watch.tab.has_text(css(".toasts"), "Meridian")
  wait(1s)
  expect watch.ships_and_fuel() == ["19 +1", "−1%"]
  expect watch.tab.has_text(css(".toasts"), "Meridian adds a ship.")
  expect watch.tab.texts(css(".dates.today")) == ["Spring 5–6"]

  wait(12s)
  expect watch.ships_and_fuel() == ["18", "+1%"]
    and watch.tab.texts(css(".dates.today")) == ["Summer 1–2"]
  watch.set_period(:all_year)
  watch.tab.click("Undo")
  expect watch.period_shown() == ["Spring 5–6"]
    and zoned(watch) == []
    and watch.tab.is_disabled("Undo")
}

test "Erase and Clear take what the period has, and Undo returns to that period" {
  set_time_limit(4m)
  var watch = Watch.paused()
  for fortnight in [Fortnight.spring_3_4, :spring_5_6] {
    watch.set_period(:during(fortnight))
    watch.draw_band()
  }

  watch.set_period(:all_year)
  watch.draw_band(tool: :eraser)
  expect watch.ships_and_fuel() == ["19 +1", "−1%"]
  watch.set_period(:during(:spring_3_4))
  watch.draw_band(tool: :eraser)
  expect watch.ships_and_fuel() == ["18", "+1%"] and zoned(watch) == ["Spring 5–6"]
  watch.set_period(:during(:spring_5_6))
  expect watch.estimate() == ["Spring 5–6 would take 19 ships, with fuel at −1%."]
  watch.set_period(:during(:autumn_1_2))
  watch.tab.click("Undo")
  expect watch.period_shown() == ["Spring 3–4"] and watch.ships_and_fuel() == ["19 +1", "−1%"]

  watch.set_period(:during(:spring_5_6))
  expect watch.tab.attribute("Clear", "data-tip") == "Clear the zones of Spring 5–6"
  watch.tab.click("Clear")
  expect watch.ships_and_fuel() == ["19 +1", "−1%"] and zoned(watch) == ["Spring 3–4"]
  watch.tab.click("Undo")
  watch.set_period(:all_year)
  watch.tab.click("Clear")
  expect watch.ships_and_fuel() == ["18", "0%"] and zoned(watch) == []
  for fortnight in Fortnight.all {
    watch.set_period(:during(fortnight))
    expect watch.estimate() == ["{fortnight.label()} would take 18 ships, with fuel at 0%."]
  }

  watch.tab.click("Undo")
  expect watch.ships_and_fuel() == ["19 +1", "−1%"] and zoned(watch) == ["Spring 3–4", "Spring 5–6"]
  expect watch.period_shown() == ["All year"] and watch.tab.texts(css(".tag")).has("lane")
}

test "Undo returns to the period that each kind of change was made in" {
  set_time_limit(8m)
  var watch = Watch.paused()
  periods = [Period.all_year, :during(:spring_3_4), :during(:winter_5_6)]
  labels: List<Text> = ["All year", "Spring 3–4", "Winter 5–6"]
  watch.tab.click("Aurora")
  for i, period in periods {
    watch.set_period(period)
    watch.draw_band()
    watch.draw(:eraser, band_north, band_north)
    watch.draw_band(tool: :lane)
    watch.tab.click("Clear")
    watch.tab.click("{3 + i}")
  }

  for label in labels.reversed() {
    for _ in 0..5 {
      watch.set_period(:during(:autumn_1_2))
      watch.tab.click("Undo")
      expect watch.period_shown() == [label]
    }
  }

  expect watch.tab.is_disabled("Undo") and watch.ships_and_fuel() == ["18", "+1%"]
}

test "a stroke goes to the period that was chosen when it began, by the mouse or the keys" {
  set_time_limit(4m)
  var watch = Watch.paused()
  watch.set_period(:during(:summer_1_2))
  watch.point_at(vec2(1000, 1000))
  watch.tab.pointer_down()
  watch.tab.press("]")
  watch.tab.pointer_up()
  expect watch.period_shown() == ["Summer 3–4"] and zoned(watch) == ["Summer 1–2"]

  watch.tab_to_chart()
  for key in ["enter", "]", "shift+right", "enter"] { watch.tab.press(key) }
  expect watch.period_shown() == ["Summer 5–6"] and zoned(watch) == ["Summer 1–2", "Summer 3–4"]
  watch.tab.press("control+z")
  expect watch.period_shown() == ["Summer 3–4"] and zoned(watch) == ["Summer 1–2"]
}

test "a zone on land marks its fortnight as having zones, and takes no ship or fuel" {
  set_time_limit(4m)
  var watch = Watch.paused()
  watch.set_period(:during(:spring_5_6))
  watch.draw(:slow, vec2(20, 1900), vec2(20, 1900))
  expect zoned(watch) == ["Spring 5–6"]
  expect watch.estimate() == ["Spring 5–6 would take 18 ships, with fuel at +1%."]
}

test "the keys go through the calendar, and round from one end to the other" {
  set_time_limit(4m)
  watch = Watch.paused()
  watch.tab.press("[")
  expect watch.period_shown() == ["Winter 5–6"]
  watch.tab.press("]")
  expect watch.period_shown() == ["All year"]

  watch.tab.focus("How it works")
  for key in ["tab", "right", "right"] { watch.tab.press(key) }
  expect watch.period_shown() == ["Spring 3–4"]
}

test "on a phone, either way up, all of the calendar and the figures show without scrolling" {
  set_time_limit(4m)
  var watch = Watch.paused()
  for (width, height) in [(640, 360), (360, 740), (320, 568)] {
    watch.tab.resize(width, height)
    panel = watch.tab.bounding_box(css("aside"))
    for fortnight in Fortnight.all {
      watch.set_period(:during(fortnight))
      expect watch.period_shown() == [fortnight.label()]
      box = watch.tab.bounding_box(css("[aria-selected=true]"))
      expect box.width >= 24 and box.height >= 24
      expect panel.x <= box.x and box.x + box.width <= F64(width) and panel.y <= box.y
      expect not watch.tab.overflows_horizontally(css("[aria-selected=true]"))
    }

    box = watch.tab.bounding_box(css(".figures"))
    expect box.y + box.height <= F64(height) and not watch.tab.overflows_horizontally(css("aside"))
  }
}

test "the key and the help explain the calendar" {
  set_time_limit(4m)
  tab = Watch.paused().tab
  for words in ["planned and not in force", "Where a herd is expected", "Today's fortnight"] {
    expect tab.has_text(css(".legend"), words)
  }

  tab.press("?")
  for words in ["the lowest limit wins", "The estimate", "Go on in the calendar"] {
    expect tab.has_text(css("dialog"), words)
  }
}
