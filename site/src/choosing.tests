// Choosing a service's ships on the page, and what it then says. These need no GPU.
import shading { vec2 }
import test_tabs { css, wait }
import ./app
import ./helpers/watching { Watch }
import ./sea/lines { Line }

with test_tabs

fn choose_ships(watch: Watch, line: Line, ships: Str) {
  if watch.tab.attribute(line.label, "aria-expanded") != "true" { watch.tab.click(line.label) }
  watch.tab.click(ships)
}

fn pressed(watch: Watch) -> List<Text> { watch.tab.texts(css(".chooser [aria-pressed=true]")) }

// The services that the list marks as not on "Auto".
fn marked(watch: Watch) -> List<Text> {
  watch.tab.texts(css(".heading:has(.setting) :is(b, .setting)"))
}

fn expect_news(watch: Watch, words: Str) {
  expect watch.news().any(told => told.starts_with(words))
}

test "a service offers Auto and four numbers, and a choice takes effect while paused, with news" {
  set_time_limit(4m)
  watch = Watch.paused()
  watch.let_news_go()
  watch.tab.click("Petrel")
  expect watch.tab.texts(css(".chooser button")) == ["Auto", "4", "5", "6", "7"]
  watch.tab.click("Meridian")
  expect watch.tab.texts(css(".chooser button")) == ["Auto", "2", "3", "4", "5"]
  expect pressed(watch) == ["Auto"] and marked(watch) == []

  watch.tab.click("3")
  expect_news(watch, "Meridian adds a ship.")
  expect pressed(watch) == ["3"] and watch.ships_and_fuel() == ["19 +1", "−9%"]
  expect watch.tab.texts(css(".legs td:nth-child(3)")) == ["124", "103", "211"]
  expect watch.tab.texts(css(".legs td:nth-child(5)")) == ["12.0", "12.4", "12.9"]
  expect watch.tab.texts(css(".open .fleet")) == ["3 ships (+1)"]

  watch.tab.click("Auto")
  expect_news(watch, "Meridian gives up a ship.")
  expect pressed(watch) == ["Auto"]
    and marked(watch) == []
    and watch.ships_and_fuel() == ["18", "+1%"]
}

test "Undo takes back choices of ships and strokes in order" {
  set_time_limit(4m)
  var watch = Watch.paused()
  choose_ships(watch, :meridian, "4")
  expect watch.ships_and_fuel() == ["20 +2", "−12%"]
  watch.draw_band()
  expect watch.ships_and_fuel() == ["20 +2", "−4%"]
  choose_ships(watch, :meridian, "Auto")
  expect watch.ships_and_fuel() == ["19 +1", "−1%"]
  for (ships, fuel, on) in [("20 +2", "−4%", "4"), ("20 +2", "−12%", "4"), ("18", "+1%", "Auto")] {
    watch.tab.click("Undo")
    expect watch.ships_and_fuel() == [ships, fuel] and pressed(watch) == [on]
  }

  expect watch.tab.is_disabled("Undo")
}

test "Undo keeps the last 100 changes, and no more" {
  set_time_limit(8m)
  watch = Watch.paused()
  choose_ships(watch, :meridian, "3")
  for i in 0..100 {
    watch.tab.click(if i % 2 == 0 { "4" } else { "5" })
  }

  for _ in 0..99 { watch.tab.click("Undo") }
  expect not watch.tab.is_disabled("Undo")
  watch.tab.click("Undo")
  expect watch.tab.is_disabled("Undo") and pressed(watch) == ["3"]
  expect watch.ships_and_fuel() == ["19 +1", "−9%"]
}

test "the estimate follows a choice of ships, and its Undo" {
  set_time_limit(4m)
  var watch = Watch.paused()
  watch.set_period(:during(:spring_5_6))
  watch.draw_band()
  choose_ships(watch, :aurora, "3")
  expect watch.estimate() == ["Spring 5–6 would take 20 ships, with fuel at −10%."]
  expect watch.ships_and_fuel() == ["19 +1", "−6%"]
  watch.set_period(:all_year)
  watch.tab.click("Undo")
  expect watch.period_shown() == ["Spring 5–6"]
  expect watch.estimate() == ["Spring 5–6 would take 19 ships, with fuel at −1%."]
}

test "Clear leaves the numbers alone, and a reload puts every service back on Auto" {
  set_time_limit(4m)
  watch = Watch.paused()
  choose_ships(watch, :aurora, "3")
  watch.tab.click("Clear")
  expect watch.ships_and_fuel() == ["19 +1", "−7%"] and marked(watch) == ["Aurora", "set to 3"]
  watch.tab.reload()
  expect watch.ships_and_fuel()[0] == "18" and marked(watch) == []
}

test "the usual number is marked in the list, makes no news, and is one change to undo" {
  set_time_limit(4m)
  watch = Watch.paused()
  watch.let_news_go()
  for _ in 0..2 { choose_ships(watch, :meridian, "2") }
  watch.tab.click("Meridian")
  expect watch.news() == [] and watch.ships_and_fuel() == ["18", "+1%"]
  expect marked(watch) == ["Meridian", "set to 2"]
  expect watch.tab.attribute("Meridian", "aria-description") == "set to 2"
  watch.tab.click("Undo")
  expect marked(watch) == [] and watch.tab.is_disabled("Undo")
}

test "a service says why it runs more than its number, for just as long as it does" {
  set_time_limit(4m)
  var watch = Watch.paused()
  reason = css(".chooser [role=status]")
  choose_ships(watch, :meridian, "2")
  watch.draw_band()
  expect watch.ships_and_fuel() == ["19 +1", "−1%"] and pressed(watch) == ["2"]
  words = "With the zones in force, it found no route that keeps the port times with 2 ships"
  expect watch.tab.texts(reason) == ["{words}, so it runs 3."]
  watch.tab.click("Undo")
  expect watch.ships_and_fuel() == ["18", "+1%"] and not watch.tab.has_text(reason, "no route")

  watch.draw_band()
  for ships in ["5", "3", "Auto"] {
    watch.tab.click(ships)
    expect not watch.tab.has_text(reason, "no route")
  }
}

test "with only a keyboard, a service can be opened, and its ships chosen and taken back" {
  set_time_limit(4m)
  watch = Watch.paused()
  watch.tab.press_in("Meridian", "enter")
  for key in ["tab", "tab", "tab", "enter"] { watch.tab.press(key) }
  expect watch.ships_and_fuel() == ["19 +1", "−9%"] and watch.tab.is_focused("3")
  for key in ["tab", "space"] { watch.tab.press(key) }
  expect pressed(watch) == ["4"]
  watch.tab.press("control+z")
  expect pressed(watch) == ["3"]
}

test "on a phone, either way up, each number can be pressed, and the list's marks fit" {
  set_time_limit(4m)
  var watch = Watch.paused()
  watch.draw_band()
  watch.draw(:lane, vec2(2000, 1680), vec2(2600, 1600))
  for (width, height) in [(640, 360), (360, 740), (320, 568)] {
    watch.tab.resize(width, height)
    panel = watch.tab.bounding_box(css("aside"))
    for ships in ["Auto", "5", "4", "2", "3"] {
      choose_ships(watch, :meridian, ships)
      box = watch.tab.bounding_box(ships)
      expect pressed(watch) == [ships] and box.width >= 24 and box.height >= 24
      expect panel.x <= box.x and box.x + box.width <= F64(width)
    }

    // It has every tag, and an extra ship.
    wait(300ms)
    expect watch.tab.texts(css(".open .tag")) == ["detour", "lane", "set to 3"]
    expect not watch.tab.overflows_horizontally(css(".open .heading"))
    expect not watch.tab.overflows_horizontally(css("aside"))
  }
}

test "the help explains choosing ships" {
  set_time_limit(4m)
  tab = Watch.paused().tab
  tab.press("?")
  expect tab.has_text(css("dialog"), "Open a service to choose its ships")
}
