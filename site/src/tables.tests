// An open service's two tables have to show whole. A test's browser has no scroll bars that take up
// room, so an upright window that's narrower by their width stands in for one that has.
import shading { vec2 }
import test_tabs { BrowserTab, css, wait }
import ./app
import ./helpers/watching { Watch }
import ./sea/lines { Line }

with test_tabs

// The panel's and the list of routes' scroll bars are 15 pixels each.
const scroll_bars = 30
const panel_width = 320

fn scrolls_sideways(tab: BrowserTab) -> Bool {
  [".legs", ".routes", "aside"].any(part => tab.overflows_horizontally(css(part)))
}

test "a long list of routes shows the whole of Petrel's cost, with or without scroll bars" {
  set_time_limit(8m)

  // With no GPU, the page's notice would be in the way of a click.
  var watch = Watch.paused(has_gpu: true)
  for (x, y) in [(1300, 750), (850, 1300), (1800, 1900), (2100, 2200), (2150, 950)] {
    watch.draw(:slow, vec2(F32(x), F32(y)), vec2(F32(x), F32(y)))
  }

  tab = watch.tab
  tab.click("Petrel")
  wait(300ms)
  for (width, height) in [(1344, 740), (640, 360), (360, 740), (panel_width - scroll_bars, 740)] {
    tab.resize(width, height)
    expect tab.texts(css(".routes td:last-child .taken")) == ["$1,079k"]
    expect tab.texts(css(".routes th:last-child")) == ["Cost"] and not scrolls_sideways(tab)
  }
}

// These strokes bring long names of ways, routes that are too slow, and costs on both sides of
// zero.
test "every figure and heading of every service shows whole, in a panel of any width" {
  set_time_limit(4m)
  var watch = Watch.paused(), seen = Text()
  watch.draw(:lane, vec2(800, 800), vec2(2500, 750))
  watch.draw(:gentle, vec2(600, 900), vec2(1100, 1400))
  watch.draw(:gentle, vec2(1900, 700), vec2(3000, 1800))
  watch.draw(:slow, vec2(1800, 1900), vec2(2100, 2200))
  tab = watch.tab
  for line in Line.all {
    tab.click(line.label)
    if line == :aurora { tab.click("5") }
    wait(300ms)
    seen.add(tab.texts(css(".routes td")).join(" "))
    for width in [280, panel_width - scroll_bars, panel_width, 360 - scroll_bars, 760, 1344] {
      tab.resize(width, 800)
      expect not scrolls_sideways(tab)
      expect not tab.overflows_horizontally(css(".details :is(th, td)"))
    }
  }

  expect ["wide detour", "bent lane", "too slow", "−$", "$1,"].all(words => seen.contains(words))
}
