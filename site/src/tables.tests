// An open service's two tables have to show whole. A test's browser has no scroll bars that take up
// room, so an upright window that's narrower by their width stands in for one that has.
import shading { vec2 }
import test_tabs { BrowserTab, css, wait }
import ./app
import ./planning { opened }

with test_tabs

// The panel's and the list of routes' scroll bars are 15 pixels each.
const scroll_bars = 30
const panel_width = 320

fn scrolls_sideways(tab: BrowserTab) -> Bool {
  [".legs", ".routes", "aside"].any(part => tab.overflows_horizontally(css(part)))
}

test "a long list of routes shows the whole of Petrel's cost, with or without scroll bars" {
  set_time_limit(8m)

  // With no GPU, the page's notice would be in the way of a click.
  var watch = opened(has_gpu: true)
  for (x, y) in [(1300, 750), (850, 1300), (1800, 1900), (2100, 2200), (2150, 950)] {
    watch.draw(:slow, vec2(F32(x), F32(y)), vec2(F32(x), F32(y)))
  }

  tab = watch.tab
  tab.click("Petrel")
  wait(300ms)
  for (width, height) in [(1344, 740), (640, 360), (360, 740), (panel_width - scroll_bars, 740)] {
    tab.resize(width, height)
    expect tab.texts(css(".routes td:last-child .taken")) == ["$1,079k"]
    expect tab.texts(css(".routes th:last-child")) == ["Cost"] and not scrolls_sideways(tab)
  }
}
