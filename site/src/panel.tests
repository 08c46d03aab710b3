// What the page says in words and figures. These need no GPU.
import shading { vec2 }
import test_tabs { css }
import ./app
import ./watching { Watch }

with test_tabs

test "the figures follow the chart, and the watchers can be stood down" {
  set_time_limit(4m)
  var watch = Watch(has_gpu: false)
  watch.tab.click("Volunteer watchers paint zones too")
  watch.twin.set_watchers(false)
  watch.run_unseen(4)
  expect watch.tab.texts(css(".date")) == ["Spring, week 3, Monday"]
  expect watch.tab.texts(css(".figures dd"))[1..] == ["0%", "18"]

  // Two of the services that cross this band can't make up the time.
  for x in [1000, 1200, 1400] { watch.draw(:slow, vec2(F32(x), 100), vec2(F32(x), 1500)) }
  watch.run_unseen(40)
  expect watch.tab.texts(css(".date")) == ["Spring, week 3, Tuesday"]
  expect watch.tab.texts(css(".figures dd"))[2] == "20 +2"
  expect watch.twin.shipping.services.sum(service => service.fleet.size) == 20
  expect watch.tab.count(css(".history .actual")) == 6
  expect watch.tab.is_visible("Can you cut the risk by 75%, and add two ships at most?")
}
