import shading { Vec2 }
import test_tabs { BrowserTab, TestColor, css, open_blank_tab, open_tab, wait }

with test_tabs

const canvas = css("canvas")

fn open_ocean() -> BrowserTab {
  tab = open_blank_tab()
  tab.add_gpu()
  tab.resize(896, 640)
  tab.set_frame_rate(10)
  tab.visit("/")
  wait(200ms)
  tab
}

fn color_at(tab: BrowserTab, place: Vec2) -> TestColor {
  box = tab.bounding_box(canvas)
  pixel = Lens.fitting(vec2(F32(box.width), F32(box.height))).pixel_of(place)
  tab.color_at(canvas, F64(pixel.x), F64(pixel.y))
}

test "the sea is blue and the land isn't, even after the GPU has been lost" {
  set_time_limit(2m)
  tab = open_ocean()
  for _ in 0..2 {
    (sea, island) = (color_at(tab, vec2(1900, 2480)), color_at(tab, vec2(1780, 1210)))
    expect sea.b > sea.g > sea.r
    expect island.g > island.b and island.r > 40
    tab.lose_gpu(missing_for: 1s)
    wait(2500ms)
  }
}

test "a browser with no GPU is told so" {
  expect open_tab("/").is_visible("This page needs WebGPU.")
}
