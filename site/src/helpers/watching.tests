// Helpers for the tests that look at the page. A test can't see the page's own world, so it keeps a
// twin, moves that on in step with the page, and asks it where to look.
import shading { Vec2, vec2 }
import test_tabs { BrowserTab, TestColor, css, open_blank_tab, wait }
import ../draw/lens { Lens }
import ../rules/zones { Period }
import ../sea/world { World }
import ../ui/hand { Tool, brush_radius }
import ./strokes { band_north, band_south, straight }

pub const canvas = css("canvas")

// At ten frames a second, each frame is 42 minutes at sea.
const frame = 100ms
const frame_seconds = 2520

pub data Watch { tab: BrowserTab, twin: World, period: Period = :all_year }

pub fn Watch.new(has_gpu: Bool = true) -> Watch {
  tab = open_blank_tab()
  if has_gpu { tab.add_gpu() }
  tab.resize(1216, 640)
  tab.set_frame_rate(10)
  tab.visit("/")
  wait(frame * 2)
  var twin = World()
  for _ in 0..2 { twin.advance(frame_seconds) }
  Watch { tab, twin }
}

// The page as it opens, paused, with the volunteers stood down. In this window, the brush's radius
// is 115 miles.
pub fn Watch.paused(has_gpu: Bool = false) -> Watch {
  var watch = Watch(has_gpu: has_gpu)
  watch.tab.set_gpu_drawing(false)
  watch.tab.click("Pause")
  watch.stand_down_volunteers()
  watch.tab.resize(1344, 740)
  wait(200ms)
  watch
}

pub fn Watch.stand_down_volunteers(edit self) {
  @tab.click("Volunteer watchers paint zones too")
  @twin.set_watchers(false)
}

pub fn Watch.run_unseen(edit self, frames: Int) {
  @tab.set_gpu_drawing(false)
  wait(frame * frames)
  for _ in 0..frames { @twin.advance(frame_seconds) }
}

// Only the last frame is drawn, since drawing is slow in a test.
pub fn Watch.run(edit self, frames: Int) {
  @run_unseen(frames - 1)
  @tab.set_gpu_drawing(true)
  wait(frame)
  @twin.advance(frame_seconds)
}

// The view of the whole ocean.
pub fn Watch.lens(self) -> Lens {
  box = @tab.bounding_box(canvas)
  Lens.fitting(vec2(F32(box.width), F32(box.height)))
}

pub fn Watch.pixel_of(self, place: Vec2) -> Vec2 { @lens().pixel_of(place) }

pub fn Watch.color_at(self, place: Vec2) -> TestColor {
  pixel = @pixel_of(place)
  @tab.color_at(canvas, F64(pixel.x), F64(pixel.y))
}

pub fn is_open_sea(color: TestColor) -> Bool { color.r < 40 and color.r < color.g < color.b < 130 }

pub fn Watch.is_clear_of_wakes(self, place: Vec2) -> Bool {
  @twin.traffic.vessels.all(vessel => {
    (vessel.at - place).length() > 80
      and vessel.wake.all(ripple => (ripple.at - place).length() > 55)
  })
}

pub fn Watch.is_clear(self, place: Vec2) -> Bool {
  @twin.whales.all(whale => (whale.at - place).length() > 80) and @is_clear_of_wakes(place)
}

pub fn Watch.point_at(self, place: Vec2) {
  pixel = @pixel_of(place)
  @tab.point_at(canvas, F64(pixel.x), F64(pixel.y))
}

pub fn Watch.set_period(edit self, period: Period) {
  place = period.fortnight().map(fortnight => Int(fortnight) + 2) else 1
  @tab.click(css("[role=tab]:nth-child({place})"))
  @period = period
}

// Drags a tool across the page, and makes the same stroke in the twin.
pub fn Watch.draw(edit self, tool: Tool, from: Vec2, to: Vec2) {
  @tab.set_gpu_drawing(false)
  @tab.click(tool.label)
  @point_at(from)
  @tab.pointer_down()
  @point_at(to)
  @tab.pointer_up()

  pen = tool.pen else panic("it draws")
  @twin.apply(straight(pen, from, to, radius: brush_radius(@lens()), period: @period))
}

pub fn Watch.draw_band(edit self, tool: Tool = :slow) { @draw(tool, band_north, band_south) }

pub fn Watch.press(self, key: Str, times: Int = 1) {
  for _ in 0..times { @tab.press(key) }
}

// Goes round the page by Tab, as someone with no mouse would.
pub fn Watch.tab_to_chart(self) {
  for _ in 0..40 {
    @tab.press("tab")
    if @tab.is_focused(canvas) { break }
  }

  expect @tab.is_focused(canvas)
}

pub fn Watch.period_shown(self) -> List<Text> { @tab.texts(css("[aria-selected=true] .dates")) }

pub fn Watch.estimate(self) -> List<Text> { @tab.texts(css(".estimate")) }

// The words of each toast, without its button.
pub fn Watch.news(self) -> List<Text> {
  wait(300ms)
  @tab.texts(css(".toast")).map(toast => toast.replace(" ×", ""))
}

pub fn Watch.let_news_go(self) {
  wait(7s)
  expect @tab.count(css(".toast")) == 0
}

// The panel's figures for Ships and Fuel, once they've caught up with the world.
pub fn Watch.ships_and_fuel(self) -> List<Text> {
  wait(300ms)
  @tab.texts(css(".figures dd"))[1..].reversed()
}

// The mean color of a few pixels in a row, which evens out hatching and ripples.
pub fn Watch.shade_at(self, place: Vec2) -> TestColor {
  colors = List.filled_by(6, i => @color_at(place + vec2(F32(i) * 8 - 20, 0)))
  TestColor {
    r: colors.sum(color => color.r) / 6,
    g: colors.sum(color => color.g) / 6,
    b: colors.sum(color => color.b) / 6,
    a: 255,
  }
}
