// The pointer or the keyboard on the chart, and the tool that it holds.
import shading { Vec2, vec2 }
import extra/gestures
import ../draw/lens { Lens }
import ../draw/overlay { Brush }
import ../draw/scene { Viewpoint }
import ../sea/marks { Pen, Stroke, lane_reach }
import ./session

// A tool with no pen moves the chart.
pub table Tool | label: Str | pen: Pen?            | tip: Str {
  look         | "Look"     | none                 | "Drag the chart, or click a ship to see its service"
  slow         | "10 knots" | some(:zone(:slow))   | "Paint a zone that's slow enough for whales"
  gentle       | "14 knots" | some(:zone(:gentle)) | "Paint a milder zone, which costs ships less time"
  lane         | "Lane"     | some(:lane)          | "Draw a lane. Ships earn a rebate for using it"
  eraser       | "Erase"    | some(:eraser)        | "Rub out zones and lanes"
}

pub fn brush_radius(lens: Lens) -> F32 { 115 * lens.enlargement() }

pub var tool = Tool.slow
pub var lens = Lens.fitting(vec2(1, 1))
var stroke: Stroke? = none
var pointers = gestures.Pointers.new()

// The pixel that a mouse is over, or that the keys have moved the brush to.
var hover: Vec2? = none

pub fn viewpoint() -> Viewpoint {
  brush = if @tool.pen is some(pen) and @hover is some(pixel) {
    radius = if pen is :lane { lane_reach } else { brush_radius(@lens) }
    Brush { at: @lens.place_under(pixel), radius }
  } else {
    none
  }

  fortnight = session.period.fortnight()
  Viewpoint { lens: @lens, stroke: @stroke, brush, open_line: session.open_line, fortnight }
}

pub fn pick_up(chosen: Tool) { @tool = chosen }

pub fn resize(size: Vec2) {
  if size != @lens.size { @lens = @lens.resized(size) }
}

fn pixel_of(event: PointerEvent) -> Vec2 { vec2(F32(event.x), F32(event.y)) }

fn stroke_from(pixel: Vec2, pen: Pen) -> Stroke {
  Stroke(pen, @lens.place_under(pixel), brush_radius(@lens), period: session.period)
}

// A second finger, or any button but the main one, moves the chart whatever the tool is.
pub fn press(event: PointerEvent) {
  @pointers.press(event)
  @stroke = if @pointers.count() == 1 and event.button == 0 and @tool.pen is some(pen) {
    stroke_from(pixel_of(event), pen)
  } else {
    none
  }
}

pub fn move(event: PointerEvent) {
  @hover = if event.touch { none } else { pixel_of(event) }
  motion = @pointers.move(event) else return
  if edit @stroke is some(made) {
    made.extend(@lens.place_under(pixel_of(event)))
  } else {
    follow(motion)
  }
}

pub fn lift(event: PointerEvent) {
  is_tap = @pointers.lift(event)
  if @stroke.take() is some(made) {
    session.finish(made)
  } else if is_tap {
    open_service_near(@lens.place_under(pixel_of(event)))
  }
}

pub fn cancel(event: PointerEvent) {
  @pointers.cancel(event)
  @stroke = none
}

pub fn leave() { @hover = none }

const key_pixels = 16

table arrow(key: Str) -> Vec2? {
  "ArrowLeft"  => some(vec2(-1, 0))
  "ArrowRight" => some(vec2(1, 0))
  "ArrowUp"    => some(vec2(0, -1))
  "ArrowDown"  => some(vec2(0, 1))
  else         => none
}

// While the chart has the focus, Shift with an arrow moves the brush, and Enter puts it down or
// lifts it.
pub fn press_key(event: KeyEvent) {
  if event.shift and arrow(event.key) is some(way) {
    event.prevent_default()
    pixel = (brush_pixel() + way * key_pixels).max(Vec2.zero()).min(@lens.size)
    @hover = pixel
    if edit @stroke is some(made) { made.extend(@lens.place_under(pixel)) }
  } else if event.key == "Enter" and not event.repeat {
    put_down_or_lift()
  } else {
    follow_key(event)
  }
}

// The keys that move the chart also work when nothing has the focus.
pub fn follow_key(event: KeyEvent) {
  if gestures.key(event, F64(@lens.size.x), F64(@lens.size.y)) is some(motion) { follow(motion) }
}

// A stroke goes on from its own end, even if the chart or the mouse has moved.
fn brush_pixel() -> Vec2 {
  if @stroke is some(made) and made.places.last() is some(end) { return @lens.pixel_of(end) }
  @hover else @lens.size / 2
}

fn put_down_or_lift() {
  if @stroke.take() is some(made) {
    session.finish(made)
  } else if @tool.pen is some(pen) {
    @stroke = stroke_from(brush_pixel(), pen)
  }
}

pub fn follow(motion: gestures.Motion) {
  to = vec2(F32(motion.x), F32(motion.y))
  @lens = @lens.moved(to - vec2(F32(motion.dx), F32(motion.dy)), to, F32(motion.scale))
}

pub fn zoom(growth: F64) {
  @lens = @lens.moved(@lens.size / 2, @lens.size / 2, F32(growth))
}

fn open_service_near(place: Vec2) {
  near = session.world.traffic.vessels.filter(
    vessel => (vessel.at - place).length() < 95 * @lens.enlargement()
  )
  session.set_open_line(near.min_by(vessel => (vessel.at - place).length())?.line)
}
