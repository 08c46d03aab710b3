// The pointer on the chart, and the tool that it holds.
import shading { Vec2, vec2 }
import ../draw/lens { Lens }
import ../draw/scene { Viewpoint }
import ../sea/marks { Pen, Stroke }
import ./session

pub table Tool | label: Str | tip: Str {
  slow         | "10 knots" | "Paint a zone that's slow enough for whales"
  gentle       | "14 knots" | "Paint a milder zone, which costs ships less time"
  lane         | "Lane"     | "Draw a lane. Ships earn a rebate for using it"
  eraser       | "Erase"    | "Rub out zones and lanes"
}

pub table pen_of(tool: Tool) -> Pen {
  :slow   => :zone(:slow)
  :gentle => :zone(:gentle)
  :lane   => :lane
  :eraser => :eraser
}

pub fn brush_radius(lens: Lens) -> F32 { 115 * lens.enlargement() }

pub var tool = Tool.slow
pub var stroke: Stroke? = none
pub var lens = Lens.fitting(vec2(1, 1))

pub fn viewpoint() -> Viewpoint {
  Viewpoint { lens: @lens, stroke: @stroke, selected: session.selected }
}

pub fn pick_up(chosen: Tool) { @tool = chosen }

pub fn resize(size: Vec2) {
  if size != @lens.size { @lens = Lens.fitting(size) }
}

fn place_of(event: PointerEvent) -> Vec2 { @lens.place_under(vec2(F32(event.x), F32(event.y))) }

pub fn press(event: PointerEvent) {
  @stroke = Stroke(pen_of(@tool), place_of(event), brush_radius(@lens))
}

pub fn move(event: PointerEvent) {
  if edit @stroke is some(made) { made.extend(place_of(event)) }
}

pub fn lift() {
  if @stroke.take() is some(made) { session.finish(made) }
}

pub fn cancel() { @stroke = none }
