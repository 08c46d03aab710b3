// Draws one frame, from the sea floor up.
import browser
import graphics as g
import shading { Rgb, Rgba, Vec2, black, smoothstep }
import ../rules/fortnight { Fortnight }
import ../sea/forecast { forecast }
import ../sea/geography { CellKind }
import ../sea/lines { Line }
import ../sea/marks { Stroke }
import ../sea/world { World }
import ./lanes
import ./lens { Lens, chart_size }
import ./overlay { Brush }
import ./plane
import ./routes
import ./scraps { SplitZones }
import ./ships
import ./terrain { Terrain }
import ./wakes
import ./water
import ./whales

// What the person is looking at, and what they're in the middle of drawing. `fortnight` is
// the one that's chosen in the calendar.
pub data Viewpoint {
  lens: Lens,
  stroke: Stroke?,
  brush: Brush?,
  open_line: Line?,
  fortnight: Fortnight?,
}

// All that's kept on the GPU. It can be made again at any time, so a lost GPU loses nothing.
// `time` is in seconds of watching, and goes on while the world is paused.
pub type Scene { terrain: Terrain, cell_kinds: List<CellKind>, time: F32 = 0 }

pub fn Scene.new(lens: Lens) -> Scene {
  Scene { terrain: Terrain(1, 1, lens), cell_kinds: geography.cell_kinds() }
}

pub fn Scene.draw(
  edit self,
  canvas: HTMLCanvasElement,
  world: World,
  view: Viewpoint,
  seconds: F32,
) {
  @time += seconds
  var frame = g.Frame.new(canvas)
  @terrain.follow(frame.width, frame.height, view.lens)
  in_force = SplitZones.of(world.shipping.chart.limits, @cell_kinds)
  planned = @planned_zones(world, view.fortnight)
  blurred =
    overlay.blur_in_force(edit frame, in_force.shaded, world.risk.stains, view.stroke, seconds)
  blurred_plans = planned.map(zones => overlay.blur_planned(edit frame, zones.shaded))
  (terrain_texture, lens, time) = (@terrain.texture, view.lens, @time)
  frame.render_to_screen(black, (edit pass) => {
    pass.camera = lens.camera()
    pass.fill(pixel => {
      texel = pixel.sample(terrain_texture, pixel.uv)
      backdrop(texel, blurred, pixel.position_2d(), lens, time)
    })

    if blurred_plans is some(plans) {
      pass.fill_with_alpha(:alpha, pixel => {
        at = pixel.position_2d()
        ink = overlay.planned_ink(plans, at, lens)
        ink.rgb().with_alpha(ink.a * charted(pixel.sample(terrain_texture, pixel.uv), at, lens))
      })
    }

    whales.draw_grounds(edit pass, world.whales, time)
    if view.fortnight is some(fortnight) {
      whales.draw_forecast(edit pass, forecast(fortnight, world.shipping.now), lens)
    }

    lanes.draw(edit pass, world.marks.lanes + drafted_lanes(view.stroke), lens)
    routes.draw(edit pass, world.shipping, view.open_line, lens, time)
    whales.draw(edit pass, world.whales, lens)
    wakes.draw(edit pass, world.traffic.vessels, lens)
    whales.draw_alarms(edit pass, world.risk.alarms, world.whales, lens)
    ships.draw_ports(edit pass, lens)
    ships.draw(edit pass, world.traffic.vessels, lens)
    plane.draw(edit pass, world.watchers, lens)

    // These are so small that a ship or a whale would hide them.
    scraps.draw(edit pass, in_force, false, lens)
    if planned is some(zones) { scraps.draw(edit pass, zones, true, lens) }
    if view.brush is some(brush) { overlay.draw_brush(edit pass, brush, lens) }
  })
}

// The chosen fortnight's zones, unless they're in force.
fn Scene.planned_zones(self, world: World, chosen: Fortnight?) -> SplitZones? {
  fortnight = try chosen
  if fortnight == Fortnight.at(world.shipping.now) { return none }
  SplitZones.of(world.marks.zones.layer(:during(fortnight)).value, @cell_kinds)
}

// `texel` is the terrain's at this place. What's beyond the chart is left in shadow.
fn backdrop(texel: Rgba, blurred: g.Texture, at: Vec2, lens: Lens, time: F32) -> Rgb {
  surface = water.surface(texel, at, time)
  shaded = surface.mix(overlay.tint(surface, blurred, at, lens), charted(texel, at, lens))
  shaded * (1 - smoothstep(-120, 420, miles_beyond(at)) * 0.72)
}

// Nothing is shaded on land, or beyond the chart. The terrain's alpha is the miles offshore.
fn charted(texel: Rgba, at: Vec2, lens: Lens) -> F32 { lens.cover(max(miles_beyond(at), -texel.a)) }

fn miles_beyond(at: Vec2) -> F32 {
  past_edges = (at - chart_size / 2).abs() - chart_size / 2
  max(past_edges.x, past_edges.y)
}

fn drafted_lanes(stroke: Stroke?) -> List<List<Vec2>> {
  if stroke is some(made) and made.pen is :lane { [made.as_lane()] } else { [] }
}
