// Draws one frame, from the sea floor up.
import browser
import graphics as g
import shading { black }
import ../sea/world { World }
import ./lens { Lens }
import ./routes
import ./ships
import ./terrain { Terrain }
import ./wakes
import ./water
import ./whales

// All that's kept on the GPU. It can be made again at any time, so a lost GPU loses nothing.
pub type Scene { terrain: Terrain }

pub fn Scene.new(lens: Lens) -> Scene { Scene { terrain: Terrain(1, 1, lens) } }

// `time` is in seconds of watching, and goes on while the world is paused.
pub fn Scene.draw(edit self, canvas: HTMLCanvasElement, world: World, lens: Lens, time: F32) {
  var frame = g.Frame.new(canvas)
  @terrain.follow(frame.width, frame.height, lens)
  ground = @terrain.texture
  frame.render_to_screen(black, (edit pass) => {
    pass.camera = lens.camera()
    pass.fill(pixel => water.surface(pixel.sample(ground, pixel.uv), pixel.position_2d(), time))
    whales.draw_grounds(edit pass, world.whales, time)
    routes.draw(edit pass, world.shipping, lens, time)
    whales.draw(edit pass, world.whales, lens)
    wakes.draw(edit pass, world.traffic.vessels, lens)
    ships.draw_ports(edit pass, lens)
    ships.draw(edit pass, world.traffic.vessels, lens)
  })
}
