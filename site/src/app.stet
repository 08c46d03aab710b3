// The page: it moves the world on, and draws it on each frame.
import browser
import gpu
import graphics
import shading { vec2 }
import ./draw/lens { Lens }
import ./draw/scene { Scene }
import ./ui/session

var screen: HTMLCanvasElement? = none
var has_gpu: Bool? = none

// A browser may take its GPU away, as after a long sleep, and then have none for a while.
task find_gpu {
  loop {
    @has_gpu = await gpu.start()
    if @has_gpu == true {
      await gpu.lost()
      @has_gpu = none
    }

    await sleep(2s)
  }
}

task play {
  run while @has_gpu == true and @screen is some(canvas)

  var scene = Scene(Lens.fitting(vec2(1, 1)))
  var last_frame = await Window.next_frame()
  loop {
    now = await Window.next_frame()

    // A hidden tab gets no frames, so the gap is limited.
    session.pass_time(min(now - last_frame, 250.0) / 1000.0)
    last_frame = now
    graphics.resize_to_display(canvas)
    lens = Lens.fitting(vec2(F32(max(canvas.client_width, 1)), F32(max(canvas.client_height, 1))))
    scene.draw(canvas, session.world, lens, F32(now / 1000.0))
  }
}

view Page() {
  <main>
    <canvas role="img" aria-label="A chart of the ocean" on.mount={@screen = element}></canvas>
    if @has_gpu == false { <p>"This page needs WebGPU."</p> }
  </main>
}
