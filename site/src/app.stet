// The page: it moves the world on, and draws it on each frame.
import browser
import gpu
import graphics
import shading { vec2 }
import extra/gestures
import extra/zoomable/buttons
import widgets/toasts { ToastList }
import widgets/tooltips { Tooltips }
import ./draw/scene { Scene }
import ./ui/commands
import ./ui/hand
import ./ui/help { Help }
import ./ui/labels { Labels }
import ./ui/panel { Panel }
import ./ui/session
import ./ui/toolbar { Toolbar }

var screen: HTMLCanvasElement? = none
var has_gpu: Bool? = none

// A browser may take its GPU away, as after a long sleep, and then have none for a while.
task find_gpu {
  loop {
    @has_gpu = await gpu.start()
    if @has_gpu == true {
      await gpu.lost()
      @has_gpu = none
    }

    await sleep(2s)
  }
}

// The world keeps going while there's no GPU, and the scene is made again when one comes back.
task play {
  run while @screen is some(canvas)

  var scene: Scene? = none
  var last_frame = await Window.next_frame()
  loop {
    now = await Window.next_frame()

    // A hidden tab gets no frames, so the gap is limited.
    seconds = min(now - last_frame, 250.0) / 1000.0
    last_frame = now
    hand.resize(vec2(F32(max(canvas.client_width, 1)), F32(max(canvas.client_height, 1))))
    session.pass_time(seconds)

    scene = if @has_gpu == true { scene.take() else Scene(hand.lens) } else { none }
    if edit scene is some(shown) {
      graphics.resize_to_display(canvas)
      shown.draw(canvas, session.world, hand.viewpoint(), F32(seconds))
    }
  }
}

view Page() {
  <main class="dark" on.keydown={commands.press(event)}>
    <div class="ocean">
      <canvas
        role="application"
        tabindex="0"
        aria-label="A chart of an ocean, with ships and whales. Drag on it to paint slow zones and draw lanes, or use Enter, and Shift with the arrows."
        on.mount={@screen = element}
        on.keydown={hand.press_key(event)}
        on.pointerdown={hand.press(event)}
        on.pointermove={hand.move(event)}
        on.pointerup={hand.lift(event)}
        on.pointercancel={hand.cancel(event)}
        on.pointerleave={hand.leave()}
        on.contextmenu={event.prevent_default()}
        on.wheel.prevent={hand.follow(gestures.wheel(event, always_zooms: true))}
        class.looking={hand.tool is :look}
      ></canvas>
      if @has_gpu == false { <p class="no-gpu">"This page needs WebGPU."</p> }
      if @has_gpu == true { <Labels/> }
      <Toolbar/>
      <div class="zoom">
        <buttons.Buttons
          can_zoom_in={hand.lens.can_zoom_in()}
          can_zoom_out={hand.lens.can_zoom_out()}
          on.zoom={hand.zoom(value)}
        />
      </div>
    </div>
    <Panel/>
    if commands.shows_help { <Help/> }
    <Tooltips/>
    <ToastList/>
  </main>
}
