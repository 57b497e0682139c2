// The page: it keeps the cave's time, and draws it on each frame.
import browser
import gpu
import graphics
import widgets/toasts
import widgets/tooltips
import ./actions
import ./draw/scene
import ./hand
import ./panel
import ./world

var screen: HTMLCanvasElement? = none
var has_gpu: Bool? = none

// A browser may take its GPU away, as after a long sleep, and then have none for a while.
task find_gpu {
  loop {
    @has_gpu = await gpu.start()
    if @has_gpu == true {
      await gpu.lost()
      @has_gpu = none
    }

    await sleep(2s)
  }
}

task play {
  run while @has_gpu == true and @screen is some(canvas)

  var last_frame = await Window.next_frame()
  loop {
    now = await Window.next_frame()

    // A hidden tab gets no frames, so the gap is limited.
    world.pass_time(min(now - last_frame, 250.0) / 1000.0)
    last_frame = now
    graphics.resize_to_display(canvas)
    world.resize(F64(canvas.client_width), F64(canvas.client_height))
    scene.draw(
      canvas,
      world.cave,
      F32(world.phase),
      world.falls,
      world.viewport.camera(),
      scene.Highlights {
        route: hand.route,
        ringed: hand.ringed,
        outlined: hand.outlined,
        cursor: hand.cursor,
      },
    )
  }
}

view Page() {
  <main class="dark" on.keydown={actions.press_key(event)}>
    <canvas
      role="img"
      aria-label="A cheese cave in section. Shuttles carry wheels from a dairy to galleries in the rock, and ripe ones up to a shop."
      on.mount={@screen = element}
      on.pointerdown={hand.press(event)}
      on.pointermove={hand.move(event)}
      on.pointerup={hand.lift(event)}
      on.pointercancel={hand.cancel(event)}
      on.pointerenter={hand.enter(event)}
      on.pointerleave={hand.leave()}
      on.wheel={hand.scroll(event)}
    ></canvas>
    <panel.Heading/>
    <panel.Controls/>
    <toasts.ToastList/>
    <tooltips.Tooltips/>
    if @has_gpu == false { <p class="alert no-gpu">"This page needs WebGPU."</p> }
  </main>
}
