// The page: it steps the world 60 times a second, and draws it on each frame.
import browser
import gpu
import graphics
import ./draw/scene { Scene }
import ./sim/world { World, step_seconds }

var screen: HTMLCanvasElement? = none
var has_gpu: Bool? = none

// A browser may take its GPU away, as after a long sleep, and then have none for a while.
task find_gpu {
  loop {
    @has_gpu = await gpu.start()
    if @has_gpu == true {
      await gpu.lost()
      @has_gpu = none
    }

    await sleep(2s)
  }
}

// Nothing is kept on the GPU from one frame to the next, so the lake just waits while there's none.
task play {
  run while @screen is some(canvas)

  var world = World(), scene = Scene(world)
  var last_frame = await Window.next_frame(), unspent = step_seconds / 4.0
  loop {
    now = await Window.next_frame()

    // A hidden tab gets no frames, so the gap is limited.
    seconds = min((now - last_frame) / 1000.0, 4.0 * step_seconds)
    last_frame = now
    if @has_gpu != true { continue }

    unspent += seconds
    while unspent >= step_seconds {
      world.step()
      scene.step(world)
      unspent -= step_seconds
    }

    graphics.resize_to_display(canvas)
    scene.draw(canvas, world)
  }
}

view Page() {
  <main>
    <canvas role="img" aria-label="A cutaway lake" on.mount={@screen = element}></canvas>
    if @has_gpu == false { <p>"This page needs WebGPU."</p> }
  </main>
}
