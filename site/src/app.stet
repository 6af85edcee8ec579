// The page: it runs the world, and draws it on each frame.
import browser
import gpu
import graphics
import ./draw/picture { Painter }
import ./world { World }

var screen: HTMLCanvasElement? = none
var has_gpu: Bool? = none

// A browser may take its GPU away, as after a long sleep, and then have none for a while.
task find_gpu {
  loop {
    @has_gpu = await gpu.start()
    if @has_gpu == true {
      await gpu.lost()
      @has_gpu = none
    }

    await sleep(2s)
  }
}

task play {
  run while @screen is some(canvas)

  var world = World(), painter: Painter? = none
  var last_frame = await Window.next_frame()
  loop {
    now = await Window.next_frame()

    // A hidden tab gets no frames, so the gap is limited.
    seconds = F32(min(now - last_frame, 250.0) / 1000.0)
    last_frame = now

    // The painter's textures go with the GPU, but the ink is safe in the world.
    if @has_gpu != true {
      painter = none
      continue
    }

    if painter is none { painter = Painter() }
    graphics.resize_to_display(canvas)
    world.resize(F32(max(canvas.width, 1)) / F32(max(canvas.height, 1)))
    world.advance(seconds)
    if edit painter is some(working) { working.draw(world, canvas) }
  }
}

view Page() {
  <main class="dark">
    <div class="stage">
      <canvas
        role="img"
        aria-label="A train of inked rollers prints sheets of stamps."
        on.mount={@screen = element}
      ></canvas>
      if @has_gpu == false { <p class="alert">"This page needs WebGPU."</p> }
    </div>
  </main>
}
