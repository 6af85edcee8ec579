// Runs the world and draws it on each frame. The world is too large to keep in a var, so the views
// send it orders and read its status.
import browser
import gpu
import graphics
import storage
import ./draw/picture { Painter }
import ./marking
import ./orders { Order }
import ./press { Stock }
import ./setup { Setup }
import ./status { Status }
import ./world { World }

// A hidden tab gets no frames, so no frame is taken to be longer than this.
const longest_frame_ms = 250.0
const ms_between_counts = 250.0

pub var has_gpu: Bool? = none
pub var status: Status? = none
pub var stock: Stock? = none
var waiting: List<Order> = []

// This is only read as the page opens, so that another tab's changes don't disturb this press.
live saved = storage.slot<Setup?>("setup", none, shows_notice: false)
pub live has_failed_to_save = @saved.has_failed

// A GPU can go and come back between two frames, so `has_gpu` alone can't say that it's a new one.
pub var gpus_lost = 0

// The views call `changes.send`, and not this.
pub fn enqueue(order: Order) {
  if @has_gpu == true { order.join(edit @waiting) }
}

// A browser may take its GPU away, as after a long sleep, and then have none for a while.
task find_gpu {
  loop {
    @has_gpu = await gpu.start()
    if @has_gpu == true {
      await gpu.lost()
      @has_gpu = none
      @gpus_lost += 1

      // The pointer isn't followed meanwhile, so the hand lets go and her change ends.
      @waiting.extend([:leave, :end_change])
    }

    await sleep(2s)
  }
}

pub fn play(canvas: HTMLCanvasElement) {
  var world = World(saved: @saved.value), painter: Painter? = none, losses_seen = 0
  var last_frame = await Window.next_frame(), next_count = 0.0
  loop {
    now = await Window.next_frame()
    seconds = F32(min(now - last_frame, longest_frame_ms) / 1000.0)
    last_frame = now

    // The painter's textures go with the GPU, but the ink is safe in the world.
    if losses_seen != @gpus_lost { (painter, losses_seen) = (none, @gpus_lost) }
    if @has_gpu != true { continue }

    graphics.resize_to_display(canvas)
    world.resize(F32(max(canvas.width, 1)) / F32(max(canvas.height, 1)))
    for order in replace(edit @waiting, []) { order.apply(edit world) }
    if world.history.take_unsaved() is some(changed) { @saved.set(changed) }
    world.advance(seconds)
    if painter is none { painter = Painter() }
    if edit painter is some(working) { working.draw(world, marking.stripe, canvas) }

    @status = Status.of(world)
    if now >= next_count {
      (@stock, next_count) = (world.shop.press.take_stock(), now + ms_between_counts)
    }
  }
}
