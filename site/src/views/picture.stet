// The canvas, which passes the pointer on to the world. The keyboard has a pointer of its own.
import browser
import shading { Vec2, vec2 }
import ../changes { send }
import ../engine
import ../orders { Order }

// An arrow key goes this many cells, without Shift and with it.
const short_step: F32 = 2
const long_step: F32 = 16

// A device is a mouse, a pen or one finger.
type Source = device(id: Int) | keys

pub view Picture() {
  // Only the latest to press is followed, or a stroke would zigzag between two.
  var pressed: Source? = none

  // Where the keyboard's pointer is, from (0, 0) to (1, 1).
  var aim = vec2(0.5, 0.5)
  var shows_aim = false

  fn press(source: Source, at: Vec2) {
    (@pressed, @shows_aim) = (source, source == :keys)
    send(:press(at))
  }

  fn follow(source: Source, order: Order) {
    if @pressed is some(holder) and holder != source { return }
    if order is :release | :leave { @pressed = none }
    send(order)
  }

  fn aim_at(at: Vec2) {
    (@aim, @shows_aim) = (at.map(shading.saturate), true)
    follow(:keys, :point(@aim))
  }

  fn hear(event: KeyEvent) {
    if event.ctrl or event.alt or event.meta { return }
    view_size = engine.status?.layout.camera.size else return
    if heading(event.key) is some(way) {
      event.prevent_default()
      aim_at(@aim + way * (if event.shift { long_step } else { short_step }) / view_size)
    } else if event.key == " " and not event.repeat {
      event.prevent_default()

      // After a click, the picture has the focus, and nobody has seen where Space would land.
      if @shows_aim { press(:keys, @aim) } else { aim_at(@aim) }
    }
  }

  <canvas
    class.grabs={engine.status?.is_over_wheel == true}
    role="application"
    tabindex="0"
    aria-label="A train of inked rollers prints sheets of stamps."
    on.mount={await engine.play(element)}
    on.pointerdown={if event.button == 0 { press(:device(event.id), place_of(event)) }}
    on.pointermove={follow(:device(event.id), :point(place_of(event)))}
    on.pointerup={follow(:device(event.id), :release)}
    on.pointercancel={follow(:device(event.id), :leave)}
    on.pointerleave={follow(:device(event.id), :leave)}
    on.keydown={hear(event)}
    on.keyup={
      if event.key == "Tab" { aim_at(@aim) }
      if event.key == " " { follow(:keys, :release) }
    }
    on.blur={
      @shows_aim = false
      follow(:keys, :leave)
    }
  ></canvas>
  if @shows_aim {
    <div class="aim" style.left="{@aim.x * 100}%" style.top="{@aim.y * 100}%"></div>
    <p class="aim-help">"The arrow keys point, and go further with Shift. Hold Space to press."</p>
  }
}

fn heading(key: Str) -> Vec2? {
  match key {
    "ArrowLeft" => vec2(-1, 0)
    "ArrowRight" => vec2(1, 0)
    "ArrowUp" => vec2(0, -1)
    "ArrowDown" => vec2(0, 1)
    else => none
  }
}

// This runs from (0, 0) to (1, 1) across the canvas.
fn place_of(event: PointerEvent) -> Vec2 {
  vec2(F32(event.x / max(event.width, 1.0)), F32(event.y / max(event.height, 1.0)))
}
