// The canvas, which passes the pointer on to the world.
import browser
import shading { Vec2, vec2 }
import ../engine { send }
import ../orders { Order }

pub view Picture() {
  // Only the latest finger is followed, or a stroke would zigzag between two.
  var pressed: Int? = none

  fn press(event: PointerEvent) {
    if event.button != 0 { return }
    @pressed = event.id
    send(:press(place_of(event)))
  }

  fn follow(event: PointerEvent, order: Order) {
    if @pressed is some(id) and id != event.id { return }
    if order is :release | :leave { @pressed = none }
    send(order)
  }

  <canvas
    class.grabs={engine.status?.is_over_wheel == true}
    role="img"
    aria-label="A train of inked rollers prints sheets of stamps."
    on.mount={await engine.play(element)}
    on.pointerdown={press(event)}
    on.pointermove={follow(event, :point(place_of(event)))}
    on.pointerup={follow(event, :release)}
    on.pointercancel={follow(event, :leave)}
    on.pointerleave={follow(event, :leave)}
  ></canvas>
}

// This runs from (0, 0) to (1, 1) across the canvas.
fn place_of(event: PointerEvent) -> Vec2 {
  vec2(F32(event.x / max(event.width, 1.0)), F32(event.y / max(event.height, 1.0)))
}
