// The canvas, which passes the pointer on to the world.
import browser
import shading { Vec2, vec2 }
import ../engine { send }

pub view Picture() {
  <canvas
    class.grabs={engine.status?.is_over_wheel == true}
    role="img"
    aria-label="A train of inked rollers prints sheets of stamps."
    on.mount={await engine.play(element)}
    on.pointerdown={if event.button == 0 { send(:press(place_of(event))) }}
    on.pointermove={send(:point(place_of(event)))}
    on.pointerup={send(:release)}
    on.pointercancel={send(:leave)}
    on.pointerleave={send(:leave)}
  ></canvas>
}

// This runs from (0, 0) to (1, 1) across the canvas.
fn place_of(event: PointerEvent) -> Vec2 {
  vec2(F32(event.x / max(event.width, 1.0)), F32(event.y / max(event.height, 1.0)))
}
