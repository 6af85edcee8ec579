// Sends her orders on to the engine, and decides where each change ends. A change is what one Undo
// takes back, and it's saved as it ends. These are all the things that end one:
//
// - An order whose Role says so, such as a click, a menu pick, or the end of a stroke.
// - Letting go of a slider.
// - A key going down that moves a slider or a roller's size. That key is then held, and all that it
//   does as it repeats is one change.
// - While a key is held: its coming up, or Cmd's, the pointer going down, the end of any press on
//   the picture, or the focus leaving.
// - Losing the GPU, when the engine lets go for her.
//
// A key is only held until its change ends. After that its repeats move nothing, or it would use a
// second step of Undo.
import ./engine
import ./orders { Order }

// This is the key's code, since its name can change with Shift or AltGr while it's down.
var held: Text? = none

// Whether the pointer, or Space, is down on the picture.
var is_pressing = false

pub fn send(order: Order) {
  match order.role() {
    :within => {}
    :ends | :whole | :whole_train => @held = none
    :grips => (@held, @is_pressing) = (none, true)
    :lets_go => if replace(edit @is_pressing, false) { end_hold() }
  }

  engine.enqueue(order)
}

// A held shortcut is one press, though a roller's size goes on moving as it repeats.
pub fn send_shortcut(order: Order, key: KeyEvent) {
  acts = if order is :resize_roller(_) { hold(key) } else { not key.repeat }
  if acts { send(order) }
}

// ## Sliders

// Returns whether the key may have its usual effect on the slider.
pub fn admit_to_slider(key: KeyEvent) -> Bool {
  moves_slider = key.key.starts_with("Arrow") or key.key is "PageUp" | "PageDown" | "Home" | "End"
  not moves_slider or hold(key)
}

// A browser sends a slider's `change` event for each repeat of a held key too.
pub fn hear_slider_change() {
  if @held is none { send(:end_change) }
}

// It sends none for a drag that ends on the value that it began with, or on one that the page has
// put back.
pub fn hear_slider_let_go() { send(:end_change) }

// ## The held key

// Hears such a key go down or repeat, and returns whether it's the held one.
fn hold(key: KeyEvent) -> Bool {
  if not key.repeat {
    send(:end_change)
    @held = key.code
  }

  @held == key.code
}

pub fn end_hold() {
  if @held is not none { send(:end_change) }
}

// A Mac doesn't report a key that comes up while Cmd is down.
pub fn hear_key_up(key: KeyEvent) {
  if @held == key.code or key.key == "Meta" { end_hold() }
}

task end_hold_on_leaving_window {
  loop {
    await Window.wait_for(["blur"])
    end_hold()
  }
}

task end_hold_on_losing_gpu {
  restart on engine.gpus_lost

  end_hold()
}
