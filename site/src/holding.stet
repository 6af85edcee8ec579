// The key that's being held to move a slider or a roller's size. All that it does is one change.
import ./engine

// This is the key's code, since its name can change with Shift or AltGr while it's down.
var held: Text? = none

pub live has_key = @held is not none

// Hears such a key go down or repeat, and returns whether it may move anything. Once its change has
// ended it may not, or it would use a second step of Undo.
pub fn admit(key: KeyEvent) -> Bool {
  if not key.repeat {
    engine.send(:release_slider)
    @held = key.code
  }

  @held == key.code
}

// A Mac doesn't report a key that comes up while Cmd is down.
pub fn hear_key_up(key: KeyEvent) {
  if @held == key.code or key.key == "Meta" { end() }
}

pub fn end() {
  if @held.take() is not none { engine.send(:release_slider) }
}

task end_on_leaving_window {
  loop {
    await Window.wait_for(["blur"])
    end()
  }
}
