// A slider that changes the setup, and tells the world where each drag or key ends.
import ../engine { send }
import ../holding

// A browser sends no `change` for a drag that ends on the value that it began with, or on one that
// the page has put back. It sends one for each repeat of a held key.
pub view SetupSlider(...input) {
  <input
    type="range"
    on.keydown={if moves_slider(event) and not holding.admit(event) { event.prevent_default() }}
    on.change={if not holding.has_key { send(:release_slider) }}
    on.pointerup={send(:release_slider)}
    on.pointercancel={send(:release_slider)}
    ...
  />
}

fn moves_slider(event: KeyEvent) -> Bool {
  event.key.starts_with("Arrow") or event.key is "PageUp" | "PageDown" | "Home" | "End"
}
