// A slider that changes the setup, and tells the world where each drag or key ends.
import ../engine { send }

// A browser sends no `change` for a drag that ends on the value that it began with, or on one that
// the page has put back.
pub view SetupSlider(...input) {
  <input
    type="range"
    on.change={send(:release_slider)}
    on.pointerup={send(:release_slider)}
    on.pointercancel={send(:release_slider)}
    ...
  />
}
