// A slider that changes the setup, so that each drag or key on it has to be one change.
import ../changes

pub view SetupSlider(...input) {
  <input
    type="range"
    on.keydown={if not changes.admit_to_slider(event) { event.prevent_default() }}
    on.change={changes.hear_slider_change()}
    on.pointerup={changes.hear_slider_let_go()}
    on.pointercancel={changes.hear_slider_let_go()}
    ...
  />
}
