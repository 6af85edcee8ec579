// What the page's layout needs to know of the browser's window.

// The desk needs this much for a row of its own. In a window that's any smaller it folds away, and
// the page has the class `small-window`, so that style.css needn't repeat these.
const roomy_width = 1000
const roomy_height = 600

pub data Screen { width: Int, height: Int, has_touch: Bool }

pub var screen = measure()
pub live is_small = @screen.width < roomy_width or @screen.height < roomy_height

task watch_window {
  loop {
    await Window.wait_for(["resize"])
    @screen = measure()
  }
}

fn measure() -> Screen {
  (width, height) = Window.size()
  Screen { width, height, has_touch: Window.matches_media("(pointer: coarse)") }
}
