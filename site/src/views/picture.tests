import test_tabs { BrowserTab, css, wait }
import ../layout { Layout }
import ../visit { color_at, is_dark, look, on_block, open_press, sky }

with test_tabs

// Tabs to the picture, and returns where the keys' pointer starts on the stage.
fn take_keys(tab: BrowserTab) -> Vec2 {
  tab.press("tab")
  expect tab.is_focused(css("canvas"))
  box = tab.bounding_box(css("canvas"))
  Layout(F32(box.width / box.height)).from_picture(vec2(0.5, 0.5))
}

// Steers to within a cell of a place. A key goes two cells, or sixteen with Shift.
fn steer(tab: BrowserTab, edit at: Vec2, to: Vec2) {
  steps = ((to - at) / 2).map(shading.round)
  for (count, back, on) in [(steps.x, "left", "right"), (steps.y, "up", "down")] {
    (key, times) = (if count < 0 { back } else { on }, count.abs().to_int_clamped())
    for _ in 0..times / 8 { tab.press("shift+{key}") }
    for _ in 0..times % 8 { tab.press(key) }
  }

  at += steps * 2
  wait(17ms)
}

test "the plate can be drawn on with the keyboard alone" {
  set_time_limit(120s)
  tab = open_press()
  var at = take_keys(tab)
  steer(tab, edit at, on_block(sky - vec2(0, 5)))
  tab.key_down("space")
  steer(tab, edit at, on_block(sky + vec2(0, 5)))
  tab.key_up("space")
  steer(tab, edit at, on_block(sky + vec2(0, 14)))
  look(tab)
  expect is_dark(color_at(tab, on_block(sky)))
  expect not is_dark(color_at(tab, on_block(sky + vec2(0, 10))))
}
