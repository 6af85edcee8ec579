import test_tabs { BrowserTab, css, wait }
import ../layout { Layout }
import ../places { clear_place, on_duct, rider_wheel }
import ../stage
import ../visit {
  advice, color_at, drag, is_dark, is_gold, ledger, look, on_block, open_press, point_at, room,
  run_for, sky,
}

with test_tabs

// Tabs to the picture, and returns where the keys' pointer starts on the stage.
fn take_keys(tab: BrowserTab) -> Vec2 {
  tab.press("tab")
  expect tab.is_focused(css("canvas"))
  box = tab.bounding_box(css("canvas"))
  Layout(F32(box.width / box.height)).from_picture(vec2(0.5, 0.5))
}

// Steers to within a cell of a place. A key goes two cells, or sixteen with Shift.
fn steer(tab: BrowserTab, edit at: Vec2, to: Vec2) {
  steps = ((to - at) / 2).map(shading.round)
  for (count, back, on) in [(steps.x, "left", "right"), (steps.y, "up", "down")] {
    (key, times) = (if count < 0 { back } else { on }, count.abs().to_int_clamped())
    for _ in 0..times / 8 { tab.press("shift+{key}") }
    for _ in 0..times % 8 { tab.press(key) }
  }

  at += steps * 2
  wait(17ms)
}

test "the plate can be drawn on with the keyboard alone" {
  set_time_limit(120s)
  tab = open_press()
  var at = take_keys(tab)
  steer(tab, edit at, on_block(sky - vec2(0, 5)))
  tab.key_down("space")
  steer(tab, edit at, on_block(sky + vec2(0, 5)))
  tab.key_up("space")
  steer(tab, edit at, on_block(sky + vec2(0, 14)))
  look(tab)
  expect is_dark(color_at(tab, on_block(sky)))
  expect not is_dark(color_at(tab, on_block(sky + vec2(0, 10))))
}

// The keys' pointer stays where it was left.
type Tool = mouse | keys(at: Vec2)

fn Tool.stroke(edit self, tab: BrowserTab, path: [Vec2]) {
  if edit self is :keys(at) {
    steer(tab, edit at, path[0])
    tab.key_down("space")
    for to in path { steer(tab, edit at, to) }
    tab.key_up("space")
  } else {
    drag(tab, path)
  }

  run_for(tab, 200ms)
}

test "each thing in the picture answers to the keys as it does to the mouse" {
  set_time_limit(240s)
  tab = open_press()
  var tool: Tool = if each(false, true) { :keys(take_keys(tab)) } else { :mouse }
  tab.press("p")
  tab.press("4")
  run_for(tab, 200ms)
  before = ledger(tab)

  tool.stroke(tab, [on_duct(12)])
  expect advice(tab) == "Press to dab on gold ink, or hold still to lay a stripe."
  expect ledger(tab).dabbed > before.dabbed
  knob = stage.dabber_foot(0) - vec2(0, 16)
  tool.stroke(tab, [knob])
  look(tab)
  expect [0, 3, 6].any(up => is_gold(color_at(tab, knob - vec2(0, F32(up)))))

  tool.stroke(tab, [rider_wheel])
  expect tab.is_visible("1.00 stamps around")
  tool.stroke(tab, [rider_wheel, clear_place])
  tool.stroke(tab, [vec2(80, 160)])
  expect advice(tab).starts_with("The top roller is idle.")
  expect not tab.is_visible("1.00 stamps around")

  tool.stroke(tab, [on_block(sky)])
  look(tab)
  expect is_dark(color_at(tab, on_block(sky)))
  tool.stroke(tab, [room.rag])
  expect ledger(tab).rollers == 0
}

test "a stroke of the keys ignores the mouse, and ends when the focus leaves" {
  set_time_limit(120s)
  tab = open_press()
  var at = take_keys(tab)
  steer(tab, edit at, on_block(sky - vec2(0, 5)))
  tab.key_down("space")
  point_at(tab, on_block(sky + vec2(0, 5)))
  expect tab.count(css(".aim")) == 1
  tab.focus("Help")
  point_at(tab, on_block(sky + vec2(0, 6)))
  look(tab)
  expect is_dark(color_at(tab, on_block(sky - vec2(0, 5))))
  expect not is_dark(color_at(tab, on_block(sky))) and tab.count(css(".aim")) == 0
}

test "after a click, Space shows the keys' pointer before it presses anything" {
  set_time_limit(120s)
  tab = open_press()
  tab.press("p")
  var at = take_keys(tab)
  steer(tab, edit at, on_duct(84))
  drag(tab, [room.rag])
  expect tab.count(css(".aim")) == 0
  tab.press("space")
  run_for(tab, 200ms)
  expect tab.count(css(".aim")) == 1 and ledger(tab).rollers == 0
  tab.press("space")
  run_for(tab, 200ms)
  expect ledger(tab).rollers > 0
}
