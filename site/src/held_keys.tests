// From going down to coming up, a held key is one press.
import shading { vec2 }
import test_tabs { BrowserTab, css, wait }
import ./setup { Setup }
import ./visit { desk_keys, drag, on_block, open_press, saved }

with test_tabs

fn open_stopped() -> BrowserTab {
  tab = open_press(width: 1280, height: 800)
  tab.click("Stop the press")
  tab
}

fn press(tab: BrowserTab, key: Str) {
  tab.press(key)
  wait(34ms)
}

fn repeat(tab: BrowserTab, key: Str, times: Int) {
  for _ in 0..times {
    wait(17ms)
    tab.key_repeat(key)
  }

  wait(17ms)
}

// Holds the last of these keys as it repeats. Any others are modifiers.
fn hold(tab: BrowserTab, keys: [Str], repeats: Int) {
  for key in keys { tab.key_down(key) }
  repeat(tab, keys[keys.size - 1], repeats)
  for key in reverse keys { tab.key_up(key) }
  wait(34ms)
}

fn undo(tab: BrowserTab) {
  tab.click("Undo")
  wait(34ms)
}

fn pick(tab: BrowserTab, menu: Str, item: Str) {
  tab.click(menu)
  tab.click(item)
  wait(34ms)
}

fn cut(tab: BrowserTab, y: Int) {
  drag(tab, [on_block(vec2(-20, F32(y))), on_block(vec2(20, F32(y)))])
}

test "Left held on a key until it's 0 is one change, so her drawing is still in reach" {
  set_time_limit(240s)
  tab = open_stopped()
  cut(tab, 0)
  drawing = saved(tab)
  pick(tab, "Plates", "Solid")
  solid = saved(tab)
  tab.focus("Key 3")
  hold(tab, ["left"], 100)
  expect desk_keys(tab) == [100, 100, 0, 100, 100, 100] and saved(tab).keys[2] == 0
  undo(tab)
  expect desk_keys(tab) == [100; 6] and saved(tab) == solid
  undo(tab)
  expect saved(tab) == drawing and drawing != solid

  tab.focus("Key 3")
  for _ in 0..3 { press(tab, "left") }
  expect tab.value("Key 3") == "97"
  undo(tab)
  expect tab.value("Key 3") == "98"
}

test "a held [, or an arrow held on Size, the flow or the target, goes on moving, as one change" {
  set_time_limit(240s)
  tab = open_stopped()
  pick(tab, "Trains", "Classic: four rollers in a chain")
  tab.click("Add a roller")
  wait(34ms)
  added = saved(tab)
  hold(tab, ["["], 9)
  expect tab.is_visible("1.18 stamps around") and saved(tab).mounts[6].rows == 66
  undo(tab)
  expect tab.is_visible("1.36 stamps around")
  for (slider, moved_to) in [("Size", "70"), ("Ink flow", "2"), ("Target", "70")] {
    tab.focus(slider)
    hold(tab, ["left"], 5)
    expect tab.value(slider) == moved_to and saved(tab) != added
    undo(tab)
    expect saved(tab) == added
  }

  undo(tab)
  expect saved(tab).mounts == added.mounts[..6] and tab.count(css(".roller-card")) == 0
}

test "a held Ctrl+Z or Cmd+Z takes back one stroke of twelve" {
  set_time_limit(240s)
  tab = open_stopped()
  var drawings = List<Setup>()
  for y in -24..24 by 4 {
    cut(tab, y)
    expect not drawings.has(saved(tab))
    drawings.push(saved(tab))
  }

  for (modifier, left) in [("ctrl", 11), ("meta", 9)] {
    hold(tab, [modifier, "z"], 10)
    expect drawings.find(saved(tab)) == left - 1
    press(tab, "{modifier}+z")
    expect drawings.find(saved(tab)) == left - 2
  }
}
