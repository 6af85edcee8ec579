// From going down to coming up, a held key is one press.
import shading { vec2 }
import test_tabs { BrowserTab, css, wait }
import ./keyboard
import ./places { form_wheel }
import ./setup { Setup }
import ./shop { Shop }
import ./status { Status }
import ./visit {
  click_on, desk_keys, drag, on_block, open_stopped, pick, press_key, pull, run_for, saved, undo,
}
import ./world { World }

with test_tabs

// Frames are slow in a test, so a long hold has ten repeats to each.
fn repeat(tab: BrowserTab, key: Str, times: Int) {
  for done in 0..times {
    if done < 10 or done % 10 == 0 { wait(17ms) }
    tab.key_repeat(key)
  }

  wait(17ms)
}

// Holds the last of these keys as it repeats. Any others are modifiers.
fn hold(tab: BrowserTab, keys: [Str], repeats: Int) {
  for key in keys { tab.key_down(key) }
  repeat(tab, keys[keys.size - 1], repeats)
  for key in reverse keys { tab.key_up(key) }
  wait(34ms)
}

fn cut(tab: BrowserTab, y: Int) {
  drag(tab, [on_block(vec2(-20, F32(y))), on_block(vec2(20, F32(y)))])
}

test "Left held on a key until it's 0 is one change, so her drawing is still in reach" {
  set_time_limit(360s)
  tab = open_stopped()
  cut(tab, 0)
  drawing = saved(tab)
  pick(tab, "Plates", "Solid")
  solid = saved(tab)
  tab.focus("Key 3")
  hold(tab, ["left"], 100)
  expect desk_keys(tab) == [100, 100, 0, 100, 100, 100] and saved(tab).keys[2] == 0
  undo(tab)
  expect desk_keys(tab) == [100; 6] and saved(tab) == solid
  undo(tab)
  expect saved(tab) == drawing and drawing != solid

  tab.focus("Key 3")
  for _ in 0..3 { press_key(tab, "left") }
  expect tab.value("Key 3") == "97"
  undo(tab)
  expect tab.value("Key 3") == "98"
}

test "a held [, or an arrow held on Size, the flow or the target, goes on moving, as one change" {
  set_time_limit(360s)
  tab = open_stopped(width: 1000, height: 600)
  pick(tab, "Trains", "Classic: four rollers in a chain")
  click_on(tab, "Add a roller")
  added = saved(tab)
  hold(tab, ["["], 9)
  expect tab.is_visible("1.18 stamps around") and saved(tab).mounts[6].rows == 66
  undo(tab)
  expect tab.is_visible("1.36 stamps around")
  for (slider, moved_to) in [("Size", "70"), ("Ink flow", "2"), ("Target", "70")] {
    tab.focus(slider)
    hold(tab, ["left"], 5)
    expect tab.value(slider) == moved_to and saved(tab) != added
    undo(tab)
    expect saved(tab) == added
  }

  undo(tab)
  expect saved(tab).mounts == added.mounts[..6] and tab.count(css(".roller-card")) == 0
}

test "a held Ctrl+Z or Cmd+Z takes back one stroke of twelve" {
  set_time_limit(360s)
  tab = open_stopped(width: 1000, height: 600)
  var drawings = List<Setup>()
  for y in -24..24 by 4 {
    cut(tab, y)
    expect not drawings.has(saved(tab))
    drawings.push(saved(tab))
  }

  for (modifier, left) in [("ctrl", 11), ("meta", 9)] {
    hold(tab, [modifier, "z"], 10)
    expect drawings.find(saved(tab)) == left - 1
    press_key(tab, "{modifier}+z")
    expect drawings.find(saved(tab)) == left - 2
  }
}

test "a held key's change is saved as Cmd comes up or the GPU is lost, and its repeats then stop" {
  set_time_limit(240s)
  tab = open_stopped()
  tab.focus("Key 3")
  tab.key_down("left")
  repeat(tab, "left", 4)
  expect tab.value("Key 3") == "95" and tab.stored(:local, "setup") is none
  if each("Cmd", "GPU") == "Cmd" {
    tab.key_down("meta")
    tab.key_up("meta")
    wait(34ms)
  } else {
    tab.lose_gpu(missing_for: 1s)
    run_for(tab, 3s)
  }

  expect saved(tab).keys[2] == 95
  repeat(tab, "left", 4)
  tab.key_up("left")
  wait(34ms)
  expect tab.value("Key 3") == "95" and saved(tab).keys[2] == 95
  undo(tab)
  expect tab.value("Key 3") == "100" and tab.is_disabled("Undo")
}

// ## Every key and every control

fn pick_roller(tab: BrowserTab) {
  if tab.count(css(".roller-card")) == 0 { drag(tab, [form_wheel]) }
}

// Takes back every change, and returns how many there were.
fn undo_all(tab: BrowserTab) -> Int {
  var steps = 0
  while tab.is_enabled("Undo") {
    press_key(tab, "ctrl+z")
    steps += 1
  }

  steps
}

test "whichever shortcut is held, it uses one step of Undo at most" {
  set_time_limit(360s)
  var world = World { shop: Shop(:classic, :blank) }
  world.hand.pick(2)
  tab = open_stopped(width: 1000, height: 600)
  var steps = Map<Text, Int>()
  for command in keyboard.commands(Status.of(world)) {
    pick_roller(tab)
    hold(tab, command.keys.replace("mod", "ctrl").split('+').list(), 3)
    used = undo_all(tab)
    if used > 0 { steps[command.keys] = used }
    if command.keys == "p" { tab.click("Stop the press") }
  }

  changing: List<Text> = ["a", "[", "]", "s", "x"]
  expect steps == Map.of(changing, key => (key, 1))
}

// The names of all that Tab stops at, from the card to the end of the page.
fn controls(tab: BrowserTab) -> List<Text> {
  var names: List<Text> = ["Size"]
  tab.focus("Size")
  while not tab.is_focused("Help") {
    tab.press("tab")
    names.push(tab.name_of(css(":focus")))
  }

  names
}

test "whichever control has the focus, a key that's held on it uses one step of Undo at most" {
  set_time_limit(360s)
  tab = open_stopped(width: 1000, height: 600)
  pick_roller(tab)
  var steps = Map<Text, Int>()
  for name in controls(tab) {
    pick_roller(tab)
    tab.focus(name)
    is_slider = tab.count(css("[type=range]:focus")) == 1
    is_switch = tab.count(css("[type=checkbox]:focus")) == 1
    hold(tab, [if is_slider { "right" } else if is_switch { "space" } else { "enter" }], 3)

    // A second press would have closed the menu or Help, or stopped the press again.
    if name is "Trains" | "Plates" | "Help" {
      expect tab.count(css("[role=menu], .help")) == 1
      tab.press("escape")
    }

    if name == "Run the press" { tab.click("Stop the press") }
    used = undo_all(tab)
    if used > 0 { steps[name] = used }
  }

  sliders = ["Size", "Target", "Ink flow"] + List.filled_by(6, stripe => "Key {stripe + 1}")
  others: List<Text> = ["Slides", "Take out", "Add a roller", "Apprentice"]
  expect steps == Map.of(sliders + others, name => (name, 1))
}

test "Enter held on Undo takes back one change" {
  set_time_limit(120s)
  tab = open_stopped(width: 1000, height: 600)
  for _ in 0..3 { press_key(tab, "a") }
  tab.focus("Undo")
  hold(tab, ["enter"], 3)
  expect saved(tab).mounts.size == 8
}

type Interruption = focus | other_key | other_slider_key | stroke | drag_slider

test "whatever comes between two repeats ends the key's change, and the rest make no other" {
  set_time_limit(360s)
  key = each("right", "]")
  tab = open_stopped(width: 1000, height: 600)
  for interruption in Interruption.all {
    pick_roller(tab)
    tab.focus("Size")
    tab.key_down(key)
    repeat(tab, key, 2)
    match interruption {
      :focus => tab.focus("Key 1")
      :other_key => tab.press("s")
      :other_slider_key => tab.press("up")
      :stroke => cut(tab, 0)
      :drag_slider => pull(tab, "Size", [0.41, 0.5])
    }

    wait(34ms)
    interrupted = saved(tab)
    repeat(tab, key, 2)
    tab.key_up(key)
    wait(34ms)
    expect saved(tab) == interrupted
    if interruption != :focus { press_key(tab, "ctrl+z") }
    expect saved(tab).mounts[2].rows == 87 and undo_all(tab) == 1
  }
}
