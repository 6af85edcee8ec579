// Working the press by finger, on a phone.
import test_tabs { css, wait }
import ./layout { Layout }
import ./places { on_duct }
import ./visit {
  color_at, desk_keys, is_gold, is_pink, ledger, look, on_canvas, open_press, run_for, shows_boats,
  slide, tap, tap_on,
}

with test_tabs

test "on a phone the sheets hang above the press, and a finger can dab" {
  set_time_limit(120s)
  tab = open_press(width: 390, height: 800)
  look(tab)
  expect not tab.overflows_horizontally(css("html"))
  expect shows_boats(tab, Layout(0.6).place(0)) and is_gold(color_at(tab, on_duct(134)))
  tab.click("Stop the press")
  run_for(tab, 200ms)
  before = ledger(tab)
  tap(tab, on_duct(134))
  run_for(tab, 200ms)
  expect ledger(tab).dabbed > before.dabbed
}

test "a second finger doesn't draw a line to the first" {
  set_time_limit(120s)
  tab = open_press()
  tab.click("Stop the press")
  tab.click("Rag")
  ((x, y), (other_x, other_y)) = (on_canvas(tab, on_duct(10)), on_canvas(tab, on_duct(134)))
  tab.finger_down(css("canvas"), x, y)
  tab.finger_down(css("canvas"), other_x, other_y, finger: 2)
  tab.finger_move(css("canvas"), x + 1.0, y)
  look(tab)
  expect is_pink(color_at(tab, on_duct(84))) and not is_gold(color_at(tab, on_duct(134)))
}

test "on a phone, a finger can unfold the desk, press Correct, and move each key and the target" {
  set_time_limit(240s)
  tab = open_press(width: 390, height: 800, has_touch: true)
  expect tab.count(css(".desk")) == 0
  tab.tap("Apprentice")
  tab.tap(css(".unfold"))
  tab.type("Speed", "16")
  run_for(tab, 9s)
  tab.tap("Stop the press")
  tap_on(tab, "Correct")
  corrected = desk_keys(tab)
  expect corrected.all(key => 70 < key < 100) and tab.is_visible("10 sheets to go")
  for stripe in 1..=6 {
    slide(tab, "Key {stripe}", 0.6, if stripe % 2 == 0 { 1.0 } else { 0.0 })
  }

  slide(tab, "Target", 0.5, 1.0)
  expect desk_keys(tab) == [0, 150, 0, 150, 0, 150] and tab.value("Target") == "150"
  expect tab.bounding_boxes(css(".figure")).all(box => box.height >= 13.0)

  // Each of those was one change.
  for _ in 0..7 { tab.tap("Undo") }
  wait(50ms)
  expect desk_keys(tab) == corrected and tab.value("Target") == "100"
  tab.tap(css(".unfold"))
  expect tab.count(css(".desk")) == 0 and tab.is_visible("Plates")
}

test "on a phone, a finger can press Fresh ink with the desk open or folded" {
  set_time_limit(120s)
  tab = open_press(width: 390, height: 800, has_touch: true)
  tab.tap("Stop the press")
  for is_open in [false, true] {
    run_for(tab, 200ms)
    before = ledger(tab)
    if is_open { tab.tap(css(".unfold")) }
    tab.tap("Fresh ink")
    if is_open { tab.tap(css(".unfold")) }
    run_for(tab, 200ms)
    expect ledger(tab).rag == before.rag + before.rollers + before.plate and ledger(tab).rollers > 0
  }
}
