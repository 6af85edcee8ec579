import shading { vec2 }
import test_tabs { BrowserTab, css, wait }
import ../places { form_wheel, on_dabber, on_duct }
import ../visit {
  click_on, color_at, drag, is_blue, is_dark, is_gold, ledger, look, on_block, open_press,
  open_stopped, pick, press_key, pull, resize, run_for, saved, sky, undo,
}

with test_tabs

fn undo_by(tab: BrowserTab, way: Str) {
  before = ledger(tab)
  if way == "button" { tab.click("Undo") } else { tab.press(way) }
  run_for(tab, 200ms)
  expect ledger(tab).rag >= before.rag and ledger(tab).dabbed == before.dabbed
}

test "the button, Ctrl+Z and Cmd+Z each take back one change, until there's none" {
  set_time_limit(120s)
  tab = open_press()
  tab.click("Stop the press")
  expect tab.is_disabled("Undo")
  (first, second) = (on_block(sky), on_block(sky + vec2(0, 8)))
  for at in [first, second] { drag(tab, [at - vec2(4, 0), at, at + vec2(4, 0)]) }
  pick(tab, "Plates", "Daisy")
  run_for(tab, 200ms)
  for (way, is_cut) in [
    ("button", [true, true]),
    ("ctrl+z", [true, false]),
    ("meta+z", [false, false]),
  ] {
    expect tab.is_enabled("Undo")
    undo_by(tab, way)
    look(tab)
    expect [first, second].map(at => is_dark(color_at(tab, at))) == is_cut
  }

  expect tab.is_disabled("Undo")
}

test "each drag of a slider is one change, and so is each key" {
  set_time_limit(120s)
  tab = open_press()
  tab.click("Stop the press")
  pull(tab, "Ink flow", [0.5, 0.7, 0.8, 1.3])
  expect tab.value("Ink flow") == "16" and not tab.is_checked("Apprentice")
  for _ in 0..2 {
    tab.press_in("Ink flow", "left")
    wait(34ms)
  }

  // Classic's roller on the plate stops short of the slider's end.
  drag(tab, [form_wheel])
  pull(tab, "Size", [0.41, 0.3, 0.2, -0.05])
  expect tab.value("Size") == "78"
  pull(tab, "Size", [0.37, 0.6, 0.8, 1.05])
  press_key(tab, "[")

  for (size, flow) in [(159, 14), (160, 14), (78, 14), (84, 14), (84, 15), (84, 16)] {
    expect (tab.value("Size"), tab.value("Ink flow")) == ("{size}", "{flow}")
    press_key(tab, "ctrl+z")
  }

  expect tab.value("Ink flow") == "8" and tab.is_disabled("Undo")
}

test "there's room for fourteen rollers, and asking for a fifteenth isn't a change" {
  set_time_limit(120s)
  tab = open_stopped()
  for _ in 0..8 { press_key(tab, "a") }
  expect saved(tab).mounts.size == 14 and tab.is_disabled("Add a roller")
  press_key(tab, "a")
  expect saved(tab).mounts.size == 14
  undo(tab)
  expect saved(tab).mounts.size == 13 and tab.is_enabled("Add a roller")
}

test "Undo sends away an apprentice who was switched on" {
  set_time_limit(120s)
  tab = open_press()
  for is_working in [false, true] {
    click_on(tab, "Apprentice")
    expect tab.is_checked("Apprentice") == is_working and tab.is_enabled("Undo") == is_working
  }

  undo(tab)
  expect not tab.is_checked("Apprentice") and tab.is_disabled("Undo")

  // The keys still work, though the disabled button had the focus.
  press_key(tab, "a")
  expect tab.count(css(".roller-card")) == 1
}

test "Fresh ink, by its button or its key, changes a stopped press's color and books the ink" {
  set_time_limit(240s)
  tab = open_stopped()
  tab.click("Gold")
  drag(tab, [on_dabber(0)])
  run_for(tab, 200ms)
  look(tab)
  expect is_blue(color_at(tab, on_duct(12)))
  before = ledger(tab)
  if each("button", "key") == "button" { tab.click("Fresh ink") } else { tab.press("f") }
  run_for(tab, 200ms)
  look(tab)
  expect is_gold(color_at(tab, on_duct(12))) and is_blue(color_at(tab, on_duct(36)))
  after = ledger(tab)
  (had, has) = (before.rollers + before.plate, after.rollers + after.plate)
  expect after.rag == before.rag + had and after.dabbed == before.dabbed + has
  expect 99 * had <= 100 * has <= 100 * had and after.sheets == before.sheets

  tab.click("Undo")
  run_for(tab, 200ms)
  expect tab.count(css("[aria-label='Stripe 1, sky ink']")) == 1 and ledger(tab) == after
}

test "Tab reaches Fresh ink after the wash, and on a first visit there's nothing to undo or save" {
  set_time_limit(120s)
  tab = open_stopped()
  expect tab.is_checked("Apprentice") and tab.is_visible("9 sheets to go")
  tab.focus("Wash the press")
  tab.press("tab")
  expect tab.is_focused("Fresh ink")
  press_key(tab, "enter")
  expect not tab.is_checked("Apprentice") and tab.is_visible("10 sheets to go")
  expect tab.is_disabled("Undo") and tab.stored(:local, "setup") is none
  tab.click("Help")
  expect tab.has_text(css(".help"), "press Fresh ink, the paint bucket beside the wash")
}

test "Fresh ink is beside the wash, with the desk open or folded, and costs the toolbar no row" {
  set_time_limit(240s)

  // These are the toolbar's heights from before it had Fresh ink, in each of the windows below.
  (has_touch, folded, open) = each(
    (true, [222, 222, 144, 44], [44, 44, 44, 44]),
    (false, [174, 136, 108, 34], [32, 32, 32, 34]),
  )
  tab = open_stopped(width: 390, height: 800, has_touch: has_touch)
  for heights in [folded, open] {
    for at, width in [360, 390, 412, 1280] {
      resize(tab, width, 800)
      expect tab.bounding_box(css(".toolbar")).height.round() <= F64(heights[at])
      (wash, fresh) = (tab.bounding_box("Wash the press"), tab.bounding_box("Fresh ink"))
      expect fresh.y == wash.y and 0.0 < fresh.x - (wash.x + wash.width) <= 6.0
      expect fresh.width >= wash.width and fresh.x + fresh.width <= F64(width)
      expect fresh.height >= wash.height and fresh.y + fresh.height <= 800.0
    }

    resize(tab, 390, 800)
    tab.click(css(".unfold"))
  }
}
