// What's laid over the picture mustn't hide the work, in a small window least of all.
import shading { Vec2, vec2 }
import test_tabs { BoundingBox, BrowserTab, css, wait }
import ./arranging
import ./fitting
import ./layout { Layout }
import ./places { clear_place, wheel_of }
import ./shop { Shop }
import ./stage
import ./train { Mount }
import ./visit {
  click_on, color_at, desk_keys, fill_lines, is_dark, ledger, look, on_canvas, open_press,
  open_stopped, resize, run_for, saved, shows_boats, slide, tap_on, windows,
}

with test_tabs

// The part of the window that shows this part of the train's frame.
fn box_around(tab: BrowserTab, top_left: Vec2, bottom_right: Vec2) -> BoundingBox {
  (x, y) = on_canvas(tab, stage.from_train(top_left))
  (right, bottom) = on_canvas(tab, stage.from_train(bottom_right))
  BoundingBox { x, y, width: right - x, height: bottom - y }
}

fn wheel_box(tab: BrowserTab, mount: Mount) -> BoundingBox {
  (axle, radius) = (fitting.center(mount), F32(mount.radius()))
  box_around(tab, axle - radius, axle + radius)
}

test "on a phone, the card of a new roller covers no wheel, and a finger can drag that one" {
  set_time_limit(120s)
  var shop = Shop(:classic, :blank)
  added = arranging.add(edit shop.press) else panic("there's room")
  tab = open_press(width: 390, height: 800, has_touch: each(false, true))
  click_on(tab, "Add a roller")
  card = tab.bounding_box(css(".roller-card"))
  for mount in shop.press.train.mounts { expect not card.overlaps(wheel_box(tab, mount)) }

  (x, y) = on_canvas(tab, wheel_of(shop.press.train.mounts[added]))
  (to_x, to_y) = on_canvas(tab, clear_place)
  look(tab)
  expect is_dark(color_at(tab, clear_place))
  tab.finger_down(css("canvas"), x, y)
  tab.finger_move(css("canvas"), to_x, to_y)
  tab.finger_up()
  look(tab)
  expect not is_dark(color_at(tab, clear_place + vec2(0, -1.7)))
}

test "on a phone, the small sheets show their scores" {
  set_time_limit(120s)
  tab = open_press(width: 390, height: 800, has_touch: each(false, true))
  small = css(".caption:not(.large)")
  expect tab.texts(small) == ["78%", "78%", "78%", "75%", "0%"]
  expect tab.bounding_boxes(small).all(box => box.height >= 9.5)
}

// The card is wholly on the page, and clear of each sheet, each score and all of the frame, which
// is everywhere that a wheel can be.
fn check_card(tab: BrowserTab, width: Int, height: Int) {
  card = tab.bounding_box(css(".roller-card"))
  frame = box_around(
    tab,
    vec2(train.frame_left, train.frame_top),
    vec2(train.frame_right, F32(train.plate_mount.radius())),
  )
  work = tab.bounding_boxes(css(".sheet, .caption")) + [frame]
  expect (width, height, work.size, work.count(box => box.overlaps(card))) == (width, height, 21, 0)
  expect is_within(card, BoundingBox { x: 0, y: 0, width: F64(width), height: F64(height) })
  expect tab.bounding_boxes(css(".roller-card :is(input, button)")).all(box => is_within(box, card))
  for control in ["Undo", "Run the press", "Speed"] {
    box = tab.bounding_box(control)
    expect not box.overlaps(card) and box.y + box.height <= F64(height)
  }
}

fn is_within(inner: BoundingBox, outer: BoundingBox) -> Bool {
  outer.x <= inner.x <= outer.x + outer.width - inner.width
    and outer.y <= inner.y <= outer.y + outer.height - inner.height
}

test "in any window, the card hides no wheel, sheet or score, and doesn't move the picture" {
  set_time_limit(480s)
  tab = open_press(width: 390, height: 800, has_touch: each(true, false))
  fill_lines(tab)
  sizes = windows()
    + [(320, 568), (390, 800), (600, 900), (800, 390), (800, 600), (1100, 700), (1280, 800)]
  var pictures = List<BoundingBox>()
  for (width, height) in sizes {
    resize(tab, width, height)
    pictures.push(tab.bounding_box(css("canvas")))
  }

  tab.click("Add a roller")
  for at, (width, height) in sizes {
    resize(tab, width, height)
    check_card(tab, width, height)
    expect tab.bounding_box(css("canvas")) == pictures[at]
    expect not tab.overflows_horizontally(css(".roller-card"))
    expect tab.texts(css(".caption")).count(words => words.contains("%")) == 10
  }
}

test "on any phone, the card hides nothing, and a finger can work it, undo and put it away" {
  set_time_limit(480s)
  var shop = Shop(:classic, :blank)
  added = arranging.add(edit shop.press) else panic("there's room")
  wheel = wheel_of(shop.press.train.mounts[added])
  tab = open_press(width: 390, height: 800, has_touch: true)
  fill_lines(tab)
  for (width, height) in [(375, 553), (360, 560), (320, 568), (390, 800), (568, 320), (844, 390)] {
    resize(tab, width, height)
    picture = tab.bounding_box(css("canvas"))
    tap_on(tab, "Add a roller")
    check_card(tab, width, height)
    expect tab.bounding_box(css("canvas")) == picture
    (as_added, size) = (saved(tab).mounts, tab.value("Size"))
    slide(tab, "Size", 0.36, 0.2)
    tap_on(tab, "Slides")
    expect saved(tab).mounts[added].slides and saved(tab).mounts[added].rows < 70
    for _ in 0..2 { tap_on(tab, "Undo") }
    expect saved(tab).mounts == as_added and tab.value("Size") == size
    tap_on(tab, "Put the card away")
    expect tab.count(css(".roller-card")) == 0 and tab.bounding_box(css("canvas")) == picture

    ((x, y), (to_x, to_y)) = (on_canvas(tab, wheel), on_canvas(tab, clear_place))
    tab.finger_down(css("canvas"), x, y)
    wait(34ms)
    expect tab.count(css(".roller-card")) == 1 and tab.bounding_box(css("canvas")) == picture
    tab.finger_move(css("canvas"), to_x, to_y)
    tab.finger_up()
    wait(34ms)
    moved_to = wheel_of(saved(tab).mounts[added])
    expect (moved_to - clear_place).length() < 3
    check_card(tab, width, height)
    tap_on(tab, "Take out")
  }
}

test "on a desktop the desk is in view from the start, clear of the picture and the card" {
  set_time_limit(120s)
  tab = open_press(width: 1280, height: 800)
  tab.click("Add a roller")
  for (width, height) in [(1280, 800), (1000, 600), (1920, 1000)] {
    resize(tab, width, height)
    desk = tab.bounding_box(css(".desk"))
    for other in ["canvas", ".roller-card", ".toolbar"] {
      expect not desk.overlaps(tab.bounding_box(css(other)))
    }

    expect desk.y + desk.height < F64(height) and not tab.overflows_horizontally(css(".desk"))
  }
}

test "on a phone, a finger can unfold the desk, press Correct, and move each key and the target" {
  set_time_limit(240s)
  tab = open_press(width: 390, height: 800, has_touch: true)
  expect tab.count(css(".desk")) == 0
  tab.tap("Apprentice")
  tab.tap(css(".unfold"))
  tab.type("Speed", "16")
  run_for(tab, 9s)
  tab.tap("Stop the press")
  tap_on(tab, "Correct")
  corrected = desk_keys(tab)
  expect corrected.all(key => 70 < key < 100) and tab.is_visible("10 sheets to go")
  for stripe in 1..=6 {
    slide(tab, "Key {stripe}", 0.6, if stripe % 2 == 0 { 1.0 } else { 0.0 })
  }

  slide(tab, "Target", 0.5, 1.0)
  expect desk_keys(tab) == [0, 150, 0, 150, 0, 150] and tab.value("Target") == "150"
  expect tab.bounding_boxes(css(".figure")).all(box => box.height >= 13.0)

  // Each of those was one change.
  for _ in 0..7 { tab.tap("Undo") }
  wait(50ms)
  expect desk_keys(tab) == corrected and tab.value("Target") == "100"
  tab.tap(css(".unfold"))
  expect tab.count(css(".desk")) == 0 and tab.is_visible("Plates")
}

test "in any small window, all of the desk and both large sheets are in view together" {
  set_time_limit(240s)
  tab = open_stopped(width: 390, height: 800, has_touch: each(false, true))
  tab.click("Add a roller")
  tab.click(css(".unfold"))
  tab.press("tab")
  expect tab.is_focused("Target")
  look(tab)
  expect shows_boats(tab, Layout(0.6).place(0)) and shows_boats(tab, Layout(0.6).kept_place())
  for (width, height) in [(390, 800), (360, 640), (600, 900), (768, 1024), (800, 390), (960, 560)] {
    resize(tab, width, height)
    (desk, correct) = (tab.bounding_box(css(".desk")), tab.bounding_box("Correct"))
    expect correct.y + correct.height <= desk.y + desk.height < F64(height)
    expect not tab.overflows_horizontally(css(".desk"))
    covers = tab.bounding_boxes(css(".desk, .roller-card, .toolbar"))
    for label in ["Compare sheet 6", "Let go of sheet 6"] {
      sheet = tab.bounding_box(label)
      expect sheet.width > 60.0 and not covers.any(cover => cover.overlaps(sheet))
    }
  }
}

test "Fresh ink is beside the wash, with the desk open or folded, and costs the toolbar no row" {
  set_time_limit(240s)

  // These are the toolbar's heights from before it had Fresh ink, in each of the windows below.
  (has_touch, folded, open) = each(
    (true, [222, 222, 144, 44], [44, 44, 44, 44]),
    (false, [174, 136, 108, 34], [32, 32, 32, 34]),
  )
  tab = open_stopped(width: 390, height: 800, has_touch: has_touch)
  for heights in [folded, open] {
    for at, width in [360, 390, 412, 1280] {
      resize(tab, width, 800)
      expect tab.bounding_box(css(".toolbar")).height.round() <= F64(heights[at])
      (wash, fresh) = (tab.bounding_box("Wash the press"), tab.bounding_box("Fresh ink"))
      expect fresh.y == wash.y and 0.0 < fresh.x - (wash.x + wash.width) <= 6.0
      expect fresh.width >= wash.width and fresh.x + fresh.width <= F64(width)
      expect fresh.height >= wash.height and fresh.y + fresh.height <= 800.0
    }

    resize(tab, 390, 800)
    tab.click(css(".unfold"))
  }
}

test "on a phone, a finger can press Fresh ink with the desk open or folded" {
  set_time_limit(120s)
  tab = open_press(width: 390, height: 800, has_touch: true)
  tab.tap("Stop the press")
  for is_open in [false, true] {
    run_for(tab, 200ms)
    before = ledger(tab)
    if is_open { tab.tap(css(".unfold")) }
    tab.tap("Fresh ink")
    if is_open { tab.tap(css(".unfold")) }
    run_for(tab, 200ms)
    expect ledger(tab).rag == before.rag + before.rollers + before.plate and ledger(tab).rollers > 0
  }
}
