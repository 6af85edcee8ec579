import shading { Vec2, vec2 }
import test_tabs { BoundingBox, BrowserTab, css, wait }
import ../fitting
import ../places { clear_place, wheel_of }
import ../shop { Shop }
import ../stage
import ../visit {
  click_on, color_at, fill_lines, is_dark, ledger, look, on_canvas, open_press, open_stopped,
  resize, run_for, saved, slide, tap_on, undo, windows,
}

with test_tabs

// The part of the window that shows this part of the train's frame.
fn box_around(tab: BrowserTab, top_left: Vec2, bottom_right: Vec2) -> BoundingBox {
  (x, y) = on_canvas(tab, stage.from_train(top_left))
  (right, bottom) = on_canvas(tab, stage.from_train(bottom_right))
  BoundingBox { x, y, width: right - x, height: bottom - y }
}

fn wheel_box(tab: BrowserTab, mount: Mount) -> BoundingBox {
  (axle, radius) = (fitting.center(mount), F32(mount.radius()))
  box_around(tab, axle - radius, axle + radius)
}

// The card is wholly on the page, and clear of each sheet, each score and all of the frame, which
// is everywhere that a wheel can be.
fn check_card(tab: BrowserTab, width: Int, height: Int) {
  card = tab.bounding_box(css(".roller-card"))
  frame = box_around(
    tab,
    vec2(train.frame_left, train.frame_top),
    vec2(train.frame_right, F32(train.plate_mount.radius())),
  )
  work = tab.bounding_boxes(css(".sheet, .caption")) + [frame]
  expect (width, height, work.size, work.count(box => box.overlaps(card))) == (width, height, 21, 0)
  expect is_within(card, BoundingBox { x: 0, y: 0, width: F64(width), height: F64(height) })
  expect tab.bounding_boxes(css(".roller-card :is(input, button)")).all(box => is_within(box, card))
  for control in ["Undo", "Run the press", "Speed"] {
    box = tab.bounding_box(control)
    expect not box.overlaps(card) and box.y + box.height <= F64(height)
  }
}

fn is_within(inner: BoundingBox, outer: BoundingBox) -> Bool {
  outer.x <= inner.x <= outer.x + outer.width - inner.width
    and outer.y <= inner.y <= outer.y + outer.height - inner.height
}

test "on a phone, the card of a new roller covers no wheel, and a finger can drag that one" {
  set_time_limit(120s)
  var shop = Shop(:classic, :blank)
  added = arranging.add(edit shop.press) else panic("there's room")
  tab = open_press(width: 390, height: 800, has_touch: each(false, true))
  click_on(tab, "Add a roller")
  card = tab.bounding_box(css(".roller-card"))
  for mount in shop.press.train.mounts { expect not card.overlaps(wheel_box(tab, mount)) }

  (x, y) = on_canvas(tab, wheel_of(shop.press.train.mounts[added]))
  (to_x, to_y) = on_canvas(tab, clear_place)
  look(tab)
  expect is_dark(color_at(tab, clear_place))
  tab.finger_down(css("canvas"), x, y)
  tab.finger_move(css("canvas"), to_x, to_y)
  tab.finger_up()
  look(tab)
  expect not is_dark(color_at(tab, clear_place + vec2(0, -1.7)))
}

test "in any window, the card hides no wheel, sheet or score, and doesn't move the picture" {
  set_time_limit(480s)
  tab = open_press(width: 390, height: 800, has_touch: each(true, false))
  fill_lines(tab)
  sizes = windows()
    + [(320, 568), (390, 800), (600, 900), (800, 390), (800, 600), (1100, 700), (1280, 800)]
  var pictures = List<BoundingBox>()
  for (width, height) in sizes {
    resize(tab, width, height)
    pictures.push(tab.bounding_box(css("canvas")))
  }

  tab.click("Add a roller")
  for at, (width, height) in sizes {
    resize(tab, width, height)
    check_card(tab, width, height)
    expect tab.bounding_box(css("canvas")) == pictures[at]
    expect not tab.overflows_horizontally(css(".roller-card"))
    expect tab.texts(css(".caption")).count(words => words.contains("%")) == 10
  }
}

test "on any phone, the card hides nothing, and a finger can work it, undo and put it away" {
  set_time_limit(480s)
  var shop = Shop(:classic, :blank)
  added = arranging.add(edit shop.press) else panic("there's room")
  wheel = wheel_of(shop.press.train.mounts[added])
  tab = open_press(width: 390, height: 800, has_touch: true)
  fill_lines(tab)
  for (width, height) in [(375, 553), (360, 560), (320, 568), (390, 800), (568, 320), (844, 390)] {
    resize(tab, width, height)
    picture = tab.bounding_box(css("canvas"))
    tap_on(tab, "Add a roller")
    check_card(tab, width, height)
    expect tab.bounding_box(css("canvas")) == picture
    (as_added, size) = (saved(tab).mounts, tab.value("Size"))
    slide(tab, "Size", 0.36, 0.2)
    tap_on(tab, "Slides")
    expect saved(tab).mounts[added].slides and saved(tab).mounts[added].rows < 70
    for _ in 0..2 { tap_on(tab, "Undo") }
    expect saved(tab).mounts == as_added and tab.value("Size") == size
    tap_on(tab, "Put the card away")
    expect tab.count(css(".roller-card")) == 0 and tab.bounding_box(css("canvas")) == picture

    ((x, y), (to_x, to_y)) = (on_canvas(tab, wheel), on_canvas(tab, clear_place))
    tab.finger_down(css("canvas"), x, y)
    wait(34ms)
    expect tab.count(css(".roller-card")) == 1 and tab.bounding_box(css("canvas")) == picture
    tab.finger_move(css("canvas"), to_x, to_y)
    tab.finger_up()
    wait(34ms)
    moved_to = wheel_of(saved(tab).mounts[added])
    expect (moved_to - clear_place).length() < 3
    check_card(tab, width, height)
    tap_on(tab, "Take out")
  }
}

test "the card goes as the apprentice is switched on, which is a change of its own" {
  set_time_limit(120s)
  tab = open_stopped()
  click_on(tab, "Add a roller")
  expect tab.is_visible(css(".roller-card"))
  click_on(tab, "Apprentice")
  expect not tab.is_visible(css(".roller-card"))
  for rollers in [7, 6] {
    undo(tab)
    expect saved(tab).mounts.size == rollers
  }
}

test "on a small phone, the card gives way to the desk, and is back when that's folded" {
  set_time_limit(120s)
  tab = open_stopped(width: 375, height: 553, has_touch: true)
  tap_on(tab, "Add a roller")
  tap_on(tab, css(".controls .unfold"))
  expect is_within(tab.bounding_box("Correct"), tab.bounding_box(css(".desk")))
  expect tab.is_visible("Correct") and not tab.is_visible(css(".roller-card"))
  tap_on(tab, css(".controls .unfold"))
  expect tab.is_visible(css(".roller-card")) and tab.is_visible("1.36 stamps around")
}

// The second tap lands on the toolbar, which is back by then. Stet ignores it as a double press.
fn tap_twice(tab: BrowserTab, control: Str) {
  box = tab.bounding_box(control)
  for _ in 0..2 {
    tab.finger_down(css("main"), box.x + box.width / 2.0, box.y + box.height / 2.0)
    tab.finger_up()
    wait(150ms)
  }
}

test "on a sideways phone, a double tap on Take out or on the × does nothing more to the press" {
  set_time_limit(120s)
  (width, height, control, rollers) =
    each((667, 375, "Take out", 6), (568, 320, "Put the card away", 7))
  tab = open_stopped(width: width, height: height, has_touch: true)
  run_for(tab, 200ms)
  before = ledger(tab)
  tap_on(tab, "Add a roller")
  tap_twice(tab, control)
  run_for(tab, 200ms)
  expect saved(tab).mounts.size == rollers and not tab.is_visible(css(".roller-card"))
  expect ledger(tab) == before and before.rollers > 0
}
