// Helpers for the tests that open the page.
import json
import random
import shading { Quad, Vec2, vec2 }
import test_tabs { BrowserTab, TestColor, css, open_blank_tab, wait }
import ./layout { Layout }
import ./setup { Setup }

const canvas = css("canvas")

// Where things are in any wide window.
pub const room = Layout(2)

// Drawing in software is slow, so nothing is drawn until a test calls `look`.
pub fn open_press(width: Int = 960, height: Int = 560, has_touch: Bool = false) -> BrowserTab {
  tab = open_blank_tab()
  tab.add_gpu()
  if has_touch { tab.add_touch_screen() }
  tab.set_gpu_drawing(false)
  tab.resize(width, height)
  tab.visit("/")
  wait(50ms)
  tab
}

// A first visit, with the press stopped at once.
pub fn open_stopped(width: Int = 1280, height: Int = 800, has_touch: Bool = false) -> BrowserTab {
  tab = open_press(width: width, height: height, has_touch: has_touch)
  tab.click("Stop the press")
  tab
}

pub fn reload(tab: BrowserTab) {
  tab.reload()
  wait(50ms)
}

pub fn reopen_on(tab: BrowserTab, setup: Setup) {
  tab.store(:local, "setup", json.encode(setup))
  reload(tab)
}

// Draws the picture, for `color_at` to read.
pub fn look(tab: BrowserTab) {
  tab.set_gpu_drawing(true)
  wait(34ms)
  tab.set_gpu_drawing(false)
}

pub fn run_for(tab: BrowserTab, time: Duration) {
  tab.set_frame_rate(5)
  wait(time)
  tab.set_frame_rate(60)
  wait(250ms)
}

// Prints until every peg is taken and the last has a wad on it, and then stops.
pub fn fill_lines(tab: BrowserTab) {
  tab.type("Speed", "16")
  run_for(tab, 5s)
  tab.click("Stop the press")
}

pub fn resize(tab: BrowserTab, width: Int, height: Int) {
  tab.resize(width, height)
  wait(50ms)
}

// Windows of all shapes, from the smallest that README.md gives, and others drawn between them.
pub fn windows() -> List<(Int, Int)> {
  var all: List<(Int, Int)> = [(320, 480), (640, 320), (320, 900), (1300, 320), (1000, 600)]
  var rng = random.new(26)
  for width in 320..1300 by 50 {
    lowest = if width < 640 { 480 } else { 320 }
    all.push((width + rng.below(50), lowest + rng.below(900 - lowest)))
  }

  all
}

// ## The controls
// Each of these waits two frames, so that the page shows what came of it.

pub fn click_on(tab: BrowserTab, control: Str) {
  tab.click(control)
  wait(34ms)
}

pub fn tap_on(tab: BrowserTab, control: Str) {
  tab.tap(control)
  wait(34ms)
}

pub fn press_key(tab: BrowserTab, key: Str) {
  tab.press(key)
  wait(34ms)
}

pub fn undo(tab: BrowserTab) { click_on(tab, "Undo") }

pub fn pick(tab: BrowserTab, menu: Str, item: Str) {
  tab.click(menu)
  click_on(tab, item)
}

// Presses on a slider, and lets go at the last of these fractions of its length.
pub fn pull(tab: BrowserTab, slider: Str, fractions: [F64]) {
  box = tab.bounding_box(slider)
  for k, fraction in fractions {
    tab.point_at(slider, box.width * fraction, box.height / 2.0)
    if k == 0 { tab.pointer_down() }
    wait(34ms)
  }

  tab.pointer_up()
  wait(34ms)
}

// Puts a finger on a slider, and slides it to this fraction of its length.
pub fn slide(tab: BrowserTab, slider: Str, from: F64, to: F64) {
  box = tab.bounding_box(slider)
  tab.finger_down(slider, box.width * from, box.height / 2.0)
  for fraction in [(from + to) / 2.0, to] {
    tab.finger_move(slider, box.width * fraction, box.height / 2.0)
    wait(17ms)
  }

  tab.finger_up()
  wait(34ms)
}

// ## The picture

// Where a place on the stage is on the canvas.
pub fn on_canvas(tab: BrowserTab, at: Vec2) -> (F64, F64) {
  box = tab.bounding_box(canvas)
  fraction = Layout(F32(box.width / box.height)).to_picture(at)
  (F64(fraction.x) * box.width, F64(fraction.y) * box.height)
}

pub fn point_at(tab: BrowserTab, at: Vec2) {
  (x, y) = on_canvas(tab, at)
  tab.point_at(canvas, x, y)
  wait(17ms)
}

// The finger is gone again before the next frame.
pub fn tap(tab: BrowserTab, at: Vec2) {
  (x, y) = on_canvas(tab, at)
  tab.finger_down(canvas, x, y)
  tab.finger_up()
}

// Presses at the first place, and lets go at the last.
pub fn drag(tab: BrowserTab, path: [Vec2]) {
  point_at(tab, path[0])
  tab.pointer_down()
  for at in path { point_at(tab, at) }
  tab.pointer_up()
  wait(17ms)
}

pub fn color_at(tab: BrowserTab, at: Vec2) -> TestColor {
  (x, y) = on_canvas(tab, at)
  tab.color_at(canvas, x, y)
}

pub fn is_blue(color: TestColor) -> Bool { color.b > 110 and color.b > color.r + 60 }

pub fn is_pink(color: TestColor) -> Bool {
  color.r > 140 and color.r > color.g + 80 and color.b > color.g
}

pub fn is_gold(color: TestColor) -> Bool {
  color.r > 170 and color.g > 120 and color.r > color.b + 90
}

pub fn is_paper(color: TestColor) -> Bool { min(color.r, min(color.g, color.b)) > 195 }
pub fn is_dark(color: TestColor) -> Bool { max(color.r, max(color.g, color.b)) < 90 }

// A place on the sheet that fills this quad, given in cells from the middle of one of its stamps.
pub fn on_stamp(sheet: Quad, column: F32, row: F32, at: Vec2) -> Vec2 {
  cell = vec2((column - 1) * 56, (row - 0.5) * 66) + at
  sheet.center + sheet.across * (cell.x / 96) + sheet.down * (cell.y / 72)
}

// Two places on the sailboat stamp.
pub const sail = vec2(-1, 0)
pub const sky = vec2(18, -2)

pub fn on_block(at: Vec2) -> Vec2 { room.block + at * layout.block_scale }

pub fn shows_boats(tab: BrowserTab, sheet: Quad) -> Bool {
  is_blue(color_at(tab, on_stamp(sheet, 1, 1, sky)))
    and is_paper(color_at(tab, on_stamp(sheet, 1, 1, sail)))
}

// The fish's tail is where the boat has sky, and it has open water below it.
pub fn shows_fish(tab: BrowserTab, sheet: Quad) -> Bool {
  is_paper(color_at(tab, on_stamp(sheet, 1, 1, vec2(17, 3))))
    and is_blue(color_at(tab, on_stamp(sheet, 1, 1, vec2(3, 18))))
}

// ## What the page says and saves

pub fn advice(tab: BrowserTab) -> Text {
  [line] = tab.texts(css(".hint"))[..] else panic("there's one line of advice")
  line
}

pub fn large_captions(tab: BrowserTab) -> List<Text> { tab.texts(css(".caption.large")) }

pub data Figures { dabbed: Int, rollers: Int, plate: Int, sheets: Int, rag: Int }

// Reads the ledger, and checks that it adds up.
pub fn ledger(tab: BrowserTab) -> Figures {
  expect tab.texts(css(".ledger dt")) == ["Dabbed on", "Rollers", "Plate", "Sheets", "Rag"]
  numbers = tab.texts(css(".ledger dd")).filter_map(text => text.replace(",", "").to_int())
  [dabbed, rollers, plate, sheets, rag] = numbers[..] else panic("the ledger has five numbers")
  expect dabbed == rollers + plate + sheets + rag
  Figures { dabbed, rollers, plate, sheets, rag }
}

// The six keys as the desk writes them, which is also where their sliders stand.
pub fn desk_keys(tab: BrowserTab) -> List<Int> {
  values = List.filled_by(6, stripe => tab.value("Key {stripe + 1}"))
  expect tab.texts(css(".stripe .setting")) == values.map(value => "{value}%")
  values.filter_map(value => value.to_int())
}

pub fn saved(tab: BrowserTab) -> Setup {
  json.decode<Setup>(tab.stored(:local, "setup") else panic("nothing is saved"))
}
