import shading { Quad, Vec2, vec2 }
import test_tabs { BrowserTab, TestColor, css, open_blank_tab, open_tab, wait }
import ./layout { Layout }
import ./stage

with test_tabs

const canvas = css("canvas")

fn open_press() -> BrowserTab {
  tab = open_blank_tab()
  tab.add_gpu()
  tab.resize(960, 600)
  tab.visit("/")
  wait(50ms)
  tab
}

// Where a place on the stage is on the canvas.
fn on_canvas(tab: BrowserTab, at: Vec2) -> (F64, F64) {
  box = tab.bounding_box(canvas)
  fraction = Layout(F32(box.width / box.height)).to_picture(at)
  (F64(fraction.x) * box.width, F64(fraction.y) * box.height)
}

fn color_at(tab: BrowserTab, at: Vec2) -> TestColor {
  (x, y) = on_canvas(tab, at)
  tab.color_at(canvas, x, y)
}

fn is_blue(color: TestColor) -> Bool { color.b > 110 and color.b > color.r + 60 }

fn is_pink(color: TestColor) -> Bool {
  color.r > 140 and color.r > color.g + 80 and color.b > color.g
}

fn is_gold(color: TestColor) -> Bool { color.r > 170 and color.g > 120 and color.r > color.b + 90 }
fn is_paper(color: TestColor) -> Bool { min(color.r, min(color.g, color.b)) > 195 }
fn is_dark(color: TestColor) -> Bool { max(color.r, max(color.g, color.b)) < 90 }

// A lane of the duct roller, on the side that faces the viewer.
fn on_duct(lane: F32) -> Vec2 { vec2(136, 86.5) + stage.lane_step * lane }

test "the rollers carry a rainbow, from blue at the front to gold at the back" {
  tab = open_press()
  expect is_blue(color_at(tab, on_duct(12)))
  expect is_pink(color_at(tab, on_duct(84)))
  expect is_gold(color_at(tab, on_duct(134)))
  expect is_dark(color_at(tab, on_duct(158)))
}

// A place on the sheet that fills this quad, given in cells from the middle of one of its stamps.
fn on_stamp(sheet: Quad, column: F32, row: F32, at: Vec2) -> Vec2 {
  cell = vec2((column - 1) * 56, (row - 0.5) * 66) + at
  sheet.center + sheet.across * (cell.x / 96) + sheet.down * (cell.y / 72)
}

// Two places on the sailboat stamp.
const sail = vec2(-1, 0)
const sky = vec2(18, -2)

test "a printed sheet rides out on the belt, with its sails left white" {
  tab = open_press()
  expect shows_boats(tab, stage.on_belt(194))
}

// Lets the press run for a while. Drawing in software is slow, so only the last frames are drawn.
fn run_for(tab: BrowserTab, time: Duration) {
  tab.set_gpu_drawing(false)
  tab.set_frame_rate(5)
  wait(time)
  tab.set_frame_rate(60)
  tab.set_gpu_drawing(true)
  wait(50ms)
}

const room = Layout(1.6)

fn shows_boats(tab: BrowserTab, sheet: Quad) -> Bool {
  is_blue(color_at(tab, on_stamp(sheet, 1, 1, sky)))
    and is_paper(color_at(tab, on_stamp(sheet, 1, 1, sail)))
}

test "sheets gather on the drying lines" {
  tab = open_press()
  expect shows_boats(tab, room.place(0)) and shows_boats(tab, room.kept_place())
  expect shows_boats(tab, room.place(4))
  expect is_dark(color_at(tab, room.place(6).center))
  run_for(tab, 6s)
  expect shows_boats(tab, room.place(6))
}

test "the sheets are still there after the GPU has been lost" {
  set_time_limit(120s)
  tab = open_press()
  tab.lose_gpu(missing_for: 1s)
  run_for(tab, 2.6s)
  expect shows_boats(tab, room.place(4))
}

// The colors up the line along which a dabber's knob bobs.
fn around_knob(tab: BrowserTab, dabber: Int) -> List<TestColor> {
  List.filled_by(3, k => color_at(tab, stage.dabber_foot(dabber) - vec2(0, F32(16 + k * 3))))
}

test "each dabber shows its ink" {
  tab = open_press()
  expect around_knob(tab, 0).any(is_blue) and not around_knob(tab, 0).any(is_gold)
  expect around_knob(tab, 3).any(is_pink)
}

test "a browser with no GPU is told so" {
  tab = open_tab("/")
  wait(50ms)
  expect tab.is_visible("This page needs WebGPU.")
}
