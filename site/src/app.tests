import shading { Quad, Vec2, vec2 }
import test_tabs { BrowserTab, TestColor, css, open_blank_tab, open_tab, wait }
import ./stage

with test_tabs

const canvas = css("canvas")

fn open_press() -> BrowserTab {
  tab = open_blank_tab()
  tab.add_gpu()
  tab.resize(960, 600)
  tab.visit("/")
  wait(50ms)
  tab
}

// Where a place on the stage is on the canvas.
fn on_canvas(tab: BrowserTab, at: Vec2) -> (F64, F64) {
  box = tab.bounding_box(canvas)
  camera = stage.camera(F32(box.width / box.height))
  fraction = (at - camera.top_left) / camera.size
  (F64(fraction.x) * box.width, F64(fraction.y) * box.height)
}

fn color_at(tab: BrowserTab, at: Vec2) -> TestColor {
  (x, y) = on_canvas(tab, at)
  tab.color_at(canvas, x, y)
}

fn is_blue(color: TestColor) -> Bool { color.b > 110 and color.b > color.r + 60 }

fn is_pink(color: TestColor) -> Bool {
  color.r > 140 and color.r > color.g + 80 and color.b > color.g
}

fn is_gold(color: TestColor) -> Bool { color.r > 170 and color.g > 120 and color.r > color.b + 90 }
fn is_paper(color: TestColor) -> Bool { min(color.r, min(color.g, color.b)) > 195 }
fn is_dark(color: TestColor) -> Bool { max(color.r, max(color.g, color.b)) < 90 }

// A lane of the duct roller, on the side that faces the viewer.
fn on_duct(lane: F32) -> Vec2 { vec2(136, 86.5) + stage.lane_step * lane }

test "the rollers carry a rainbow, from blue at the front to gold at the back" {
  tab = open_press()
  expect is_blue(color_at(tab, on_duct(12)))
  expect is_pink(color_at(tab, on_duct(84)))
  expect is_gold(color_at(tab, on_duct(134)))
  expect is_dark(color_at(tab, on_duct(170)))
}

// A place on the sheet that fills this quad, given in cells from the middle of one of its stamps.
fn on_stamp(sheet: Quad, column: F32, row: F32, at: Vec2) -> Vec2 {
  cell = vec2((column - 1) * 56, (row - 0.5) * 66) + at
  sheet.center + sheet.across * (cell.x / 96) + sheet.down * (cell.y / 72)
}

// Two places on the sailboat stamp.
const sail = vec2(-1, 0)
const sky = vec2(18, -2)

test "a printed sheet rides out on the belt, with its sails left white" {
  tab = open_press()
  leaving = stage.on_belt(194)
  expect is_blue(color_at(tab, on_stamp(leaving, 1, 1, sky)))
  expect is_paper(color_at(tab, on_stamp(leaving, 1, 1, sail)))
}

test "each dabber shows its ink" {
  tab = open_press()
  expect is_gold(color_at(tab, stage.dabber_foot(5) - vec2(0, 19.5)))
  expect is_blue(color_at(tab, stage.dabber_foot(0) - vec2(0, 16.2)))
}

test "a browser with no GPU is told so" {
  tab = open_tab("/")
  wait(50ms)
  expect tab.is_visible("This page needs WebGPU.")
}
