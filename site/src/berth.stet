// Where the picked roller's card goes, so that it hides no wheel, hanging sheet or score.
import shading { Quad, Vec2, vec2 }
import ./layout { Layout, last_peg }
import ./pose
import ./stage
import ./train

// The card lies in a bottom corner of the picture, or else in place of part of the toolbar.
pub type Berth = corner(Area) | toolbar

// This is in pixels, from the picture's top left corner.
pub data Area { top_left: Vec2, bottom_right: Vec2 }

pub fn Area.size(self) -> Vec2 { @bottom_right - @top_left }

fn Area.overlaps(self, other: Area) -> Bool {
  shared = @bottom_right.min(other.bottom_right) - @top_left.max(other.top_left)
  shared.x > 0 and shared.y > 0
}

const card_width: F32 = 210
const side_margin: F32 = 8

// A picture that's this much wider than it's high has bare wall on its left.
const low_aspect: F32 = 2.2

// ## Sizes that have to agree with style.css
// They're in pixels unless they say cells, and berth.tests measures them on the page.

// `.stage .roller-card` comes to 102 high at that width. A touch screen's controls are larger and
// take a second row, which makes it 144. If it were higher than these, it would scroll.
const card_height: F32 = 105
const touch_card_height: F32 = 148

// How far above the picture's bottom edge the card lies. `.hint` is 3 up and 19.5 high, so the
// least only just clears it, and the other two are what looks best.
const least_lift: F32 = 24
const left_lift: F32 = 30
const right_lift: F32 = 38

// `.caption` begins 1.6 cells under its sheet, and a line of it is 1.2 times as high as its type.
// The type of `.caption.large` is 5.6 cells or 9 pixels, whichever is more, so it ends within the
// greater of these. It's larger on an upright phone, but there the sheets hang far from the card.
const caption_cells: F32 = 8.4
const caption_pixels: F32 = 14

// With fewer pixels to a cell than this, a large caption may not fit its sheet, and takes two
// lines.
const wrapping_cell: F32 = 1.4
const wrapped_caption_pixels: F32 = 24

// ## Finding a place

// Wherever the card is shown, the picture is as wide as the window.
pub fn Berth.find(layout: Layout, window_width: F32, has_touch: Bool) -> Berth {
  picture = layout.camera.size * (window_width / layout.camera.size.x)
  card = vec2(card_width, if has_touch { touch_card_height } else { card_height })
  left = vec2(side_margin, picture.y - left_lift - card.y)
  right = vec2(picture.x - side_margin - card.x, picture.y - right_lift - card.y)
  lowest = right + vec2(0, right_lift - least_lift)
  is_low = picture.x >= low_aspect * picture.y
  work = work_on_show(layout, picture)
  for top_left in if is_low { [left, right, lowest] } else { [right, lowest, left] } {
    area = Area { top_left, bottom_right: top_left + card }
    if top_left.x >= 0 and top_left.y >= 0 and not work.any(part => part.overlaps(area)) {
      return :corner(area)
    }
  }

  :toolbar
}

// All of the frame, which is everywhere that a wheel can be, and each peg's sheet with its caption.
// So the card doesn't move as a roller is dragged or the lines fill.
fn work_on_show(layout: Layout, picture: Vec2) -> List<Area> {
  slide = (stage.lane_step * pose.reach).abs()
  frame = Area {
    top_left: layout.to_picture(stage.from_train(vec2(train.frame_left, train.frame_top)) - slide)
      * picture,
    bottom_right: layout.to_picture(
      stage.from_train(vec2(train.frame_right, F32(train.plate_mount.radius()))) + slide
    ) * picture,
  }

  sheets = List.filled_by(last_peg + 1, age => layout.place(age)) + [layout.kept_place()]
  sheets.map(sheet => with_caption(sheet, layout, picture)) + [frame]
}

// How far under its sheet a caption ends, with this many pixels to a cell.
fn caption_depth(cell: F32) -> F32 {
  if cell < wrapping_cell { return wrapped_caption_pixels }
  max(caption_cells * cell, caption_pixels)
}

fn with_caption(sheet: Quad, layout: Layout, picture: Vec2) -> Area {
  depth = caption_depth(picture.x / layout.camera.size.x)
  half = sheet.across + sheet.down
  Area {
    top_left: layout.to_picture(sheet.center - half) * picture,
    bottom_right: layout.to_picture(sheet.center + half) * picture + vec2(0, depth),
  }
}
