// Where the picked roller's card goes, so that it hides no wheel, hanging sheet or score.
import shading { Quad, Vec2, vec2 }
import ./layout { Layout, last_peg }
import ./pose
import ./stage
import ./train

// The card lies in a bottom corner of the picture, or else in place of part of the toolbar.
pub type Berth = corner(Area) | toolbar

// This is in pixels, from the picture's top left corner.
pub data Area { top_left: Vec2, bottom_right: Vec2 }

pub fn Area.size(self) -> Vec2 { @bottom_right - @top_left }

fn Area.overlaps(self, other: Area) -> Bool {
  shared = @bottom_right.min(other.bottom_right) - @top_left.max(other.top_left)
  shared.x > 0 and shared.y > 0
}

const card_width: F32 = 210
const margin: F32 = 8

// A picture that's this much wider than it's high has bare wall on its left.
const low_aspect: F32 = 2.2

// Wherever the card is shown, the picture is as wide as the window.
pub fn Berth.find(layout: Layout, window_width: F32, has_touch: Bool) -> Berth {
  picture = layout.camera.size * (window_width / layout.camera.size.x)
  card = vec2(card_width, if has_touch { 148 } else { 105 })

  // Each of these is above the line of advice, though the lowest only just is.
  left = vec2(margin, picture.y - 30 - card.y)
  right = vec2(picture.x - margin - card.x, picture.y - 38 - card.y)
  lowest = right + vec2(0, 14)
  is_low = picture.x >= low_aspect * picture.y
  work = work_on_show(layout, picture)
  for top_left in if is_low { [left, right, lowest] } else { [right, lowest, left] } {
    area = Area { top_left, bottom_right: top_left + card }
    if top_left.x >= 0 and top_left.y >= 0 and not work.any(part => part.overlaps(area)) {
      return :corner(area)
    }
  }

  :toolbar
}

// All of the frame, which is everywhere that a wheel can be, and each peg's sheet with its caption.
// So the card doesn't move as a roller is dragged or the lines fill.
fn work_on_show(layout: Layout, picture: Vec2) -> List<Area> {
  slide = (stage.lane_step * pose.reach).abs()
  frame = Area {
    top_left: layout.to_picture(stage.from_train(vec2(train.frame_left, train.frame_top)) - slide)
      * picture,
    bottom_right: layout.to_picture(
      stage.from_train(vec2(train.frame_right, F32(train.plate_mount.radius()))) + slide
    ) * picture,
  }

  sheets = List.filled_by(last_peg + 1, age => layout.place(age)) + [layout.kept_place()]
  sheets.map(sheet => with_caption(sheet, layout, picture)) + [frame]
}

// A caption ends within 8.4 cells of its sheet, unless the picture is so small that its type has
// stopped shrinking. Then it may also take two lines.
fn with_caption(sheet: Quad, layout: Layout, picture: Vec2) -> Area {
  cell = picture.x / layout.camera.size.x
  depth = if cell < 1.4 { 24 } else { max(8.4 * cell, 14) }
  half = sheet.across + sheet.down
  Area {
    top_left: layout.to_picture(sheet.center - half) * picture,
    bottom_right: layout.to_picture(sheet.center + half) * picture + vec2(0, depth),
  }
}
