// Where the things around the press go, and how much of the stage is in view.
import shading { Camera2d, Quad, Vec2, vec2 }
import ./stamp

pub const sheets_per_line = 4
pub const line_count = 2
const small_width: F32 = 43
const large_width: F32 = 88
const small_pitch = vec2(45.5, 48)

// `lines` is the center of the top left sheet on the drying lines. `latest` and `kept` are those of
// the two large sheets.
pub data Layout { camera: Camera2d, lines: Vec2, latest: Vec2, kept: Vec2, block: Vec2, rag: Vec2 }

const wide = Layout {
  camera: Camera2d { top_left: vec2(0, 0), size: vec2(484, 268) },
  lines: vec2(319, 27),
  latest: vec2(433, 143),
  kept: vec2(341.5, 143),
  block: vec2(40, 84),
  rag: vec2(40, 166),
}

// In a tall window, everything hangs on the wall above the press.
const tall = Layout {
  camera: Camera2d { top_left: vec2(42, -192), size: vec2(264, 460) },
  lines: vec2(141, -163),
  latest: vec2(255, -47),
  kept: vec2(163.5, -47),
  block: vec2(80, -108),
  rag: vec2(80, -24),
}

// `aspect` is the picture's width over its height. The view grows to that shape.
pub fn Layout.new(aspect: F32) -> Layout {
  chosen = if aspect < wide.camera.size.x / tall.camera.size.y { tall } else { wide }
  needed = chosen.camera
  size = needed.size.max(vec2(needed.size.y * aspect, needed.size.x / aspect))
  top_left = needed.top_left - (size - needed.size) * vec2(0.5, 0.6)
  Layout { ..chosen, camera: Camera2d { top_left, size } }
}

// These convert between the stage and the picture, which runs from (0, 0) to (1, 1).
pub fn Layout.to_picture(self, at: Vec2) -> Vec2 { (at - @camera.top_left) / @camera.size }
pub fn Layout.from_picture(self, at: Vec2) -> Vec2 { @camera.top_left + at * @camera.size }

// The drawing block is a stamp, enlarged this much.
pub const block_scale: F32 = 1.15

pub fn Layout.block_half_size(self) -> Vec2 { stamp.half_size * block_scale }

// A place on the stage, in cells from the middle of the stamp.
pub fn Layout.to_stamp(self, at: Vec2) -> Vec2 { (at - @block) / block_scale }

pub fn Layout.rag_half_size(self) -> Vec2 { vec2(17, 20) }

fn sheet_at(center: Vec2, width: F32) -> Quad {
  Quad.rectangle(center, vec2(width, width * 0.75), 0)
}

pub fn Layout.kept_place(self) -> Quad { sheet_at(@kept, large_width) }

// The last peg holds all the old sheets in one wad.
pub const last_peg = sheets_per_line * line_count

// Where a sheet hangs when this many have been printed since. The newest is shown large. From there
// a sheet goes left along the lower line, and back along the upper one.
pub fn Layout.place(self, age: Int) -> Quad {
  if age == 0 { return sheet_at(@latest, large_width) }
  peg = min(age, last_peg) - 1
  (column, line) = if peg < sheets_per_line {
    (sheets_per_line - 1 - peg, 1)
  } else {
    (peg - sheets_per_line, 0)
  }

  sheet_at(@lines + vec2(F32(column), F32(line)) * small_pitch, small_width)
}
