// The plate carries one stamp six times over, three across and two down.
//
// The paper runs to the right, so a sheet's first row is its right edge. Its first lane is at the
// front of the press, and is its bottom edge.
import shading { Vec2, vec2 }
import ./press { Press }
import ./surface { lanes }
import ./train { plate_rows }

pub const width = 56
pub const height = 66
pub const across = 3
pub const down = 2
pub const margin_x = (plate_rows - across * width) / 2
pub const margin_y = (lanes - down * height) / 2

// This much is left white on each side of a stamp, for the perforations.
pub const gutter = 3

// A stamp is drawn in cells from its center, with y running down.
pub const half_size = vec2(width / 2, height / 2)

// Calls `choose` for each cell inside the gutters, with its place on the stamp. That raises it,
// cuts it away or leaves it alone.
pub fn carve(edit press: Press, choose: fn(Vec2) -> Bool?) {
  for row in 0..plate_rows { carve_row(edit press, row, choose) }
}

pub fn carve_row(edit press: Press, row: Size, choose: fn(Vec2) -> Bool?) {
  from_left = plate_rows - 1 - row - margin_x
  x = from_left.floor_mod(width)
  if not (0 <= from_left < across * width and gutter <= x < width - gutter) { return }
  for y in gutter..height - gutter {
    is_raised = choose(vec2(F32(x), F32(y)) + 0.5 - half_size) else continue
    for tier in 0..down {
      press.set_relief(row, lanes - 1 - (margin_y + tier * height + y), is_raised)
    }
  }
}

// A new plate is raised all over.
pub fn cut_away_all(edit press: Press) {
  for row in 0..plate_rows {
    for lane in 0..lanes { press.set_relief(row, lane, false) }
  }
}
