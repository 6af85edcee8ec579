// How far a roller has turned, and how far it has slid sideways.
import ./train { Mount, Spin }

// A sliding roller goes this many lanes to each side, and spends this many steps on each lane.
pub const reach = 5
const steps_per_lane = 13
const steps_to_side = reach * steps_per_lane
const stroke_steps = 4 * steps_to_side

pub type Slide = Int where -reach <= it <= reach
type Stroke = Int where 0 <= it < stroke_steps

// `turned` counts rows clockwise, and `stroke` counts steps through one trip to both sides.
pub data Pose { turned: u8 = 0, stroke: Stroke = 0 }

// The row that's now at this seat on the rim.
pub fn Pose.row_at(self, seat: Int, mount: Mount) -> Size {
  claim result < mount.rows

  (seat.floor_mod(mount.rows) - @turned).floor_mod(mount.rows)
}

// How many steps' worth of sliding the roller is from the middle.
fn Pose.swing(self) -> Int {
  ((@stroke + 3 * steps_to_side) % stroke_steps - 2 * steps_to_side).abs() - steps_to_side
}

// How many whole lanes the roller has slid toward the back of the press.
pub fn Pose.slide(self) -> Slide { (@swing() + steps_per_lane / 2).floor_div(steps_per_lane) }

// The same without rounding, so that the roller is seen to glide.
pub fn Pose.exact_slide(self) -> F32 { F32(@swing()) / F32(steps_per_lane) }

// The stroke is driven by the turning, so two sliding rollers that touch go opposite ways.
pub fn Pose.next(self, mount: Mount, spin: Spin) -> Pose {
  Pose {
    turned: u8((Int(@turned) + spin.step).floor_mod(mount.rows)),
    stroke: if mount.slides { (@stroke + spin.step).floor_mod(stroke_steps) } else { 0 },
  }
}
