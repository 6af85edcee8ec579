// How far a roller has turned, and how far it has slid sideways.
import ./train { Mount, Spin }

// A sliding roller goes this many lanes to each side, and spends this many steps on each lane.
pub const reach = 5
const steps_per_lane = 13
const steps_to_side = reach * steps_per_lane
const stroke_steps = 4 * steps_to_side

pub type Slide = Int where -reach <= it <= reach
type Stroke = Int where 0 <= it < stroke_steps

// `turned` counts rows clockwise, and `stroke` counts steps through one trip to both sides.
pub data Pose { turned: u8 = 0, stroke: Stroke = 0 }

// The row that's now at this seat on the rim.
pub fn Pose.row_at(self, seat: Int, mount: Mount) -> Size {
  claim result < mount.rows and (result + @turned - seat).floor_mod(mount.rows) == 0

  (seat.floor_mod(mount.rows) - @turned).floor_mod(mount.rows)
}

// How many steps' worth of sliding the roller is from the middle.
fn Pose.swing(self) -> Int {
  ((@stroke + 3 * steps_to_side) % stroke_steps - 2 * steps_to_side).abs() - steps_to_side
}

// How many whole lanes the roller has slid toward the back of the press.
pub fn Pose.slide(self) -> Slide { (@swing() + steps_per_lane / 2).floor_div(steps_per_lane) }

// The same without rounding, so that the roller is seen to glide.
pub fn Pose.exact_slide(self) -> F32 { F32(@swing()) / F32(steps_per_lane) }

// A stroke passes through the middle twice. This is the step along it toward the nearer time.
fn Pose.way_to_middle(self) -> Int {
  past = @stroke % (2 * steps_to_side)
  if past == 0 { 0 } else if past <= steps_to_side { -1 } else { 1 }
}

// The stroke is driven by the turning, so two sliding rollers that touch go opposite ways.
pub fn Pose.next(self, mount: Mount, spin: Spin) -> Pose {
  // Every row moves on to the next seat, the way that the roller spins.
  claim every seat in 0..mount.rows {
    result.row_at(seat + spin.step, mount) == @row_at(seat, mount)
  }

  // A roller only slides while it turns, and by no more than a lane at a time.
  claim (result.slide() - @slide()).abs() <= spin.step.abs()

  // One that isn't set to slide makes straight for the middle, and stays there.
  claim if not mount.slides {
    result.swing().abs() == max(@swing().abs() - spin.step.abs(), 0)
  }

  slid = if mount.slides { spin.step } else { @way_to_middle() * spin.step.abs() }
  Pose {
    turned: u8((Int(@turned) + spin.step).floor_mod(mount.rows)),
    stroke: (@stroke + slid).floor_mod(stroke_steps),
  }
}

pub proof fn row_is_at_one_seat(pose: Pose, mount: Mount, a: Int, b: Int) {
  require 0 <= a < mount.rows and 0 <= b < mount.rows
  claim if a != b { pose.row_at(a, mount) != pose.row_at(b, mount) }
}
