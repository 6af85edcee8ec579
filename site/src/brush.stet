// Dabbing ink onto a roller by hand, and wiping it off.
import shading { smoothstep, vec2 }
import ./dabbers
import ./ink { Units, most_units }
import ./pots { Pot, full_color }
import ./press { Press, Spot }
import ./surface { Lane }
import ./train { plate }

pub type Brush = ink(Pot) | rag

pub fn Brush.radius(self) -> F32 {
  if self == :rag { 9 } else { 6 }
}

// Works on a round patch of a roller, which may wrap around it or hang over its end.
pub fn Brush.touch(self, edit press: Press, roller: Size, row: F32, lane: F32) {
  claim press.follows_uncut(old press)

  (reach, rows) = (@radius().to_int_clamped(0, 16), press.train.mounts[roller].rows)
  for down in -reach..=reach {
    for across in -reach..=reach {
      from_center = vec2(F32(down), F32(across)).length() / @radius()
      if from_center > 1 { continue }
      spot = Spot {
        roller,
        row: (row.to_int_clamped(0, rows) + down).floor_mod(rows),
        lane: Lane.of(lane.to_int_clamped(0, surface.lanes) + across) else continue,
      }

      match self {
        :ink(pot) => dabbers.top_up(edit press, spot, pot, dab_thickness(roller, from_center))
        :rag => press.wipe(spot)
      }
    }
  }
}

// A dab is thickest in the middle. One on the plate is thinner, since it's only split once.
fn dab_thickness(roller: Size, from_center: F32) -> Units {
  thickest: F32 = if roller == plate { 4 } else { 18 }
  Units((thickest * full_color * smoothstep(1.4, 0.5, from_center)).to_int_clamped(0, most_units))
}
