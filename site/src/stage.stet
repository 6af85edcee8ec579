// Where things are in the picture, which is measured in cells of a roller's skin.
//
// The press is a flat drawing, as in an old patent. Each roller is a true circle seen end on, with
// its length swept up and to the right so that its lanes show.
import math { tau }
import shading { Quad, Vec2, vec2 }
import ./dabbers
import ./fitting
import ./surface { lanes }
import ./train

// One lane further back is this far across the picture.
pub const lane_step = vec2(0.6, -0.36)
pub const depth = lane_step * F32(lanes)

pub const full_turn = F32(tau)
pub const units_per_cell = full_turn * train.radius_per_row
pub const plate_axle = vec2(150, 218)
pub const paper_y = plate_axle.y + train.plate_rows / full_turn

// These convert between the picture and the train's own units.
pub fn from_train(place: Vec2) -> Vec2 { plate_axle + place / units_per_cell }
pub fn to_train(at: Vec2) -> Vec2 { (at - plate_axle) * units_per_cell }

// The middle of the stripe where a dabber comes down on the duct roller.
pub fn dabber_foot(dabber: Int) -> Vec2 {
  top = from_train(fitting.center(train.duct_mount) - vec2(0, F32(train.duct_mount.radius())))
  top + lane_step * ((F32(dabber) + 0.5) * dabbers.stripe_lanes)
}

// A sheet on the belt, when this many of its rows have passed under the plate.
pub fn on_belt(travel: F32) -> Quad {
  half_length: F32 = train.plate_rows / 2
  Quad {
    center: vec2(plate_axle.x + travel + 0.5 - half_length, paper_y) + depth / 2,
    across: vec2(half_length, 0),
    down: depth / -2,
  }
}
