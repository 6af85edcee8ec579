// Places on the stage that the tests press on or look at. They're the same in any window.
import shading { Vec2, vec2 }
import ./fitting
import ./stage
import ./train { Mount }

// A lane of the duct roller, on the side that faces the viewer.
pub fn on_duct(lane: F32) -> Vec2 { vec2(136, 86.5) + stage.lane_step * lane }

// This is its lane 50, which is in stripe 3.
pub const duct_skin = vec2(166, 68.5)

pub fn on_dabber(dabber: Int) -> Vec2 { stage.dabber_foot(dabber) - vec2(0, 12) }

pub fn wheel_of(mount: Mount) -> Vec2 { stage.from_train(fitting.center(mount)) }

// The wheels of Classic's roller on the plate, and of the one that rides on that.
pub const form_wheel = vec2(146.2, 174.2)
pub const rider_wheel = vec2(133.4, 156)

// A roller that's left here touches none of Classic's.
pub const clear_place = vec2(90, 120)

pub const bare_wall = vec2(5, 5)
