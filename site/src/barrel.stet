// A roller as it's seen. The shaders and the pointer both use this, so what's drawn under the
// pointer is what it touches.
import shading { Quad, Vec2, modulo }
import ./fitting
import ./press { Press }
import ./shapes
import ./stage { depth, full_turn, lane_step }

// `center` is that of the near end, or wheel. `turned` is in rows, and needn't be whole.
pub data Barrel { roller: u8, center: Vec2, rows: F32, turned: F32, slides: Bool }

// The press's rollers from the hindmost to the foremost, this fraction of the way to its next step.
pub fn barrels(press: Press, fraction: F32) -> List<Barrel> {
  var all = List<Barrel>()
  for roller, mount in press.train.mounts {
    pose = press.poses[roller]
    all.push(Barrel {
      roller: u8(roller),
      center: stage.from_train(fitting.center(mount)) + lane_step * pose.exact_slide(),
      rows: F32(mount.rows),
      turned: F32(pose.turned) + F32(press.train.spins[roller].step) * fraction,
      slides: mount.slides,
    })
  }

  all.sort_by(
    barrel => fitting.center(press.train.mounts[barrel.roller]).dot(lane_step).to_int_clamped()
  )
  all
}

pub fn Barrel.radius(self) -> F32 { @rows / full_turn }

pub fn Barrel.quad(self, margin: F32) -> Quad {
  Quad.stroke(@center, @center + depth, @radius() + margin)
}

pub fn Barrel.outside(self, at: Vec2) -> F32 {
  shapes.stroke(at, @center, @center + depth, @radius())
}

pub fn Barrel.outside_wheel(self, at: Vec2) -> F32 { shapes.circle(at, @center, @radius()) }

// A point on a roller's skin. `facing` is the way that it points, as seen from the roller's end.
pub data Skin { facing: Vec2, row: F32, lane: F32 }

// The point of the skin that's seen at this place in the picture.
pub fn Barrel.skin_at(self, at: Vec2) -> Skin {
  along = lane_step.normalize_or_zero()
  aside = (at - @center).dot(along.perpendicular()) / @radius()
  bulge = max(1 - aside * aside, 0.0).sqrt()
  facing = along * bulge + along.perpendicular() * aside
  lane = ((at - @center).dot(along) - bulge * @radius()) / lane_step.length()
  Skin { facing, row: @row_facing(facing), lane }
}

// The row that faces this way. Row 3 runs from 3.0 to 4.0.
pub fn Barrel.row_facing(self, facing: Vec2) -> F32 {
  modulo(facing.y.atan2(facing.x) / full_turn * @rows - @turned + 0.5, @rows)
}
