// Finds where a roller should come to rest. This only proposes places, and Train.of decides.
import math { tau }
import shading { Vec2, direction, vec2 }
import ./train { Coordinate, Mount, Refusal, Train }

// A roller is drawn from this far away to rest on one neighbor, or to bridge two.
const pull_of_one: F32 = 260
const pull_of_two: F32 = 620

pub fn center(mount: Mount) -> Vec2 { vec2(F32(mount.x), F32(mount.y)) }

fn coordinate(value: F32) -> Coordinate {
  Coordinate(value.round().to_int_clamped(-20_000, 20_000))
}

pub fn moved(mount: Mount, to: Vec2) -> Mount {
  Mount { ..mount, x: coordinate(to.x), y: coordinate(to.y) }
}

fn spacing(a: Mount, b: Mount) -> F32 { F32(a.radius() + b.radius()) }

// The roller resting on another, at this angle clockwise from three o'clock.
pub fn resting_on(mount: Mount, other: Mount, angle: F32) -> Mount {
  moved(mount, center(other) + direction(angle) * spacing(mount, other))
}

// The roller resting on another, on the side that faces this place.
pub fn resting_toward(mount: Mount, other: Mount, place: Vec2) -> Mount {
  toward = place - center(other)
  resting_on(mount, other, toward.y.atan2(toward.x))
}

// The roller touching both others, on the right as seen from `a` toward `b`. It's none if the
// roller is too small to reach them.
pub fn bridging(mount: Mount, a: Mount, b: Mount) -> Mount? {
  (to_a, to_b) = (spacing(mount, a), spacing(mount, b))
  span = center(b) - center(a)
  if span.length() > to_a + to_b { return none }
  along = (to_a * to_a - to_b * to_b + span.length_squared()) / (2 * span.length())
  aside = max(to_a * to_a - along * along, 0.0).sqrt()
  forward = try span.normalize()
  moved(mount, center(a) + forward * along + forward.perpendicular() * aside)
}

fn kept_in_frame(mount: Mount) -> Mount {
  radius = mount.radius()
  Mount {
    ..mount,
    x: Coordinate(Int(mount.x).clamp(train.frame_left + radius, train.frame_right - radius)),
    y: Coordinate(Int(mount.y).clamp(train.frame_top + radius, train.frame_floor - radius)),
  }
}

// The places that a roller could go, with the likeliest first.
fn candidates(wanted: Mount, others: [Mount]) -> List<Mount> {
  var places: List<(Mount, F32)> = [(wanted, 0.0)]
  for i, a in others {
    places.push((resting_toward(wanted, a, center(wanted)), pull_of_one))

    // In a crowded frame, the only free place may be around the other side.
    for hour in 0..12 {
      places.push((resting_on(wanted, a, F32(hour) * F32(tau) / 12), 0.0))
    }

    for j, b in others {
      if i != j and bridging(wanted, a, b) is some(place) { places.push((place, pull_of_two)) }
    }
  }

  places.sort_by(
    ((place, pull)) => ((center(place) - center(wanted)).length() - pull).to_int_clamped()
  )
  places.map(((place, _)) => place)
}

// `avoided_lock` says that a nearer place was passed over because the train would have locked.
pub data Fit { mount: Mount, avoided_lock: Bool }

// The best place near the wanted one for a roller to run among the others, if there's any.
pub fn settle(wanted: Mount, others: [Mount]) -> Fit? {
  var avoided_lock = false
  for mount in candidates(kept_in_frame(wanted), others) {
    _ = Train.of(others + [mount]) catch refusal {
      if refusal == Refusal.locked { avoided_lock = true }
      continue
    }

    return Fit { mount, avoided_lock }
  }

  none
}
