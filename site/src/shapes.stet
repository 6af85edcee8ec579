// Flat shapes. Each function says how far a point is outside one, which is negative inside it.
import shading { Vec2, saturate }

pub fn circle(at: Vec2, center: Vec2, radius: F32) -> F32 { (at - center).length() - radius }

// This is exact on the edge, and only a fair guess away from it.
pub fn ellipse(at: Vec2, center: Vec2, radii: Vec2) -> F32 {
  (((at - center) / radii).length() - 1) * min(radii.x, radii.y)
}

pub fn rounded_box(at: Vec2, center: Vec2, half_size: Vec2, rounding: F32) -> F32 {
  beyond = (at - center).abs() - half_size + rounding
  beyond.max(Vec2.zero()).length() + min(max(beyond.x, beyond.y), 0.0) - rounding
}

// A line with round ends, which may both be in the same place.
pub fn stroke(at: Vec2, from: Vec2, to: Vec2, radius: F32) -> F32 {
  span = to - from
  along = saturate((at - from).dot(span) / max(span.length_squared(), 0.0001))
  (at - from - span * along).length() - radius
}

// The corners go clockwise.
pub fn triangle(at: Vec2, a: Vec2, b: Vec2, c: Vec2) -> F32 {
  max(outside_edge(at, a, b), max(outside_edge(at, b, c), outside_edge(at, c, a)))
}

fn outside_edge(at: Vec2, from: Vec2, to: Vec2) -> F32 {
  (at - from).cross((to - from).normalize_or_zero())
}

// A star with four points.
pub fn sparkle(at: Vec2, center: Vec2, radius: F32) -> F32 {
  offset = (at - center).abs()
  (offset.x.sqrt() + offset.y.sqrt()).powi(2) - radius * 1.5
}
