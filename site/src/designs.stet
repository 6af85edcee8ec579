// Ready-made stamps. Each is a white picture cut out of a solid field, since a ghost shows best on
// a solid. They're drawn from -25 to 25 across, and from -30 to 30 down.
import shading { Vec2, abs, cos, modulo, sin, vec2 }
import ./shapes { circle, ellipse, rounded_box, sparkle, stroke, triangle }

pub table Design | label: Str {
  boat           | "Sailboat"
  moon           | "Moonrise"
  fish           | "Fish"
  flower         | "Daisy"
  cat            | "Cat"
  ring           | "Ghost test"
  solid          | "Solid"
  blank          | "Blank"
}

pub fn Design.is_raised(self, at: Vec2) -> Bool {
  is_cut = match self {
    :boat => boat(at)
    :moon => moon(at)
    :fish => fish(at)
    :flower => flower(at)
    :cat => cat(at)
    :ring => abs(circle(at, vec2(0, -14), 8)) < 3 or rounded_box(at, vec2(0, 14), vec2(8, 8), 0) < 0
    :solid => false
    :blank => true
  }

  not is_cut
}

fn boat(at: Vec2) -> Bool {
  mainsail = triangle(at, vec2(-6, -22), vec2(9, 7), vec2(-6, 7))
  jib = triangle(at, vec2(-8, -16), vec2(-8, 7), vec2(-19, 7))
  hull = max(ellipse(at, vec2(-4, 8), vec2(16, 8)), 9 - at.y)
  sun = circle(at, vec2(14, -19), 6)
  crest = at.y + abs(sin(at.x * 0.32 + 0.6)) * -2.4
  is_wave = abs(crest - 17.5) < 0.9 or abs(crest - 23.5) < 0.9
  mainsail < 0 or jib < 0 or hull < 0 or sun < 0 or is_wave
}

fn moon(at: Vec2) -> Bool {
  crescent = max(circle(at, vec2(-8, -14), 11), -circle(at, vec2(-2.5, -17), 9.5))
  stars = min(sparkle(at, vec2(14, -21), 5), sparkle(at, vec2(7, -7), 3.5))
  ridge = min(abs(at.x - 13) * 1.1 - 1, abs(at.x + 10) * 0.9 + 8)
  snow_line = ridge * 0.4 + 9 + abs(modulo(at.x, 6) - 3) * 1.2
  is_snow = ridge < at.y < max(snow_line, ridge + 1.8)
  crescent < 0 or stars < 0 or is_snow
}

fn fish(at: Vec2) -> Bool {
  body = ellipse(at, vec2(-4, 3), vec2(16, 10))
  tail = triangle(at, vec2(8, 3), vec2(21, -7), vec2(21, 13))
  fin = triangle(at, vec2(-9, -5), vec2(4, -13), vec2(3, -3))
  eye = circle(at, vec2(-13, 1), 2)
  from_nose = circle(at, vec2(-22, 3), 0)
  is_stripe = 14 < from_nose < 27 and modulo(from_nose - 14, 5.5) < 1.8 and body < -1.5
  is_bubble =
    abs(circle(at, vec2(-17, -13), 2.2)) < 0.9 or abs(circle(at, vec2(-11, -22), 3.6)) < 0.9
  is_sand = abs(at.y - 23 - sin(at.x * 0.25) * 2) < 0.9
  (min(body, min(tail, fin)) < 0 and eye > 0 and not is_stripe) or is_bubble or is_sand
}

fn flower(at: Vec2) -> Bool {
  head = at - vec2(0, -9)
  petal = abs(cos(head.y.atan2(head.x) * 4))
  is_petal = 5.8 < head.length() < 9 + 8.5 * petal.sqrt() and petal > 0.3
  stem = stroke(at, vec2(0, 10), vec2(0, 27), 1)
  leaves = ellipse(vec2(abs(at.x), at.y + abs(at.x) * 0.6), vec2(9, 24), vec2(7.5, 3.2))
  is_petal or head.length() < 3.2 or stem < 0 or leaves < 0
}

// A cat on a wall, against the full moon.
fn cat(at: Vec2) -> Bool {
  mirrored = vec2(abs(at.x + 2), at.y)
  head = ellipse(mirrored, vec2(0, -9), vec2(7.5, 6))
  ears = triangle(mirrored, vec2(1, -13), vec2(7, -20), vec2(7, -10))
  body = ellipse(mirrored, vec2(0, 9), vec2(9, 15))
  tail = max(abs(circle(at, vec2(8, 2), 6.5)) - 1.4, 8 - at.x - max(at.y - 4, 0.0))
  eyes = ellipse(mirrored, vec2(3, -9.5), vec2(1.6, 1.3))
  is_sky =
    circle(at, vec2(0, -6), 21) < 0 and at.y < 13 and min(min(head, ears), min(body, tail)) > 0
  is_joint = at.y > 17 and modulo(at.x + (if at.y > 23 { 6 } else { 0 }), 12) < 1
  is_sky or eyes < 0 or is_joint or abs(at.y - 17.5) < 0.5 or abs(at.y - 23.5) < 0.5
}
