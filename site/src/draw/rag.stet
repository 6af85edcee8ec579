// The cleaning rag, which hangs from a nail and is stained by all that it has wiped up.
import gpu
import graphics { RenderPass }
import shading {
  Quad, Rgb, Vec2, Vec3, abs, black, exp, ln, noise, rgb, sin, smoothstep, vec2, vec3,
}
import ../ink { Tally }
import ../layout { Layout }
import ./paint { cover, tint }

const linen = rgb(0.68, 0.64, 0.55)
const ticking = rgb(0.3, 0.36, 0.45)

pub fn draw(edit pass: RenderPass, layout: Layout, wiped: Tally, pixel_size: F32) {
  (center, half_size) = (layout.rag, layout.rag_half_size())
  soil = vec3(soil_of(wiped.cyan), soil_of(wiped.magenta), soil_of(wiped.yellow))
  pass.draw_quads(
    gpu.Buffer.of([center]),
    :alpha,
    middle => Quad.rectangle(middle, half_size * 2.6, 0),
    (pixel, middle) => {
      at = pixel.position_2d() - middle + vec2(0, half_size.y)
      shadow = black.with_alpha(0.45 * smoothstep(3, -2, outside(at + vec2(1, -2), half_size)))
      shadow.mix(cloth(at, half_size, soil).opaque(), cover(outside(at, half_size), pixel_size))
    },
  )
}

// This runs from 0.0 to 1.0, so that one wipe shows and a hundred washes aren't all black.
fn soil_of(units: Int) -> F32 { 1 - 1 / (1 + ln(1 + F32(units) / 60_000) * 0.35) }

// The cloth fans out from the nail, which is at the origin.
fn half_width(at: Vec2, half_size: Vec2) -> F32 {
  1.2 + half_size.x * (1 - exp(-max(at.y, 0.0) / 17))
}

// This runs from -1.0 to 1.0 across the folds.
fn across_folds(at: Vec2, half_size: Vec2) -> F32 { at.x / half_width(at, half_size) }

fn hem(across: F32, half_size: Vec2) -> F32 {
  half_size.y * (2 - 0.75 * abs(across - 0.15)) + sin(across * 9) * 1.3
}

fn outside(at: Vec2, half_size: Vec2) -> F32 {
  across = across_folds(at, half_size)
  beside = abs(at.x) - half_width(at, half_size)
  max(max(beside, -at.y), (at.y - hem(across, half_size)) * 0.7)
}

fn cloth(at: Vec2, half_size: Vec2, soil: Vec3) -> Rgb {
  across = across_folds(at, half_size)
  fold = 0.74 + 0.26 * sin(across * 9 + 1.2 + at.y * 0.03)
  above_hem = hem(across, half_size) - at.y
  stripes = smoothstep(0.8, 0.4, min(abs(above_hem - 4), abs(above_hem - 7)))
  on_cloth = vec2(across * 2.2, at.y * 0.11)
  stains = vec3(
    stain(on_cloth + 3.3, soil.x),
    stain(on_cloth + 11.7, soil.y),
    stain(on_cloth + 27.1, soil.z),
  )
  linen.mix(ticking, stripes) * tint(stains) * fold
}

// Each pigment has its own blotches, which spread as more of it is wiped up.
fn stain(at: Vec2, soil: F32) -> F32 {
  blotch = noise(at) * 0.75 + noise(at * 3.1) * 0.25
  smoothstep(0, 0.25, blotch - 0.78 + soil * 0.45) * min(soil * 4, 0.7)
}
