// The drawing block, which shows one of the plate's stamps laid flat, with its ink as it is now.
import gpu
import graphics { RenderPass, Texture }
import shading { Quad, Rgb, Vec2, black, noise, rgb, sin, smoothstep, vec2 }
import ../layout { Layout, block_scale }
import ../shapes
import ../stamp
import ../surface { lanes }
import ../train { plate_rows }
import ./paint { bright_copper, cover, etched_copper, glaze }

const walnut = rgb(0.24, 0.11, 0.04)

pub fn draw(edit pass: RenderPass, layout: Layout, plate: Texture, pixel_size: F32) {
  blur = pixel_size / block_scale
  pass.draw_quads(
    gpu.Buffer.of([layout.block]),
    :alpha,
    center => Quad.rectangle(center, stamp.half_size * (block_scale * 2.5), 0),
    (pixel, center) => {
      at = (pixel.position_2d() - center) / block_scale
      off_block = shapes.rounded_box(at, Vec2.zero(), stamp.half_size + 1.2, 2)
      off_metal = shapes.rounded_box(at, Vec2.zero(), stamp.half_size - 1.5, 0.5)
      wood = walnut * (0.7 + 0.5 * noise(vec2(at.x * 1.4, at.y * 0.08)))
      color = wood.mix(metal(plate, at), cover(off_metal, blur))
      shadow = black.with_alpha(
        0.5 * smoothstep(4, -1, shapes.rounded_box(at, vec2(-1, 2), stamp.half_size, 2))
      )
      shadow.mix(color.opaque(), cover(off_block, blur))
    },
  )
}

// `at` is in cells from the middle of the plate's top middle stamp.
fn sample(plate: Texture, at: Vec2) -> shading.Rgba {
  paint.softened(
    plate,
    vec2(0.5 - (at.y - stamp.half_size.y) / lanes, 0.5 - at.x / plate_rows),
    0.42,
  )
}

fn metal(plate: Texture, at: Vec2) -> Rgb {
  cell = sample(plate, at)
  (here, toward_lamp) = (cell.a, sample(plate, at + vec2(0.5, -0.9)).a)
  face = bright_copper * glaze(cell.xyz() / max(cell.a, 0.01), paint.on_plate)
    + shading.gray(0.3 * max(here - toward_lamp, 0.0))
  gouges = 1.3 + 0.3 * sin((at.x + at.y) * 2.2 + noise(at * 0.2) * 7)
  (etched_copper * gouges * (1 - 0.8 * toward_lamp)).mix(face, smoothstep(0.38, 0.62, here))
}
