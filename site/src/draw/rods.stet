// Rounded rods, from which all the small parts are made: rails, pads, pegs and string.
import gpu
import graphics { RenderPass }
import shading { Quad, Rgb, Vec2, gray, saturate, vec2 }
import ../shapes
import ./paint { cover }

// A rod whose ends are in the same place is a ball.
pub data Rod { from: Vec2, to: Vec2, radius: F32, color: Rgb }

pub fn ball(at: Vec2, radius: F32, color: Rgb) -> Rod {
  Rod { from: at, to: at + vec2(0.01, 0), radius, color }
}

pub fn draw(edit pass: RenderPass, rods: List<Rod>, pixel_size: F32) {
  pass.draw_quads(
    gpu.Buffer.of(rods),
    :alpha,
    rod => Quad.stroke(rod.from, rod.to, rod.radius + pixel_size),
    (pixel, rod) => {
      at = pixel.position_2d()

      // The same rod, moved a little toward the lamp, marks where the light falls.
      from_gleam =
        shapes.stroke(at - vec2(0.2, -0.45) * rod.radius, rod.from, rod.to, 0) / rod.radius
      color = rod.color * (1.2 - 0.6 * saturate(from_gleam / 1.4))
        + gray(0.14 * saturate(1 - from_gleam * 3.5))
      color.with_alpha(cover(shapes.stroke(at, rod.from, rod.to, rod.radius), pixel_size))
    },
  )
}
