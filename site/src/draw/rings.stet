// Thin rings, which mark the brush and the chosen roller.
import gpu
import graphics { RenderPass }
import shading { Quad, Rgb, Vec2, abs, black }
import ../shapes
import ./paint { cover }

pub data Ring { center: Vec2, radius: F32, color: Rgb }

// A dark edge makes a ring show up on any color.
pub fn draw(edit pass: RenderPass, rings: List<Ring>, pixel_size: F32) {
  pass.draw_quads(
    gpu.Buffer.of(rings),
    :alpha,
    ring => Quad.square(ring.center, ring.radius + 3),
    (pixel, ring) => {
      off_line = abs(shapes.circle(pixel.position_2d(), ring.center, ring.radius))
      edge = black.with_alpha(0.6 * cover(off_line - 0.9, pixel_size))
      edge.mix(ring.color.opaque(), cover(off_line - 0.5, pixel_size))
    },
  )
}
