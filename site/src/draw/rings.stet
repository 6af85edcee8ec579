// Thin rings, which mark the brush, the chosen roller and a dabber.
import gpu
import graphics { RenderPass }
import shading { Quad, Rgb, Vec2, abs, black, vec2, white }
import ../dabbers { Stripe }
import ../hand { chisel_radius }
import ../layout { block_scale }
import ../shapes
import ../stage
import ../world { World }
import ./hardware
import ./paint { cover, highlight }

pub data Ring { center: Vec2, radius: F32, color: Rgb }

pub fn marks(world: World) -> List<Ring> {
  [around_picked(world), around_pointer(world)].filter_map(ring => ring)
}

fn around_picked(world: World) -> Ring? {
  picked = try world.hand.picked
  barrel = try world.sight().barrels.first_where(barrel => Int(barrel.roller) == picked)
  Ring { center: barrel.center, radius: barrel.radius() + 1.2, color: highlight }
}

// The dabber's knob bobs inside this.
pub fn around_dabber(stripe: Stripe) -> Ring {
  Ring { center: stage.dabber_foot(stripe) - vec2(0, 18.7), radius: 6.5, color: highlight }
}

fn around_pointer(world: World) -> Ring? {
  (center, brush) = (try world.hand.at, world.hand.brush)
  if world.hand.grip is :moving(..) { return none }
  color = if brush is :ink(pot) { hardware.wet_color(pot) * 1.6 } else { white }
  match world.hand.hit(world.sight()) {
    :skin(..) => Ring { center, radius: brush.radius() * 0.85, color }
    :block => Ring { center, radius: chisel_radius * block_scale, color: white }
    else => none
  }
}

// A dark edge makes a ring show up on any color.
pub fn draw(edit pass: RenderPass, rings: List<Ring>, pixel_size: F32) {
  pass.draw_quads(
    gpu.Buffer.of(rings),
    :alpha,
    ring => Quad.square(ring.center, ring.radius + 3),
    (pixel, ring) => {
      off_line = abs(shapes.circle(pixel.position_2d(), ring.center, ring.radius))
      edge = black.with_alpha(0.6 * cover(off_line - 0.9, pixel_size))
      edge.mix(ring.color.opaque(), cover(off_line - 0.5, pixel_size))
    },
  )
}
