// The rollers: a glossy barrel of ink, and a wheel on its near end.
import gpu
import graphics { RenderPass, Texture }
import shading {
  Rgb, Rgba, Vec2, abs, black, clamp, cos, direction, gray, mix, rgb, saturate, smoothstep, vec2,
}
import ../barrel { Barrel }
import ../stage { full_turn, lane_step }
import ../surface { lanes }
import ../train { duct, plate }
import ./paint { brass, bright_copper, cover, etched_copper, glaze, iron, steel }

const rubber = rgb(0.8, 0.76, 0.68)
const toward_lamp = vec2(0.42, -0.91)
const toward_gleam = vec2(0.6, -0.8)

// The wheel's outer part shows all the lanes again as rings, so the ink can be followed the whole
// way around. This is where the rings end, as a fraction of the radius.
const hub_size: F32 = 0.6

pub fn draw(edit pass: RenderPass, barrel: Barrel, skin: Texture, pixel_size: F32) {
  pass.draw_quads(
    gpu.Buffer.of([barrel]),
    :alpha,
    seen => seen.quad(5),
    (pixel, seen) => {
      at = pixel.position_2d()
      outside = seen.outside(at)
      on_wheel = cover(seen.outside_wheel(at), pixel_size)
      color = barrel_color(seen, skin, at).mix(wheel_color(seen, skin, at, pixel_size), on_wheel)

      // A roller shades those behind it, which makes each nip a dark crease.
      shadow = black.with_alpha(0.55 * smoothstep(5, -1, outside).powi(2))
      shadow.mix(color.opaque(), cover(outside, pixel_size))
    },
  )
}

// The color of the skin at a row and a lane, before it's lit.
fn skin_color(barrel: Barrel, skin: Texture, row: F32, lane: F32) -> Rgb {
  cell = skin.sample(vec2(clamp(lane, 0.5, lanes - 0.5) / lanes, row / barrel.rows))
  film = cell.xyz() / max(cell.a, 0.01)
  face = if barrel.roller == plate {
    bright_copper * glaze(film, paint.on_plate)
  } else {
    rubber * glaze(film, paint.on_roller)
  }

  etched_copper.mix(face, smoothstep(0.3, 0.7, cell.a))
}

fn barrel_color(barrel: Barrel, skin: Texture, at: Vec2) -> Rgb {
  point = barrel.skin_at(at)
  head_on = saturate(point.facing.dot(lane_step.normalize_or_zero()))
  light = (0.62 + 0.5 * point.facing.dot(toward_lamp)) * (0.4 + 0.6 * head_on.sqrt())
  gleam = saturate(point.facing.dot(toward_gleam))
  shine = 0.2 * gleam.powi(300) + 0.035 * gleam.powi(16)
  skin_color(barrel, skin, point.row, point.lane) * light + gray(shine)
}

fn wheel_color(barrel: Barrel, skin: Texture, at: Vec2, pixel_size: F32) -> Rgb {
  offset = at - barrel.center
  (reach, radius) = (offset.length(), barrel.radius())
  row = barrel.row_facing(offset + vec2(0.0001, 0))
  lane = smoothstep(radius, radius * hub_size, reach) * lanes
  rings =
    (skin_color(barrel, skin, row, lane - 1.5) + skin_color(barrel, skin, row, lane + 1.5)) * 0.4
  rim = metal_of(barrel) * (0.9 + 0.5 * offset.dot(toward_lamp) / radius)
  rings
    .mix(hub_color(barrel, offset, row, pixel_size), cover(reach - radius * hub_size, pixel_size))
    .mix(rim, cover(radius - 0.6 - reach, pixel_size))
}

// A sliding roller is brass, a bolted one is dark, and the others are steel.
fn metal_of(barrel: Barrel) -> Rgb {
  if barrel.slides { brass * 1.25 } else if barrel.roller <= duct { steel * 0.3 } else { steel }
}

fn hub_color(barrel: Barrel, offset: Vec2, row: F32, pixel_size: F32) -> Rgb {
  (reach, radius) = (offset.length(), barrel.radius() * hub_size)
  spokes = (barrel.rows / 40).floor() + 3
  from_spoke = abs((row / barrel.rows * spokes) - (row / barrel.rows * spokes).round()) * full_turn
    / spokes * reach
  web = 0.35 + radius * 0.07
  in_window = min(from_spoke - web, min(radius - 1.6 * web - reach, reach - radius * 0.3))
  sheen = 0.8 + 0.35 * offset.dot(toward_lamp) / radius
  (metal_of(barrel) * sheen)
    .mix(iron, cover(-in_window, pixel_size))
    .mix(iron, cover(reach - radius * 0.11, pixel_size))
}
