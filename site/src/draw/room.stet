// What doesn't move: the wall, the bench, the belt and the far side of the press's frame.
import graphics { RenderPass }
import shading { Rgb, Vec2, abs, exp, floor, fract, modulo, noise, rgb, smoothstep, vec2 }
import ../shapes
import ../stage { depth, lane_step, paper_y }
import ../train
import ./paint { brass, cover, iron }

const wall_paint = rgb(0.013, 0.034, 0.048)
const oak = rgb(0.2, 0.095, 0.038)
const felt = rgb(0.018, 0.016, 0.018)
const enamel = rgb(0.004, 0.008, 0.014)

const bench_back = paper_y + depth.y - 7
const bench_front = paper_y + 5

// `travel` is how far the belt has run, in cells.
pub fn draw(edit pass: RenderPass, travel: F32, pixel_size: F32) {
  pass.fill(pixel => {
    at = pixel.position_2d()
    room = wall(at).mix(bench(at, travel, pixel_size), cover(bench_back - at.y, pixel_size))
    with_frame(room, at, pixel_size) * lamplight(at)
  })
}

// One lamp hangs over the press, and another over the sheets.
fn lamplight(at: Vec2) -> Rgb {
  over_press = exp(-(at - vec2(170, 90)).length_squared() / 24_000)
  over_sheets = exp(-(at - vec2(385, 80)).length_squared() / 16_000)
  rgb(0.5, 0.52, 0.56) + rgb(1.1, 0.9, 0.62) * (over_press + over_sheets * 0.8)
}

fn wall(at: Vec2) -> Rgb {
  board = floor(at.x / 24)
  grain =
    noise(vec2(at.x * 0.9, at.y * 0.03 + board * 7)) * 0.14 + noise(vec2(board * 3.7, 0)) * 0.16
  joint = smoothstep(0, 0.7, abs(modulo(at.x + 12, 24) - 12))
  wall_paint * (0.85 + grain) * (0.6 + 0.4 * joint)
    * (1 - 0.4 * smoothstep(-16, 0, at.y - bench_back))
}

fn bench(at: Vec2, travel: F32, pixel_size: F32) -> Rgb {
  grain = noise(vec2(at.x * 0.025, at.y * 0.9)) * 0.3 + noise(vec2(at.x * 0.08, at.y * 2.7)) * 0.15
  top = oak * (0.75 + grain)
  front = top * (0.1 + 0.25 * smoothstep(9, 0, at.y - bench_front))

  // The belt's ribs run straight back, along the lanes.
  lane = (at.y - paper_y) / lane_step.y
  rib = smoothstep(0.3, 0.5, abs(fract((at.x - lane * lane_step.x - travel) / 8) - 0.5))
  off_belt = abs(at.y - paper_y - depth.y / 2) + depth.y / 2 - 2
  top
    .mix(felt * (1 + 0.5 * rib), cover(off_belt, pixel_size))
    .mix(front, cover(bench_front - at.y, pixel_size))
}

// The frame is a drilled iron plate that holds the rollers' far ends.
fn with_frame(behind: Rgb, at: Vec2, pixel_size: F32) -> Rgb {
  top_left = stage.from_train(vec2(train.frame_left, train.frame_top)) + depth - vec2(3, 5)
  bottom_right = vec2(stage.from_train(vec2(train.frame_right, 0)).x + 3, paper_y + 12) + depth
  outside = max(
    shapes.rounded_box(at, (top_left + bottom_right) / 2, (bottom_right - top_left) / 2, 12),
    at.y - (paper_y + depth.y - 3),
  )

  hole = (vec2(modulo(at.x, 8), modulo(at.y, 8)) - 4).length() - 0.7
  face = (enamel * (1.3 + 0.3 * noise(at * 0.06)))
    .mix(iron * 0.1, cover(max(hole, outside + 6), pixel_size))
    .mix(brass * 0.3, cover(abs(outside + 3) - 0.2, pixel_size))
  shadowed = behind * (0.5 + 0.5 * smoothstep(0, 6, outside))
  shadowed.mix(face, cover(outside, pixel_size))
}
