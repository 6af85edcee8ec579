// A sheet of stamps, wherever it is: on the belt, in the air or on a line.
import gpu
import graphics { RenderPass, Texture }
import shading {
  Quad, Rgb, Rgba, Vec2, abs, black, clamp, mix, modulo, noise, rgb, smoothstep, vec2,
}
import ../shapes
import ../stage
import ../stamp
import ../surface { lanes }
import ../train { plate_rows }
import ./paint { cover, glaze }

const cream = rgb(0.9, 0.85, 0.73)
const size = vec2(plate_rows, lanes)

// The paper is a little shorter than the plate is round, which leaves a gap between sheets.
const half_paper = size / 2 - vec2(3, 0)

// The quad is drawn this much larger than the sheet, to leave room for its shadow.
const with_shadow: F32 = 1.14

pub fn draw(edit pass: RenderPass, place: Quad, inks: Texture) {
  pass.draw_quads(
    gpu.Buffer.of([place]),
    :alpha,
    quad => Quad { ..quad, across: quad.across * with_shadow, down: quad.down * with_shadow },
    (pixel, _) => {
      at = (pixel.uv - 0.5) * size * with_shadow
      blur = max(
        pixel.derivative(p => p.uv.x).length() * size.x,
        pixel.derivative(p => p.uv.y).length() * size.y,
      )
      shadow = 0.5 * smoothstep(6, -3, shapes.rounded_box(at, vec2(-1, 3), half_paper, 2))
      face = cream * light_at(pixel.position_2d()) * printed(inks, at, blur)
        * (1 - 0.6 * perforation(at, blur))
      black.with_alpha(shadow)
        .mix(face.opaque(), cover(shapes.rounded_box(at, Vec2.zero(), half_paper, 0.8), blur))
    },
  )
}

// Blank paper comes out of the dark, so that it doesn't draw the eye.
fn light_at(at: Vec2) -> F32 {
  1
    - 0.9 * smoothstep(260, -40, at.x) * smoothstep(-6, 0, at.y - stage.paper_y - stage.depth.y)
      * smoothstep(6, 0, at.y - stage.paper_y)
}

// The light that the ink lets through, at a place that's measured in cells from the sheet's center.
// `blur` is the size of a pixel in cells.
fn printed(inks: Texture, at: Vec2, blur: F32) -> Rgb {
  uv = vec2(0.5 - at.y / size.y, 0.5 - at.x / size.x)
  cell = paint.softened(inks, uv, 0.38 * max(blur, 1.0))
  film = cell.xyz() / max(cell.a, 0.01)

  // The paper's tooth gives the ink a grain, which fades out where it's too fine to draw.
  tooth = 1 + (noise(at * 1.3) - 0.5) * 0.3 / (1 + blur * blur * 2)
  softness = clamp(blur * 0.4, 0.15, 0.5)
  shading.white.mix(
    glaze(film * tooth, paint.on_paper),
    smoothstep(0.5 - softness, 0.5 + softness, cell.a),
  )
}

// A line of holes runs along each side of each stamp.
fn perforation(at: Vec2, blur: F32) -> F32 {
  pitch = vec2(stamp.width, stamp.height)
  half_block = pitch * vec2(stamp.across, stamp.down) / 2
  from_line = from_nearest(at + half_block, pitch)
  from_hole = from_nearest(at + half_block, pitch / vec2(14, 16))
  distance = min(vec2(from_line.x, from_hole.y).length(), vec2(from_hole.x, from_line.y).length())
  cover(
    max(distance - 0.8, shapes.rounded_box(at, Vec2.zero(), half_block + 1, 0)),
    max(blur, 0.5) * 1.3,
  )
}

// How far a place is from the nearest lines of a grid.
fn from_nearest(at: Vec2, pitch: Vec2) -> Vec2 {
  (at - (at / pitch).map(shading.round) * pitch).abs()
}
