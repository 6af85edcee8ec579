// What all the shaders share: how ink looks, how it gets to the GPU, and how a shape is filled.
import gpu
import graphics { Frame, Sampler, Texture }
import shading { Rgb, Rgba, Vec2, Vec3, exp, rgb, saturate, transparent, vec2, vec3 }
import ../ink { Ink }
import ../pots { full_color }
import ../surface { Cell, Surface, lanes }
import ../train { plate_rows }

pub const brass = rgb(0.62, 0.38, 0.11)
pub const steel = rgb(0.42, 0.47, 0.5)
pub const iron = rgb(0.016, 0.02, 0.024)
pub const bright_copper = rgb(0.95, 0.8, 0.64)
pub const etched_copper = rgb(0.05, 0.024, 0.016)
pub const highlight = rgb(1, 0.86, 0.5)

// How much of a pixel a shape covers, given how far the pixel is outside it and how large it is.
pub fn cover(outside: F32, pixel_size: F32) -> F32 { saturate(0.5 - outside / pixel_size) }

// An amount of each pigment, in full colors.
pub fn amounts(ink: Ink) -> Vec3 {
  vec3(F32(ink.cyan), F32(ink.magenta), F32(ink.yellow)) / full_color
}

fn thickness(film: Vec3) -> F32 { film.x + film.y + film.z }

// The light that gets through a film. Each pigment soaks up its own part of the spectrum, which is
// why cyan and yellow make green.
pub fn tint(film: Vec3) -> Rgb {
  absorbed =
    rgb(4.6, 1.15, 0.4) * film.x + rgb(0.2, 3.4, 1.45) * film.y + rgb(0.02, 0.42, 4.6) * film.z
  absorbed.map(amount => exp(-amount))
}

// How a surface shows its ink. A film that's `halfway` thick looks half as deep as the `deepest`.
pub data Finish { halfway: F32, deepest: F32 }

// The film is split at each touch, so it gets thinner on its way to the paper.
pub const on_roller = Finish { halfway: 3.6, deepest: 1.5 }
pub const on_plate = Finish { halfway: 1.25, deepest: 1.35 }
pub const on_paper = Finish { halfway: 1.28, deepest: 2 }

// The tint of a film that may be any thickness. It keeps its color where `tint` would go black, and
// changes fastest around the usual thickness, so that a ghost shows.
pub fn glaze(film: Vec3, finish: Finish) -> Rgb {
  depth = max(thickness(film), 0.0) / finish.halfway
  rise = depth.pow(2.4) / (depth.pow(3.4) + 1)

  // Even a trace leaves a stain, so that one dab can be followed down a clean train.
  stain = 0.12 / (depth + 0.05)
  tint(film / finish.halfway * (finish.deepest * vec2(rise, stain).length()))
}

// ## Surfaces as textures
// Each has a column for each lane. Its colors are the amounts of the pigments, and its alpha marks
// the cells that make up the image. Those are the raised ones of a roller, and a sheet's inked
// ones.

const sampler = Sampler { mipmaps: false }

// This one lasts only for the frame, which suits a surface that's still changing.
pub fn passing_texture(edit frame: Frame, surface: Surface, is_paper: Bool = false) -> Texture {
  rows = gpu.Buffer.of(surface.rows)
  frame.render_to_texture(lanes, surface.rows.size, transparent, (edit pass) => {
    pass.fill_with_alpha(
      :replace,
      pixel => texel(rows.items()[pixel.row()][pixel.column()], is_paper),
    )
  }, sampler: sampler)
}

pub fn finished_texture(paper: Surface) -> Texture {
  rows = gpu.Buffer.of(paper.rows)
  texture = graphics.create_writable_texture(lanes, paper.rows.size, sampler: sampler)
  texture.fill((lane, row) => texel(rows.items()[row][lane], true))
  texture
}

fn texel(cell: Cell, is_paper: Bool) -> Rgba {
  is_marked = if is_paper { cell.ink.thickness() > 0 } else { cell.is_raised }
  Rgb.of(amounts(cell.ink)).with_alpha(if is_marked { 1 } else { 0 })
}

// The average of four samples that are this many cells from a place on the plate or a sheet. It
// rounds off the corners of the cells.
pub fn softened(texture: Texture, uv: Vec2, cells: F32) -> Rgba {
  rising = vec2(cells / lanes, cells / plate_rows)
  falling = rising * vec2(1, -1)
  (
    texture.sample(uv + rising) + texture.sample(uv - rising) + texture.sample(uv + falling)
      + texture.sample(uv - falling)
  ) / 4
}
