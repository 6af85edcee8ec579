// Draws the whole world, from back to front.
import browser
import graphics { Frame, RenderPass, Texture }
import shading { Quad, black, vec2 }
import ../dabbers { Stripe }
import ../layout
import ../stage
import ../surface { Surface }
import ../train { plate, plate_rows }
import ../world { World }
import ./block
import ./hardware
import ./paint
import ./paper
import ./rag
import ./rings
import ./rods
import ./rollers
import ./room

// A finished sheet never changes, so its texture is kept, by its number, while it's in sight.
pub type Painter { blank: Texture, finished: Map<Int, Texture> = Map() }

pub fn Painter.new() -> Painter { Painter { blank: paint.finished_texture(Surface.clean(1)) } }

pub fn Painter.draw(edit self, world: World, marked: Stripe?, canvas: HTMLCanvasElement) {
  @keep_textures_of(world)
  var frame = Frame.new(canvas)
  pixel_size = world.layout.camera.size.y / F32(frame.height)
  skins = world.shop.press.surfaces.map(surface => paint.passing_texture(edit frame, surface))
  printing = paint.passing_texture(edit frame, world.shop.press.sheet, is_paper: true)
  frame.render_to_screen(black, (edit pass) => {
    pass.camera = world.layout.camera
    room.draw(edit pass, world.travel(), pixel_size)
    block.draw(edit pass, world.layout, skins[plate], pixel_size)
    rag.draw(edit pass, world.layout, world.shop.press.rag, pixel_size)
    @draw_belt(edit pass, world, printing)
    draw_press(edit pass, world, skins, pixel_size)
    @draw_gallery(edit pass, world, pixel_size)
    rings.draw(edit pass, rings.marks(world), pixel_size)
    if marked is some(stripe) { mark_stripe(edit pass, world, stripe, pixel_size) }
  })
}

fn Painter.keep_textures_of(edit self, world: World) {
  sheets = world.sheets_in_sight()
  @finished.retain((number, _) => sheets.any(sheet => sheet.number == number))
  for sheet in sheets {
    if not @finished.has(sheet.number) {
      @finished[sheet.number] = paint.finished_texture(sheet.paper)
    }
  }
}

fn Painter.texture_of(self, number: Int) -> Texture {
  @finished.get(number) else panic("every sheet in sight has a texture")
}

fn Painter.draw_belt(self, edit pass: RenderPass, world: World, printing: Texture) {
  travel = world.travel()
  for waiting in 1..=2 {
    paper.draw(edit pass, stage.on_belt(travel - F32(waiting * plate_rows)), @blank)
  }

  paper.draw(edit pass, stage.on_belt(travel), printing)
  if world.leaving is some(sheet) {
    paper.draw(edit pass, stage.on_belt(travel + plate_rows), @texture_of(sheet.number))
  }
}

fn draw_press(edit pass: RenderPass, world: World, skins: [Texture], pixel_size: F32) {
  for barrel in world.sight().barrels {
    rollers.draw(edit pass, barrel, skins[barrel.roller], pixel_size)
  }

  rods.draw(
    edit pass,
    hardware.dabber_rods(world.shop.dabbers) + hardware.nip_beads(world.shop.press),
    pixel_size,
  )
}

fn mark_stripe(edit pass: RenderPass, world: World, stripe: Stripe, pixel_size: F32) {
  sheets = world.gallery.large_on_show(world.layout)
  rods.draw(edit pass, sheets.flat_map(sheet => hardware.band_frame(sheet, stripe)), pixel_size)
  rings.draw(edit pass, [rings.around_dabber(stripe)], pixel_size)
}

fn Painter.draw_gallery(self, edit pass: RenderPass, world: World, pixel_size: F32) {
  rods.draw(edit pass, hardware.lines(world.layout), pixel_size)

  // The wad thickens as it grows, though only the edges of its sheets show.
  wad = world.layout.place(layout.last_peg)
  for layer in reverse 1..min((world.gallery.wad_size() + 2) / 3, 9) {
    askew = shading.direction((shading.random(layer) - 0.5) * 0.12)
    center = wad.center + vec2(0.22, 0.04) * F32(layer)
    paper.draw(
      edit pass,
      Quad { center, across: wad.across.rotate(askew), down: wad.down.rotate(askew) },
      @blank,
    )
  }

  for (sheet, place) in world.gallery.on_show(world.layout) {
    paper.draw(edit pass, place, @texture_of(sheet.number))
  }

  rods.draw(edit pass, hardware.pegs(world.layout), pixel_size)
}
