// Draws the whole world, from back to front.
import browser
import graphics { Frame }
import shading { black }
import ../world { World }
import ./paint
import ./rollers
import ./room

pub fn draw(world: World, canvas: HTMLCanvasElement) {
  var frame = Frame.new(canvas)
  pixel_size = world.camera.size.y / F32(frame.height)
  skins = world.shop.press.surfaces.map(surface => paint.skin_texture(edit frame, surface))
  frame.render_to_screen(black, (edit pass) => {
    pass.camera = world.camera
    room.draw(edit pass, world.travel(), pixel_size)
    for barrel in world.barrels() {
      rollers.draw(edit pass, barrel, skins[barrel.roller], pixel_size)
    }
  })
}
