// The shop as it runs in real time. Nothing here needs a GPU, so it outlasts the loss of one.
import shading { Camera2d }
import ./barrel { Barrel }
import ./sheet { Sheet }
import ./shop { Shop }
import ./stage

// At this pace a sheet takes four seconds.
const rows_per_second = 48

// `fraction` is how far the press is on its way to its next step. `leaving` is a finished sheet
// that's still on the belt.
pub data World {
  shop: Shop,
  leaving: Sheet? = none,
  camera: Camera2d = stage.camera(2),
  fraction: F32 = 0,
}

// The press has already been running for a while, so there's something to see at once.
pub fn World.new() -> World {
  var world = World { shop: Shop(:classic, :boat) }
  for _ in 0..5 { world.leaving = world.shop.print_sheet() }
  world
}

// `aspect` is the picture's width over its height.
pub fn World.resize(edit self, aspect: F32) { @camera = stage.camera(aspect) }

pub fn World.advance(edit self, seconds: F32) {
  @fraction += seconds * rows_per_second
  while @fraction >= 1 {
    @fraction -= 1
    if @shop.step() is some(sheet) { @leaving = sheet }
  }
}

// How many rows of the sheet in the press have passed under the plate.
pub fn World.travel(self) -> F32 { F32(@shop.press.printing_row()) + @fraction }

pub fn World.barrels(self) -> List<Barrel> { barrel.barrels(@shop.press, @fraction) }

pub fn World.sheets_in_sight(self) -> List<Sheet> {
  if @leaving is some(sheet) { [sheet] } else { [] }
}
