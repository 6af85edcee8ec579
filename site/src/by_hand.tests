// Helpers for the tests that give orders to a World, with no page.
import shading { Vec2 }
import ./brush { Brush }
import ./designs { Design }
import ./orders { Order }
import ./places { on_dabber }
import ./rigs { Rig }
import ./sheet { Sheet }
import ./shop { Shop }
import ./world { Speed, World }

// The apprentice is off, and nothing has been printed. At a speed of 16, a second is one sheet.
pub fn worked_by_hand(rig: Rig, design: Design, speed: Speed = 16) -> World {
  var world = World { shop: Shop(rig, design), speed }
  give(edit world, [:set_apprentice(false)])
  world
}

pub fn give(edit world: World, orders: [Order]) {
  for order in orders { order.apply(edit world) }
}

// The orders for a press at the first of these places, and a release at the last. With one place,
// that's a click.
pub fn stroke(world: World, path: [Vec2]) -> List<Order> {
  points = path.map(at => world.layout.to_picture(at))
  [Order.press(points[0])] + points[1..].map(at => Order.point(at)) + [Order.release]
}

// With the rag, this empties it.
pub fn load_dabber(edit world: World, dabber: Int, brush: Brush) {
  give(edit world, [Order.pick_up(brush)] + stroke(world, [on_dabber(dabber)]))
}

// Runs until this sheet has hung, which leaves the press a quarter of the way through the next.
pub fn run_to_hang(edit world: World, number: Int) {
  while world.gallery.prints.first()?.sheet.number != number { world.advance(0.25) }
}

pub fn hang_more(edit world: World, count: Int) {
  run_to_hang(edit world, (world.gallery.prints.first()?.sheet.number else 0) + count)
}

pub fn latest(world: World) -> Sheet { world.gallery.prints[0].sheet }

pub fn is_about(figure: Int?, expected: Int) -> Bool {
  figure is some(found) and (found - expected).abs() <= 3
}
