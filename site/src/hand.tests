import shading { vec2 }
import ./places { wheel_of }
import ./press { Press }
import ./rigs { Rig }
import ./train { Mount }

fn shop_with(rig: Rig) -> Shop {
  var press = Press()
  for mount in rig.mounts() { press.add_roller(mount) }
  Shop { press }
}

// Presses on the middle of a roller's wheel, and then moves to each of these offsets from there.
fn handle(edit shop: Shop, roller: Size, offsets: [Vec2]) -> Hand {
  var hand = Hand {}
  sight = Sight { barrels: barrel.barrels(shop.press, 0), layout: Layout(2) }
  axle = wheel_of(shop.press.train.mounts[roller])
  hand.press(axle, edit shop, sight)
  for offset in offsets { hand.move_to(axle + offset, edit shop, sight) }
  hand
}

test "a click that slips by a pixel doesn't pull a roller off one of its three neighbors" {
  var shop = shop_with(:grand)
  _ = handle(edit shop, 5, [vec2(each(-0.4, 0, 0.4), each(-0.4, 0, 0.4))])
  expect shop.press.train.nips.size == 10
}

// A slip is up to a cell each way, which is two or three pixels on a desktop.
test "a click picks a roller and moves nothing, wherever it stands" (
  mounts: [(u8, u8, u8); 6],
  clicked: u8,
  slips: List<(i8, i8)>,
) {
  var shop = shop_with(:haunted)
  for (x, y, size) in mounts {
    wanted = Mount { x: i32(x) * 30 - 4500, y: i32(y) * -30, rows: 32 + Int(size) / 4 }
    if fitting.settle(wanted, shop.press.train.mounts) is some(fit) {
      shop.press.add_roller(fit.mount)
    }
  }

  before = copy shop.press.train.mounts
  roller = 2 + clicked % (before.size - 2)
  hand = handle(edit shop, roller, slips.map(((x, y)) => vec2(F32(x), F32(y)) / 128))
  expect hand.picked == roller and shop.press.train.mounts == before
}

test "a dragged roller follows the pointer all the way, and can be brought back" {
  var shop = shop_with(:bare)
  start = Mount { x: 0, y: -5000, rows: 40 }
  shop.press.add_roller(start)
  _ = handle(edit shop, 2, [vec2(5, 0), vec2(0, 0)])
  expect shop.press.train.mounts[2] == start
  _ = handle(edit shop, 2, [vec2(1, 0), vec2(10, 0)])
  expect shop.press.train.mounts[2] == Mount { ..start, x: 628 }
}
