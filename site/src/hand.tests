import shading { vec2 }
import ./press { Press }
import ./rigs { Rig }

fn shop_with(rig: Rig) -> Shop {
  var press = Press()
  for mount in rig.mounts() { press.add_roller(mount) }
  Shop { press }
}

// Presses on the middle of a roller's wheel, and then moves to each of these offsets from there.
fn handle(edit shop: Shop, roller: Size, offsets: [Vec2]) -> Hand {
  var hand = Hand {}
  sight = Sight { barrels: barrel.barrels(shop.press, 0), layout: Layout(2) }
  axle = stage.from_train(fitting.center(shop.press.train.mounts[roller]))
  hand.press(axle, edit shop, sight)
  for offset in offsets { hand.move_to(axle + offset, edit shop, sight) }
  hand
}

test "a click that slips by a pixel doesn't pull a roller off one of its three neighbors" {
  var shop = shop_with(:grand)
  _ = handle(edit shop, 5, [vec2(each(-0.4, 0, 0.4), each(-0.4, 0, 0.4))])
  expect shop.press.train.nips.size == 10
}
