import shading { vec2 }
import ./fitting
import ./press { Press }
import ./rigs { Rig }
import ./shop { Shop }
import ./train { Mount, duct }

// A world with this train in it, and one of its rollers picked.
fn picking(rig: Rig, roller: Size) -> World {
  var world = World { shop: Shop(rig, :solid) }
  Order.set_apprentice(false).apply(edit world)
  world.hand.pick(roller)
  world
}

test "Classic's roller on the plate shrinks and grows only as far as it can keep its touches" {
  var world = picking(:classic, 2)
  for (asked, reached) in [(Rows(32), 78), (Rows(160), 160)] {
    Order.resize_roller(asked).apply(edit world)
    train = world.shop.press.train
    expect (train.mounts[2].rows, train.nips.size) == (reached, 5) and train.is_turning(duct)
  }
}

test "Grand's middle roller is held by three others, and stays as it is" {
  var world = picking(:grand, 3)
  before = copy world.shop.press
  Order.resize_roller(each(77, 75)).apply(edit world)
  expect world.shop.press.train.mounts[3] == before.train.mounts[3]
  expect world.shop.press == before and before.train.nips.size == 10
}

// Which side of the line from `a` to `b` a roller's axle is on.
fn side_of(mount: Mount, a: Mount, b: Mount) -> Int {
  cross = Int(b.x - a.x) * (mount.y - a.y) - Int(b.y - a.y) * (mount.x - a.x)
  cross.clamp(-1, 1)
}

test "in any train, a resized roller creeps from row to row, and never hops or loses a touch" (
  rig: Rig,
  dropped: [(u8, u8, u8); 4],
  picked: u8,
  size: u8,
) {
  var press = Press()
  for mount in rig.mounts() { press.add_roller(mount) }
  for (x, y, rows) in dropped {
    wanted = Mount { x: i32(x) * 20 - 3500, y: i32(y) * -30, rows: 32 + Int(rows) / 4 }
    if fitting.settle(wanted, press.train.mounts) is some(fit) { press.add_roller(fit.mount) }
  }

  (roller, asked) = (2 + picked % (press.train.mounts.size - 2), Rows(32 + Int(size) / 2))
  var by_rows = World { shop: Shop { press } }
  Order.set_apprentice(false).apply(edit by_rows)
  by_rows.hand.pick(roller)
  var at_once = copy by_rows
  Order.resize_roller(asked).apply(edit at_once)

  loop {
    before = copy by_rows.shop.press.train.mounts
    was = before[roller]
    Order.resize_roller(Rows(asked.clamp(was.rows - 1, was.rows + 1))).apply(edit by_rows)
    now = by_rows.shop.press.train.mounts[roller]
    if now.rows == was.rows { break }

    // The smallest roller is 640 across.
    expect (fitting.center(now) - fitting.center(was)).length() < 400
    neighbors = before.filter(other => other != was and train.touches(other, was))
    for a in neighbors {
      expect train.touches(a, now)
      expect neighbors.all(b => side_of(was, a, b) * side_of(now, a, b) >= 0)
    }
  }

  expect at_once.shop.press.train == by_rows.shop.press.train
}

test "the brush ignores the keys" {
  var plain = picking(:classic, 2), keyed = picking(:classic, 2)
  for stripe in 0..6 { Order.set_key(stripe, 0).apply(edit keyed) }
  dab = Order.press(plain.layout.to_picture(vec2(166, 68.5)))
  before = plain.shop.press.dabbed
  dab.apply(edit plain)
  dab.apply(edit keyed)
  expect keyed.shop.press == plain.shop.press and keyed.shop.press.dabbed != before
}

test "between two frames, a run of Fresh ink counts as one, and every other order is kept" {
  var waiting = List<Order>()
  for order in [Order.fresh_ink, :fresh_ink, :fresh_ink, :undo, :undo, :fresh_ink] {
    order.join(edit waiting)
  }

  expect waiting == [:fresh_ink, :undo, :undo, :fresh_ink]
}
