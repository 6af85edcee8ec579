import ./rigs { Rig }
import ./shop { Shop }
import ./train { duct }

// A world with this train in it, and one of its rollers picked.
fn picking(rig: Rig, roller: Size) -> World {
  var world = World { shop: Shop(rig, :solid) }
  Order.set_apprentice(false).apply(edit world)
  world.hand.pick(roller)
  world
}

test "Classic's roller on the plate shrinks and grows only as far as it can keep its touches" {
  var world = picking(:classic, 2)
  for (asked, reached) in [(Rows(32), 78), (Rows(160), 160)] {
    Order.resize_roller(asked).apply(edit world)
    train = world.shop.press.train
    expect (train.mounts[2].rows, train.nips.size) == (reached, 5) and train.is_turning(duct)
  }
}

test "Grand's middle roller is held by three others, and stays as it is" {
  var world = picking(:grand, 3)
  before = copy world.shop.press
  Order.resize_roller(each(77, 75)).apply(edit world)
  expect world.shop.press.train.mounts[3] == before.train.mounts[3]
  expect world.shop.press == before and before.train.nips.size == 10
}
