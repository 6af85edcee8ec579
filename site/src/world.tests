import ./orders { Order }
import ./rigs { Rig }
import ./train { plate }

fn World.run_to_sheet(edit self, number: Int) {
  while @shop.printed < number { @step() }
}

fn relief(shop: Shop) -> List<Bool> {
  shop.press.surfaces[plate].rows.flat_map(row => row.map(cell => cell.is_raised))
}

test "the apprentice changes the plate, the inks and the train, and spoils no sheet by recutting" {
  var world = World()
  for number in 8..=15 {
    world.run_to_sheet(number)
    expect (world.leaving?.evenness else 0) >= 70
  }

  expect relief(world.shop) == relief(Shop(:bare, :cat))
  expect world.shop.dabbers.pots[0] == :blue
  expect world.shop.press.train.mounts[2..] == Rig.haunted.mounts()
}

test "the apprentice stands back once someone else changes the press" {
  var world = World()
  Order.add_roller.apply(edit world)
  world.run_to_sheet(16)
  expect relief(world.shop) == relief(Shop(:bare, :boat))
  expect world.shop.press.train.mounts.size == 7
}

test "a plate that someone loads isn't cut over by the apprentice's unfinished one" {
  var world = World()
  world.run_to_sheet(9)
  world.advance(1)
  Order.load_design(:ring).apply(edit world)
  world.run_to_sheet(11)
  expect relief(world.shop) == relief(Shop(:bare, :ring))
}
