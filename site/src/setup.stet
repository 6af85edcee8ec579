// The printer's setup: the plate's relief, the train, the dabbers' inks, flow and keys, and the
// target. It has no ink.
import json { Json }
import ./arranging
import ./dabbers { Flow, Keys }
import ./pots { Pot }
import ./press { Press }
import ./readings { TargetStrength }
import ./shop { Shop }
import ./surface { lanes }
import ./train { Mount, Train, duct, plate, plate_rows }

// Which cells of the plate are raised.
pub type Relief = [[Bool; lanes]; plate_rows]

// The defaults are for a setup that was saved before there was an ink desk.
pub data Setup {
  relief: Relief,
  mounts: List<Mount>,
  pots: [Pot?; dabbers.count],
  flow: Flow,
  keys: Keys = [100; dabbers.count],
  target: TargetStrength = 100,
}

pub Setup is Json

// What the browser saves reads back as the same setup.
pub proof fn reads_back(setup: Setup) { claim json.try_decode<Setup>(json.encode(setup)) == setup }

spec fn has_relief(press: Press, relief: Relief) -> Bool {
  every row in 0..plate_rows {
    every lane in 0..lanes {
      press.surfaces[plate].rows[row][lane].is_raised == relief[row][lane]
    }
  }
}

pub spec fn Setup.is_that_of(self, shop: Shop) -> Bool {
  has_relief(shop.press, @relief)
    and @mounts == shop.press.train.mounts
    and (@pots, @flow, @keys) == (shop.dabbers.pots, shop.dabbers.flow, shop.dabbers.keys)
    and @target == shop.target
}

pub fn Setup.of(shop: Shop) -> Setup {
  claim result.is_that_of(shop)

  var relief: Relief = [[false; lanes]; plate_rows]
  for row, cells in shop.press.surfaces[plate].rows {
    for lane, cell in cells { relief[row][lane] = cell.is_raised }
  }

  Setup {
    relief,
    mounts: shop.press.train.mounts,
    pots: shop.dabbers.pots,
    flow: shop.dabbers.flow,
    keys: shop.dabbers.keys,
    target: shop.target,
  }
}

// A new shop that's set up this way and inked, unless the train is refused.
pub fn Setup.open_shop(self) -> Shop? {
  claim (result is not none) == train.is_workable(@mounts)
  claim if result is some(shop) { @is_that_of(shop) }

  _ = Train.of(@mounts) catch _ { return none }
  var shop = Shop { press: Press() }
  @restore(edit shop, true)
  shop.ink_up_train()
  shop
}

// Sets a shop up this way. Ink on what's taken away goes to the rag, what's brought back is clean,
// and all else keeps its ink. `has_other_rollers` says that none of this setup's loose rollers is
// one of the shop's, however alike they stand, unless the two trains are the same.
pub fn Setup.restore(self, edit shop: Shop, has_other_rollers: Bool) {
  claim @is_that_of(shop)
  claim shop.press.follows((old shop).press) and shop.press.dabbed == (old shop).press.dabbed
  claim shop.press.surfaces[duct] == (old shop).press.surfaces[duct]

  restore_train(edit shop.press, @mounts, has_other_rollers)
  restore_relief(edit shop.press, @relief)
  (shop.dabbers.pots, shop.dabbers.flow, shop.dabbers.keys) = (@pots, @flow, @keys)
  shop.set_target(@target)
}

fn restore_relief(edit press: Press, relief: Relief) {
  claim has_relief(press, relief) and press.follows(old press)
  claim press.surfaces[duct..] == (old press).surfaces[duct..]
  claim every row, cells in press.surfaces[plate].rows {
    every lane, cell in cells {
      not cell.is_raised or cell.ink == (old press).surfaces[plate].rows[row][lane].ink
    }
  }

  for row in 0..plate_rows {
    for lane in 0..lanes { press.set_relief(row, lane, relief[row][lane]) }
  }
}

// If the two trains differ in just one roller, that one goes, comes or is refitted, and the rest
// stay as they are.
fn restore_train(edit press: Press, mounts: [Mount], has_other_rollers: Bool) {
  require mounts[..=duct] == press.train.mounts[..=duct]
  claim press.train.mounts == mounts
  claim press.follows_uncut(old press) and press.dabbed == (old press).dabbed
  claim press.surfaces[..=duct] == (old press).surfaces[..=duct]
  claim if mounts == (old press).train.mounts { identical(press, old press) }

  now = copy press.train.mounts
  if now == mounts { return }
  var roller = duct + 1
  while now.get(roller) == mounts.get(roller) {
    invariant roller <= min(now.size, mounts.size) and now[..roller] == mounts[..roller]

    roller += 1
  }

  (goes, comes) = (now.size >= mounts.size, now.size <= mounts.size)
  are_rest_alike = now[roller + Int(goes)..] == mounts[roller + Int(comes)..]
  if has_other_rollers or not are_rest_alike {
    return arranging.replace_all(edit press, mounts[duct + 1..])
  }

  {
    if goes and comes {
      press.refit_roller(roller, mounts[roller])
    } else if goes {
      press.remove_roller(roller)
    } else {
      press.insert_roller(roller, mounts[roller])
    }
  } catch _ {
    panic("a train that ran before will run again")
  }
}
