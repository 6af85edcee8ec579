import ./by_hand { give, hang_more, is_about, latest, load_dabber, stroke, worked_by_hand }
import ./orders { Order }
import ./pots { Pot }
import ./rigs { Rig }
import ./setup { Setup }
import ./world { World }

fn reading(stripes: [Int?; 6]) -> Readings { Readings { stripes, strength: none } }

fn verdict_on(stripes: [Int?; 6]) -> Verdict {
  verdict(reading(stripes), Dabbers { keys: [100, 150, 100, 100, 100, 100] }, 100, true)
}

test verdict_on {
  [none, none, none, none, none, none] => :nothing_to_read
  [95, 105, none, 100, none, none]     => :up_to_rollers
  [95, 106, 100, 100, 100, 100]        => :heavy(1)
  [100, 100, 80, 120, 80, 120]         => :starved(2)
  [none, 100, 120, 80, 100, 100]       => :heavy(2)
  [90, 80, 100, 100, 100, 119]         => :needs_flow(1)
  [79, 80, 100, 100, 100, 100]         => :starved(0)
  [none, none, none, none, none, 0]    => :starved(5)
}

test corrected {
  100, 96, 120  => 125
  100, 60, 120  => 150
  101, 200, 100 => 51
  1, 340, 50    => 1
}

test "Correct leaves a key alone if its dabber isn't working, or its reading is missing or 0" {
  sheet = reading([125, 125, 125, none, 0, 50])
  var shop = Shop(:haunted, :blank)
  (shop.dabbers.keys[1], shop.dabbers.pots[2]) = (0, none)
  hitch = each("none", "no flow", "no train")
  if hitch == "no flow" { shop.dabbers.flow = 0 }
  if hitch == "no train" { shop.load_rig(:bare) }
  correct(edit shop, sheet)
  expect shop.dabbers.keys
    == if hitch == "none" { [80, 0, 100, 100, 100, 150] } else { [100, 0, 100, 100, 100, 100] }
}

// ## In a running shop

fn settle(edit world: World) {
  while world.sheets_to_go() > 0 { hang_more(edit world, 1) }
}

test "Correct sets the Cat's keys from its readings, and one Undo takes all six back" {
  var world = worked_by_hand(:classic, :cat)
  hang_more(edit world, 40)
  expect latest(world).evenness == 73
  expect latest(world).readings
    == Readings { stripes: [118, 123, 139, 112, 134, 142], strength: 126 }
  expect world.verdict() == :heavy(5)
  before = copy world.shop.press

  // The second press comes too soon, and does nothing.
  give(edit world, [:correct, :correct])
  expect world.shop.dabbers.keys == [85, 81, 72, 89, 75, 70] and world.sheets_to_go() == 10
  expect world.shop.press == before and world.history.take_unsaved() == Setup.of(world.shop)
  hang_more(edit world, each(0, 12))
  give(edit world, [:undo])
  expect world.shop.dabbers.keys == [100; 6] and world.sheets_to_go() == 10
  expect not world.history.can_undo()
}

test "six corrections bring the Cat on Grand to the target, and the rest is up to the rollers" {
  var world = worked_by_hand(:grand, :cat)
  hang_more(edit world, 40)
  expect is_about(latest(world).evenness, 75)
  for _ in 0..6 {
    give(edit world, [:correct])
    settle(edit world)
  }

  expect is_about(latest(world).evenness, 84) and world.verdict() == :up_to_rollers
  expect latest(world).readings.stripes.all(read => read is some(95..=105))
}

test "with nothing sliding, each stripe reads in proportion to its key, and one at 0 stays there" {
  var world = worked_by_hand(:classic, :boat)
  give(edit world, [:set_key(2, 50), :set_key(4, 0), :set_key(5, 150), :end_change])
  give(edit world, [:load_design(:solid), :load_rig(:stripes), :wash_up, :load_rig(:stripes)])
  for _ in 0..40 {
    hang_more(edit world, 1)
    stock = world.shop.press.take_stock()
    expect stock.dabbed.total()
      == stock.rollers.total() + stock.plate.total() + stock.sheets.total() + stock.rag.total()
  }

  stripes = latest(world).readings.stripes
  for stripe, expected in [113, 113, 56, 112, 0, 170] { expect is_about(stripes[stripe], expected) }
  expect stripes[4] == 0 and world.verdict() == :starved(4)
  expect world.shop.dabbers.pots[4] == :orange and world.shop.dabbers.lift(4) == 1
  give(edit world, [:correct])
  expect world.shop.dabbers.keys[4] == 0 and world.shop.dabbers.keys[2] > 50
}

test "more flow is only suggested while there's more to give, and an ink in that dabber" {
  var world = worked_by_hand(:stripes, :solid)
  give(
    edit world,
    [Order.set_flow(2)] + [0, 1, 2, 3, 4, 5].map(at => Order.set_key(Stripe(at), 150)),
  )
  hang_more(edit world, 40)
  expect latest(world).readings.stripes.all(read => is_about(read, 42))
  :needs_flow(stripe) = world.verdict() else panic("it's starved with its key at 150")
  give(edit world, [:set_flow(16)])
  expect world.verdict() == :starved(stripe)
  give(edit world, [:set_flow(15)])
  load_dabber(edit world, (stripe + 1) % 6, :rag)
  expect world.verdict() == :needs_flow(stripe)
  load_dabber(edit world, stripe, :rag)
  expect world.verdict() == :starved(stripe)
}

test "more flow isn't suggested while the top roller is idle, which a stopped motor doesn't make it" {
  var world = worked_by_hand(:stripes, :solid)
  give(edit world, [:set_flow(2)])
  for stripe in 0..6 { give(edit world, [:set_key(stripe, 150)]) }
  hang_more(edit world, 40)
  give(edit world, [:set_running(false)])
  expect world.verdict() == :needs_flow(0)
  give(edit world, [:load_rig(:bare)])
  expect world.verdict() == :starved(0)
  give(edit world, [:undo])
  expect world.verdict() == :needs_flow(0)
}

// All the ink that the dabbers put on one stripe of a washed press, in a sheet's time.
fn ink_fed(take shop: Shop, stripe: Stripe, flow: dabbers.Flow) -> Int {
  shop.dabbers.flow = flow
  for other, edit pot in shop.dabbers.pots {
    if other != stripe { pot = none }
  }

  before = shop.press.dabbed.total()
  for _ in 0..train.plate_rows { _ = shop.step() }
  shop.press.dabbed.total() - before
}

test "with its key at 150, a starved stripe is advised more flow just if that would feed it more" (
  rig: Rig,
  taken_out: u8?,
  loaded: [Pot?; 6],
  flow: dabbers.Flow,
  is_running: Bool,
) {
  set_time_limit(120s)
  var world = worked_by_hand(rig, :solid)
  give(edit world, [:set_flow(0), :wash_up])
  hang_more(edit world, 1)
  loose = world.shop.press.train.mounts.size - 2
  if taken_out is some(roller) and loose > 0 { world.hand.pick(2 + roller % loose) }
  give(edit world, [:remove_roller, :set_key(0, 150), :set_flow(flow), :set_running(is_running)])
  world.shop.dabbers.pots = loaded
  would_help = ink_fed(world.shop, 0, most_flow) > ink_fed(world.shop, 0, flow)
  expect world.verdict() == if would_help { :needs_flow(0) } else { :starved(0) }
}

test "one dot is read in two stripes, and a kept sheet's readings outlast its plate" {
  var world = worked_by_hand(:classic, :boat)
  give(edit world, [:load_design(:blank)])
  give(edit world, stroke(world, [world.layout.block]))
  settle(edit world)
  dotted = latest(world)
  has_dot = [false, true, false, false, true, false]
  expect dotted.readings.stripes.map(read => read is not none) == has_dot
  give(edit world, [:correct])
  expect world.shop.dabbers.keys.map(key => key != 100) == has_dot

  give(edit world, [:keep_sheet(dotted.number), :load_design(:solid)])
  hang_more(edit world, 12)
  expect world.gallery.kept()?.sheet.readings == dotted.readings
  expect latest(world).readings.stripes.all(read => read is not none)
}

test "a new target leaves Correct enabled and gives it its aim, and a wash disables it" {
  var world = worked_by_hand(:classic, :cat)
  hang_more(edit world, 40)
  world.advance(0.25)
  give(edit world, [:set_target(120), :end_change])
  expect world.sheets_to_go() == 0
  if each("correct", "wash") == "correct" {
    give(edit world, [:correct])
    expect world.shop.dabbers.keys == [102, 98, 86, 107, 90, 85] and world.sheets_to_go() == 10
  } else {
    give(edit world, [:wash_up, :correct])
    expect world.shop.dabbers.keys == [100; 6] and world.sheets_to_go() == 30
  }
}

test "after a wash, Correct waits for the ink to come back, and doesn't ruin good keys" {
  set_time_limit(120s)
  (rig, when_enabled, at_last) = each((Rig.grand, 97, 102), (Rig.classic, 99, 101))
  var world = worked_by_hand(rig, :cat)
  settle(edit world)
  while latest(world).readings.strength != 100 {
    give(edit world, [:correct])
    settle(edit world)
  }

  give(edit world, [:wash_up])
  to_go = world.sheets_to_go()
  settle(edit world)
  expect is_about(latest(world).readings.strength, when_enabled) and to_go == 30
  give(edit world, [:correct])
  expect world.sheets_to_go() == 10
  hang_more(edit world, 30)
  expect is_about(latest(world).readings.strength, at_last)
}

test "Correct, a key or the target sends the apprentice away, and his work is another change" {
  var world = worked_by_hand(:classic, :cat)
  hang_more(edit world, 10)
  hers = Setup.of(world.shop)
  order = each(Order.correct, Order.set_key(0, 60), Order.set_target(90))
  give(edit world, [:set_apprentice(true), order, :end_change])
  expect not world.apprentice.is_working and world.history.take_unsaved() == Setup.of(world.shop)
  give(edit world, [:undo])
  expect Setup.of(world.shop) == hers and world.history.can_undo()
}
