import shading { vec2 }
import ./by_hand { give, load_dabber, stroke, worked_by_hand }
import ./designs { Design }
import ./orders { Order }
import ./places { bare_wall, duct_skin, form_wheel, on_dabber, wheel_of }
import ./rigs { Rig }
import ./surface { Surface }
import ./world { World }

// One sheet has brought the ink down to the plate. Each takes four seconds.
fn inked_world() -> World {
  var world = worked_by_hand(:classic, :solid, speed: 4)
  world.advance(4)
  world
}

fn cut(world: World, y: F32) -> List<Order> {
  stroke(world, [-10, 0, 10].map(x => world.layout.block + vec2(F32(x), y)))
}

test "two strokes and a picture are taken back one at a time, cell for cell" {
  var world = inked_world(), setups = List<Setup>()
  for orders in [cut(world, -10), cut(world, 10), [Order.load_design(:flower)]] {
    setups.push(Setup.of(world.shop))
    give(edit world, orders)
    expect not setups.has(Setup.of(world.shop))
  }

  for setup in reverse setups {
    before = world.shop.press.take_stock()
    give(edit world, [:undo])
    after = world.shop.press.take_stock()
    expect Setup.of(world.shop) == setup and after.rag.total() >= before.rag.total()
    expect after.rag.total() + after.plate.total() == before.rag.total() + before.plate.total()
  }

  expect not world.history.can_undo()
}

test "a roller that's taken out and brought back is clean, and nothing else changes" {
  var world = inked_world()
  before = copy world.shop.press
  give(edit world, stroke(world, [wheel_of(before.train.mounts[4])]) + [Order.remove_roller])
  rag = world.shop.press.rag
  give(edit world, [:undo])
  press = world.shop.press
  expect press.train == before.train and press.rag == rag and rag != before.rag
  expect press.surfaces == before.surfaces[..4] + [Surface.clean(96)] + before.surfaces[5..]
}

test "what alters nothing isn't a change, and neither is a dab, a wipe, a wash or Fresh ink" {
  var world = inked_world()
  give(edit world, [:load_rig(:classic), :load_design(:solid), :set_flow(3), :set_flow(8)])
  give(edit world, [Order.end_change] + stroke(world, [form_wheel]))
  give(edit world, stroke(world, [duct_skin]) + [Order.pick_up(:rag)] + stroke(world, [duct_skin]))
  give(edit world, [:fresh_ink, :wash_up])
  expect not world.history.can_undo()
}

test "a hundred changes can be taken back" {
  var world = inked_world()
  for k in 0..101 { give(edit world, [:set_flow(i32(k % 7)), :end_change]) }
  for k in reverse 0..100 {
    give(edit world, [:undo])
    expect world.shop.dabbers.flow == k % 7
  }

  expect not world.history.can_undo()
}

test "Undo in the middle of a stroke takes back that stroke, and ends it" {
  var world = inked_world()
  give(edit world, cut(world, -10))
  (setup, second) = (Setup.of(world.shop), cut(world, 10))
  give(edit world, second[..2] + [Order.undo] + second[2..])
  expect Setup.of(world.shop) == setup
}

test "one Undo takes back all that the apprentice has done, and sends him away" {
  var world = inked_world()
  give(edit world, cut(world, 0) + [Order.add_roller])
  load_dabber(edit world, 0, :ink(:green))
  give(edit world, [:set_flow(5), :end_change])
  hers = Setup.of(world.shop)
  expect (hers.mounts.size, hers.pots[0], hers.flow) == (7, :green, 5)
  give(edit world, [:set_apprentice(true)])
  world.advance(80)
  expect world.history.take_unsaved() == hers
  his = Setup.of(world.shop)
  expect his.relief != hers.relief and his.mounts != hers.mounts and his.pots != hers.pots
  give(edit world, [:undo])
  world.advance(20)
  expect Setup.of(world.shop) == hers and not world.apprentice.is_working
  expect world.history.take_unsaved() == hers
}

test "nothing that leaves the apprentice's setup as it is saves it" {
  var world = inked_world()
  give(edit world, [:set_apprentice(true)])
  world.advance(13)
  orders: List<List<Order>> = [
    [:set_apprentice(false)],
    [:wash_up],
    [:fresh_ink],
    stroke(world, [duct_skin]),
  ]
  give(edit world, each(orders) + [Order.end_change, :set_apprentice(true)])
  expect world.history.unsaved is none
}

test "Undo doesn't let the apprentice finish a picture first, which would wipe the plate" {
  var world = inked_world()
  give(edit world, [:set_apprentice(true)])
  world.advance(12.1)
  expect world.apprentice.recutting is not none
  before = copy world.shop.press
  give(edit world, [:undo])
  expect world.shop.press == before
}

test "with nothing to take back, Undo leaves even the apprentice alone" {
  var world = World { shop: Shop(:classic, :solid) }
  give(edit world, [:undo])
  expect world.apprentice.is_working
  give(edit world, [:set_flow(5)])
  expect not world.apprentice.is_working
}

test "a drag of a key sends the apprentice away, moves no ink, and is one change" {
  var world = World { shop: Shop(:classic, :solid) }
  before = copy world.shop.press
  give(edit world, [:set_key(2, 80), :set_key(2, 60), :end_change])
  expect world.shop.dabbers.keys == [100, 100, 60, 100, 100, 100]
  expect world.shop.press == before and not world.apprentice.is_working
  give(edit world, [:undo])
  expect world.shop.dabbers.keys == [100; 6] and not world.history.can_undo()
}

// ## A plain model

type Deed =
  | cut(i8)
  | load_design(Design)
  | load_rig(Rig)
  | load_dabber(u8)
  | drag_flow(u8, u8)
  | drag_key(stripe: u8, u8, u8)
  | drag_target(u8, u8)
  | add
  | move(roller: u8, i8, i8)
  | drag_size(roller: u8, u8, u8)
  | set_sliding(roller: u8)
  | remove(roller: u8)
  | lend_to_apprentice
  | undo
  | undo_twice

type Deeds = List<Deed> where it.size <= 16

// A setup, with a name for each roller that stays with it wherever it goes.
data Moment { setup: Setup, names: List<Int> }

data Model { names: List<Int>, past: List<Moment> = [], next_name: Int = 100 }

fn Model.name_from(edit self, first: Size, count: Size) {
  @names = @names[..first] + List.filled_by(count - first, k => @next_name + k)
  @next_name += count
}

fn Deed.roller(self, world: World) -> Size? {
  loose = world.shop.press.train.mounts.size - 2
  match self {
    :move(roller, ..) | :drag_size(roller, ..) | :set_sliding(roller) | :remove(roller)
      if loose > 0 => 2 + roller % loose
    else => none
  }
}

// The keys and the stray pointer in the middle of a drag mustn't cut it in two.
fn Deed.orders(self, world: World) -> List<Order> {
  at = @roller(world).map(roller => wheel_of(world.shop.press.train.mounts[roller])) else bare_wall
  click = stroke(world, [at])
  match self {
    :cut(y) => {
      orders = cut(world, F32(y) / 5)
      orders[..2] + [Order.set_speed(4), :pick_up(:rag)] + orders[2..]
    }
    :load_design(design) => [:load_design(design)]
    :load_rig(rig) => [:load_rig(rig)]
    :load_dabber(dabber) => stroke(world, [on_dabber(dabber % 6)])
    :drag_flow(a, b) => [:set_flow(a % 17), :leave, :set_flow(b % 17), :end_change]
    :drag_key(stripe, a, b) => [
      :set_key(stripe % 6, a % 151),
      :leave,
      :set_key(stripe % 6, b % 151),
      :end_change,
    ]
    :drag_target(a, b) => [
      :set_target(50 + Int(a) % 21 * 5),
      :leave,
      :set_target(50 + Int(b) % 21 * 5),
      :end_change,
    ]
    :add => [:add_roller]
    :move(_, x, y) => stroke(world, [at, at + vec2(F32(x), 0) / 4, at + vec2(F32(x), F32(y)) / 4])
    :drag_size(_, a, b) => click
      + [Order.resize_roller(32 + Int(a) / 2), :leave, :resize_roller(32 + Int(b) / 2), :end_change]
    :set_sliding(_) => click + [Order.set_sliding(true)]
    :remove(_) => click + [Order.remove_roller]
    :lend_to_apprentice => [:set_apprentice(true)]
    :undo | :undo_twice => []
  }
}

fn Model.follow(edit self, deed: Deed, edit world: World) {
  before = Moment { setup: Setup.of(world.shop), names: @names }
  roller = deed.roller(world)
  give(edit world, deed.orders(world))
  if deed == :lend_to_apprentice {
    // He's due to change the plate, the inks and the train.
    world.shop.printed = 43
    world.advance(8)
    give(edit world, [:set_apprentice(false)])
  }

  now = Setup.of(world.shop)
  if now != before.setup or deed == :lend_to_apprentice { @past.push(before) }
  is_hers = now != before.setup and deed != :lend_to_apprentice
  expect world.history.take_unsaved() == if is_hers { now } else { none }
  if now.mounts == before.setup.mounts { return }
  match deed {
    :load_rig(_) | :lend_to_apprentice => @name_from(2, now.mounts.size)
    :add => @name_from(now.mounts.size - 1, now.mounts.size)
    :remove(_) => _ = @names.remove(roller else panic("a roller went"))
    else => {}
  }
}

fn Model.check_undo(edit self, edit world: World) {
  before = copy world.shop.press
  give(edit world, [:undo])
  press = world.shop.press
  moment = @past.pop() else {
    expect press == before
    return
  }

  expect Setup.of(world.shop) == moment.setup and world.history.take_unsaved() == moment.setup
  for roller in 1..moment.names.size {
    had = @names.find(moment.names[roller]).map(was => before.surfaces[was].rows) else []
    rows = press.surfaces[roller].rows
    kept = min(had.size, rows.size)
    expect rows == had[..kept] + Surface.clean(rows.size - kept).rows
  }

  expect (press.dabbed, press.delivered, press.sheet)
    == (before.dabbed, before.delivered, before.sheet)
  @names = moment.names
}

test "each Undo gives back the setup before a deed, and just the rollers that stay keep their ink" (
  deeds: Deeds,
) {
  set_time_limit(120s)
  var world = inked_world(), model = Model { names: [0, 1, 2, 3, 4, 5] }
  for deed in deeds {
    match deed {
      :undo => model.check_undo(edit world)
      :undo_twice => for _ in 0..2 { model.check_undo(edit world) }
      else => model.follow(deed, edit world)
    }

    expect world.history.can_undo() == not model.past.is_empty()
    world.advance(0.2)
  }

  while not model.past.is_empty() { model.check_undo(edit world) }
}
