import ./by_hand { give, stroke, worked_by_hand }
import ./designs { Design }
import ./orders { Order }
import ./places { duct_skin, on_dabber }
import ./readings
import ./rigs { Rig }
import ./setup { Setup }
import ./shop { Shop }
import ./train { plate_rows }
import ./world { World }

test "a change between two sheets lets the next one count, and a row later it doesn't" {
  var world = worked_by_hand(:haunted, :ring)
  (rows_late, expected) = each((0, 7), (1, 8))
  world.advance(3 + F32(rows_late) / plate_rows + 0.001)
  give(edit world, [:set_flow(9)])
  expect world.sheets_to_go() == 10
  world.advance(3.5)
  expect world.sheets_to_go() == expected
}

test "a new visit has had six sheets hung, though only one since the apprentice's recutting" {
  expect World(saved: Setup.of(Shop(:haunted, :cat))).sheets_to_go() == 4
  expect World().sheets_to_go() == 9
}

test "loading the picture that's already there doesn't restart the count" {
  var world = worked_by_hand(:haunted, :ring)
  world.advance(4.5)
  give(edit world, [:load_design(:ring)])
  expect world.sheets_to_go() == 6
}

test "loading the train that's already there restarts the count, though it's no change for Undo" {
  var world = worked_by_hand(:classic, :cat)
  world.advance(10.5)
  expect world.sheets_to_go() == 0
  give(edit world, [:load_rig(:classic)])
  expect world.sheets_to_go() == 10
  expect not world.history.can_undo() and world.history.unsaved is none
}

test "the apprentice restarts the count too, by loading the train that's already there" {
  var world = worked_by_hand(:haunted, :ring)
  world.advance(14.5)
  give(edit world, [:set_apprentice(true)])
  (hers, to_go) = (Setup.of(world.shop), world.sheets_to_go())
  world.advance(1)
  expect Setup.of(world.shop) == hers and (to_go, world.sheets_to_go()) == (0, 10)
}

test "where a wash's wait and another overlap, the one that ends later stands" {
  var world = worked_by_hand(:haunted, :ring)
  world.advance(1.5)
  give(edit world, stroke(world, [world.layout.rag]))
  expect world.sheets_to_go() == 30
  world.advance(6)
  for order in [Order.set_key(0, 90), :end_change, :fresh_ink, :load_rig(:classic)] {
    order.apply(edit world)
    expect world.sheets_to_go() == 25
  }

  world.advance(21)
  expect world.sheets_to_go() == 4
  give(edit world, [:set_key(0, 80)])
  expect world.sheets_to_go() == 10
  give(edit world, [:wash_up])
  expect world.sheets_to_go() == 30
}

// ## A plain model

type Deed =
  | load_design(Design)
  | load_rig(Rig)
  | chisel
  | load_dabber
  | set_flow(Flow)
  | set_key(dabbers.Key)
  | set_key_and_back
  | add_roller
  | set_sliding(Bool)
  | wash_by_button
  | wash_by_rag
  | fresh_ink
  | dab
  | wipe
  | set_target(readings.TargetStrength)
  | set_apprentice(Bool)
  | undo

fn Deed.orders(self, world: World) -> List<Order> {
  on_duct = stroke(world, [duct_skin])
  match self {
    :load_design(design) => [:load_design(design)]
    :load_rig(rig) => [:load_rig(rig)]
    :chisel => stroke(world, [world.layout.block])
    :load_dabber => stroke(world, [on_dabber(0)])
    :set_flow(flow) => [:set_flow(flow), :end_change]
    :set_key(key) => [:set_key(1, key), :end_change]
    :set_key_and_back => [:set_key(2, 60), :set_key(2, 100), :end_change]
    :add_roller => [:add_roller]
    :set_sliding(slides) => [:set_sliding(slides)]
    :wash_by_button => [:wash_up]
    :wash_by_rag => stroke(world, [world.layout.rag])
    :fresh_ink => [:fresh_ink]
    :dab => [Order.pick_up(:ink(:red))] + on_duct
    :wipe => [Order.pick_up(:rag)] + on_duct
    :set_target(target) => [:set_target(target), :end_change]
    :set_apprentice(is_working) => [:set_apprentice(is_working)]
    :undo => [:undo]
  }
}

// Time is in rows, so sheet 1 is printed from 0 to 192, and is hung 44 rows later.
data Watcher { seen: Setup, now: Int = 0, last_upset: Int = 0, last_wash: Int? = none }

fn Watcher.look_at(edit self, world: World) {
  setup = Setup { ..Setup.of(world.shop), target: 100 }
  if setup != @seen { (@seen, @last_upset) = (setup, @now) }
}

// When each of the first so many sheets to be begun since a time is hung.
fn hangings(since: Int, count: Size) -> List<Int> {
  List.filled_by(count, k => (since.ceil_div(plate_rows) + k + 1) * plate_rows + 44)
}

fn Watcher.sheets_to_go(self) -> Int {
  var awaited = hangings(@last_upset, 10)
  if @last_wash is some(washed) and hangings(washed, 30)[29] >= awaited[9] {
    awaited = hangings(washed, 30)
  }

  awaited.count(time => time > @now)
}

type Deeds = List<(Deed, u8)> where it.size <= 8

test "whatever is done, the sheets to go are those that a watcher would count" (
  deeds: Deeds,
  starts_washed: Bool,
) {
  set_time_limit(120s)
  var world = worked_by_hand(:haunted, :ring)
  var watcher = Watcher { seen: Setup.of(world.shop), now: 11 * plate_rows }

  // The deeds then fall around the time when a new wait starts to outlast the wash's.
  if starts_washed {
    give(edit world, [:wash_up])
    (watcher.last_wash, watcher.now) = (0, 19 * plate_rows)
  }

  world.advance(F32(watcher.now / plate_rows))
  for (deed, wait) in deeds {
    expect world.sheets_to_go() == watcher.sheets_to_go()

    // The apprentice finishes his picture as he leaves, even if she then cuts it back.
    if world.apprentice.recutting is not none and deed is :load_design(_) | :chisel {
      give(edit world, [:set_apprentice(false)])
      watcher.look_at(world)
    }

    for order in deed.orders(world) {
      order.apply(edit world)
      watcher.look_at(world)
    }

    if deed is :fresh_ink | :load_rig(_) { watcher.last_upset = watcher.now }
    if deed is :wash_by_button | :wash_by_rag { watcher.last_wash = watcher.now }

    // A sheet is sixteen of these, so some deeds fall just between two sheets.
    for _ in 0..Int(wait) % 49 {
      expect world.sheets_to_go() == watcher.sheets_to_go()
      world.advance(0.0625)
      watcher.now += 12
      if not world.apprentice.is_working { continue }
      watcher.look_at(world)

      // He loads a train after every fifteenth sheet, and it may be the one that's there.
      if watcher.now % (15 * plate_rows) == 0 { watcher.last_upset = watcher.now }
    }
  }

  expect world.sheets_to_go() == watcher.sheets_to_go()
}
