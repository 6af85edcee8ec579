import shading { vec2 }
import ./by_hand { give, run_to_hang, stroke, worked_by_hand }
import ./designs { Design }
import ./orders { Order }
import ./readings { TargetStrength }
import ./rigs { Rig }
import ./status { Status }
import ./train { plate, plate_rows }

fn World.run_to_sheet(edit self, number: Int) {
  while @shop.printed < number { @step() }
}

fn relief(shop: Shop) -> List<Bool> {
  shop.press.surfaces[plate].rows.flat_map(row => row.map(cell => cell.is_raised))
}

test "the apprentice changes the plate, the inks and the train, and spoils no sheet by recutting" {
  var world = World()
  for number in 8..=15 {
    world.run_to_sheet(number)
    expect (world.leaving?.evenness else 0) >= 70
  }

  expect relief(world.shop) == relief(Shop(:bare, :cat))
  expect world.shop.dabbers.pots[0] == :blue
  expect world.shop.press.train.mounts[2..] == Rig.haunted.mounts()
}

test "the apprentice stands back once someone else changes the press" {
  var world = World()
  give(edit world, [:add_roller])
  world.run_to_sheet(16)
  expect relief(world.shop) == relief(Shop(:bare, :boat))
  expect world.shop.press.train.mounts.size == 7
}

// The help suggests this, and the apprentice is due to change the train after sheet 15.
test "one dab can be followed down a washed press, without the apprentice wiping it off" {
  var world = World { shop: Shop { ..Shop(:classic, :ring), printed: 14 } }
  rider_skin = vec2(163.4, 142)
  give(edit world, [Order.set_flow(0), :wash_up] + stroke(world, [rider_skin]))
  before = world.shop.press.take_stock()
  world.run_to_sheet(16)
  after = world.shop.press.take_stock()
  expect after.rag == before.rag and after.sheets.total() > 0
}

test "a plate that someone loads isn't cut over by the apprentice's unfinished one" {
  var world = World()
  world.run_to_sheet(9)
  world.advance(1)
  give(edit world, [:load_design(:ring)])
  world.run_to_sheet(11)
  expect relief(world.shop) == relief(Shop(:bare, :ring))
}

// The number and the score of the sheet that's labeled as the best.
fn World.best_shown(self) -> (Int, Int)? {
  best = try Status.of(self).captions.first_where(caption => caption.reason == :best)
  (best.number, try best.evenness)
}

test "letting go of a chosen sheet shows the best at once, though it has left the line" {
  var world = worked_by_hand(:grand, :solid)
  run_to_hang(edit world, 6)
  (number, score) = world.best_shown() else panic("six sheets have a best")
  expect 91 <= score <= 93 and number > 1
  give(edit world, [:keep_sheet(1)])
  give(edit world, [:load_rig(:haunted)])
  run_to_hang(edit world, 18)
  expect world.gallery.prints.all(print => print.sheet.number != number)
  give(edit world, [:let_go_of_sheet])
  expect world.best_shown() == (number, score)
}

test "the first whole sheet from a new plate is the best, though the old plate's scored more" {
  var world = worked_by_hand(:classic, :solid)
  run_to_hang(edit world, 5)
  solid = world.best_shown() else panic("five sheets have a best")
  give(edit world, [:load_design(:cat)])
  run_to_hang(edit world, 6)
  expect world.best_shown() == solid
  run_to_hang(edit world, 7)
  expect world.best_shown() is some((7, score)) and score < solid.1
}

test "a sheet that's even only because it's starved is pale, and doesn't take Best" {
  var world = World()
  for _ in 0..8 { give(edit world, [:add_roller]) }
  run_to_hang(edit world, 10)
  tenth = copy world.gallery.prints[0]
  expect tenth.sheet.evenness is some(87..=93) and tenth.sheet.readings.strength is some(44..=50)
  expect Status.of(world).captions[0].is_pale

  var number = 10
  while world.best_shown() is some((7, _)) {
    expect world.gallery.prints[0].is_pale
    number += 1
    run_to_hang(edit world, number)
  }

  expect 15 <= number <= 17 and world.best_shown()?.0 == number
  expect world.gallery.prints[0].sheet.readings.strength is some(75..=80)
}

test "after a new target, or its Undo, the next whole sheet is the best, though it's less even" {
  var world = worked_by_hand(:grand, :cat)
  run_to_hang(edit world, 20)
  for (order, number) in [(Order.set_target(120), 21), (Order.undo, 23)] {
    (was, had) = world.best_shown() else panic("there's a best")
    order.apply(edit world)
    run_to_hang(edit world, number)
    expect world.best_shown() == (was, had)
    run_to_hang(edit world, number + 1)
    expect world.best_shown() is some((best, score)) and best == number + 1 and score <= had
  }
}

// A plain model of the search for the best sheet. `rivals` are the numbers and scores of the sheets
// that count. Time is in rows, so sheet 1 is printed from 0 to 192.
data Judge {
  now: Int = 0,
  last_cut: Int = 0,
  target: Int = 100,
  rivals: List<(Int, Int)> = [],
  best: (Int, Int)? = none,
  has_chosen: Bool = false,
}

fn Judge.see_cut(edit self) { (@last_cut, @rivals) = (@now, []) }

fn Judge.watch_step(edit self, edit world: World) {
  row = world.shop.press.printing_row()
  cells = world.shop.press.surfaces[plate].rows[row].map(cell => cell.is_raised)
  latest = world.gallery.prints.first()?.sheet.number
  world.step()
  @now += 1
  if world.shop.press.surfaces[plate].rows[row].map(cell => cell.is_raised) != cells { @see_cut() }
  sheet = world.gallery.prints.first()?.sheet else return
  if sheet.number == latest or @last_cut > (sheet.number - 1) * plate_rows { return }
  if F64(sheet.readings.strength else return) < 0.75 * F64(@target) { return }
  @rivals.push((sheet.number, sheet.evenness else return))
  @best = @rivals.min_by(((number, score)) => (-score, number))
}

type Chore =
  | load(Design)
  | chisel
  | set_target(TargetStrength)
  | keep_latest
  | let_go
  | wash_up
  | call_apprentice
  | nothing

type Chores = List<(Chore, u8)> where it.size <= 12

fn judge_through(chores: [(Chore, u8)]) {
  var world = worked_by_hand(:haunted, :ring), judge = Judge {}
  for (chore, wait) in [(Chore.nothing, u8(24))] + chores {
    (before, begun) = (relief(world.shop), world.apprentice.recutting)
    orders: List<Order> = match chore {
      :load(design) => [:load_design(design)]
      :chisel => stroke(world, [world.layout.block])
      :set_target(target) => [:set_target(target), :end_change]
      :keep_latest => [:keep_sheet(world.gallery.prints[0].sheet.number)]
      :let_go => [:let_go_of_sheet]
      :wash_up => [:wash_up]
      :call_apprentice => [:set_apprentice(true)]
      :nothing => []
    }

    give(edit world, orders)
    if relief(world.shop) != before { judge.see_cut() }

    if chore is :set_target(target) and target != judge.target {
      judge.target = target
      judge.see_cut()
    }

    // The apprentice finishes his picture as he leaves, even if she then cuts it back.
    if begun is some(design) and not world.apprentice.is_working {
      if relief(Shop(:bare, design)) != before { judge.see_cut() }
    }

    if chore == :let_go and not judge.has_chosen { (judge.rivals, judge.best) = ([], none) }
    if chore is :keep_latest | :let_go { judge.has_chosen = chore == :keep_latest }

    // A sheet is sixteen of these, so some chores fall just between two sheets.
    for _ in 0..Int(wait) % 33 * 12 { judge.watch_step(edit world) }
    expect world.best_shown() == if judge.has_chosen { none } else { judge.best }
  }
}

test "whatever is done between sheets or during one, the best is the one a judge would pick" (
  chores: Chores,
) {
  set_time_limit(120s)
  judge_through(chores)
}

test "the picture that the apprentice finishes as he leaves is a change of plate" {
  judge_through([(:load(:solid), 122), (:call_apprentice, 83), (:load(:solid), 4)])
}

// A place is a byte each way. That reaches a little past the picture's edges, as a drag can.
type Gesture = order(Order) | press(u8, u8) | drag(u8, u8) | grab_wheel(u8) | wait(u8)

fn Gesture.make(self, edit world: World) {
  match self {
    // No pointer gives a place that's a NaN or is huge, so its orders are made from bytes instead.
    :order(:point(_) | :press(_)) => {}
    :order(order) => order.apply(edit world)
    :press(x, y) => Order.press((vec2(F32(x), F32(y)) - 20) / 215).apply(edit world)
    :drag(x, y) => Order.point((vec2(F32(x), F32(y)) - 20) / 215).apply(edit world)
    :grab_wheel(number) => {
      barrels = world.sight().barrels
      Order.press(world.layout.to_picture(barrels[number % barrels.size].center)).apply(edit world)
    }
    :wait(frames) => world.advance(F32(frames) / 240)
  }
}

test "whatever anyone does, the world goes on and the ink adds up" (
  start: u8,
  gestures: List<Gesture>,
) {
  set_time_limit(120s)

  // The apprentice begins a new plate after sheet 14, and changes the train after sheet 15.
  var world = World {
    shop: Shop { ..Shop(:classic, :ring), printed: 13 + Int(start) % 3 },
    speed: 16,
  }

  for gesture in gestures {
    gesture.make(edit world)
    _ = Status.of(world)
  }

  stock = world.shop.press.take_stock()
  expect stock.dabbed.total()
    == stock.rollers.total() + stock.plate.total() + stock.sheets.total() + stock.rag.total()
}

test "washing, dabbing, changing the train and running all leave the plate as it was cut" {
  var world = World { shop: Shop(:classic, :ring) }
  on_plate = world.layout.to_picture(stage.plate_axle + vec2(26.5, -15.3) + stage.lane_step * 72)
  orders: List<Order> = [
    :wash_up,
    :load_rig(:grand),
    :press(on_plate),
    :pick_up(:rag),
    :add_roller,
    :remove_roller,
  ]
  for order in orders {
    order.apply(edit world)
    world.advance(0.5)
  }

  expect relief(world.shop) == relief(Shop(:bare, :ring))
}
