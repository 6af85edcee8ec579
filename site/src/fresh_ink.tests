// Fresh ink, from the order that asks for it to the sheets that follow.
import ./by_hand { give, hang_more, is_about, latest, load_dabber, stroke, worked_by_hand }
import ./dabbers { Flow, Keys }
import ./designs { Design }
import ./ink { Ink }
import ./orders { Order }
import ./places { duct_skin }
import ./pots { Pot }
import ./rigs { Rig }
import ./setup { Setup }
import ./shop { Shop }
import ./surface { Row, Surface }
import ./train { duct }
import ./world { World }

fn load_gold(edit world: World) {
  for dabber in 0..6 { load_dabber(edit world, dabber, :ink(:gold)) }
}

// It's a quarter of the way through sheet 41, and the rollers still carry the rainbow.
fn ready_for_gold(rig: Rig, design: Design) -> World {
  var world = worked_by_hand(rig, design)
  hang_more(edit world, 40)
  load_gold(edit world)
  world
}

fn is_pure_gold(rows: [Row]) -> Bool {
  rows.any(row => row.any(cell => cell.ink.yellow > 0))
    and rows.all(row => row.all(cell => cell.ink.cyan == 0 and cell.ink.magenta == 0))
}

fn films(surface: Surface) -> List<Int> {
  surface.rows.flat_map(row => row.map(cell => Int(cell.ink.thickness())))
}

test "the sheet in the press turns gold at that row, and the next is as strong as before" {
  var world = ready_for_gold(:classic, :cat)
  world.advance(0.25)
  (row, begun) = (world.shop.press.printing_row(), copy world.shop.press.sheet)
  give(edit world, [:fresh_ink])
  hang_more(edit world, 1)
  rows = copy latest(world).paper.rows
  expect row == 96 and rows[..row] == begun.rows[..row]
  expect not is_pure_gold(rows[row - 1..row]) and is_pure_gold(rows[row..])

  hang_more(edit world, 1)
  next = latest(world)
  expect is_pure_gold(next.paper.rows)
  expect is_about(next.evenness, 73) and is_about(next.readings.strength, 126)
  for stripe, expected in [118, 122, 138, 112, 133, 141] {
    expect is_about(next.readings.stripes[stripe], expected)
  }
}

test "without Fresh ink, the old blue is still a sixth of stripe 1 forty sheets later" {
  var world = ready_for_gold(:classic, :cat)
  hang_more(edit world, 40)
  inks = latest(world).paper.rows.flat_map(row => row[..24].map(cell => cell.ink))
  old_ink = inks.sum(ink => Int(ink.cyan + ink.magenta))
  expect is_about(100 * old_ink / inks.sum(ink => Int(ink.thickness())), 17)
}

test "the old ink is booked to the rag and the new as dabbed on, and Undo passes over it" {
  var world = ready_for_gold(:classic, :cat)
  give(edit world, [:set_running(false)])
  load_dabber(edit world, 0, :ink(:green))
  hers = world.history.take_unsaved()
  before = world.shop.press.take_stock()
  give(edit world, [:fresh_ink])
  after = world.shop.press.take_stock()
  had = before.rollers.total() + before.plate.total()
  has = after.rollers.total() + after.plate.total()
  expect after.rag.total() == before.rag.total() + had
  expect after.dabbed.total() == before.dabbed.total() + has and 99 * had <= 100 * has <= 100 * had
  expect after.sheets == before.sheets
  expect Setup.of(world.shop) == hers and world.history.unsaved is none

  fresh = copy world.shop.press
  give(edit world, [:undo])
  expect world.shop.dabbers.pots == [:gold; 6] and world.shop.press == fresh
}

test "it restarts Correct's count, even with the same colors" {
  var world = worked_by_hand(:classic, :cat)
  hang_more(edit world, 10)
  expect world.sheets_to_go() == 0
  give(edit world, [:fresh_ink])
  expect world.sheets_to_go() == 10
}

test "the ghosts fall where they would have in the old colors" {
  var world = ready_for_gold(:haunted, :ring)
  var unchanged = copy world
  give(edit world, [:fresh_ink])
  hang_more(edit world, 2)
  hang_more(edit unchanged, 2)
  sheet = latest(world)
  expect is_pure_gold(sheet.paper.rows)
  expect is_about(sheet.evenness, 80) and is_about(sheet.readings.strength, 131)

  // A ghost is hundreds of units thinner than what's around it.
  expected = films(latest(unchanged).paper)
  for at, film in films(sheet.paper) { expect (film - expected[at]).abs() <= 12 }
}

test "an empty dabber's stripe is left bare" {
  var world = worked_by_hand(:stripes, :solid)
  hang_more(edit world, 40)
  load_dabber(edit world, 2, :rag)
  give(edit world, [:fresh_ink])
  hang_more(edit world, 2)
  for stripe, reading in latest(world).readings.stripes {
    expect if stripe == 2 { reading == 0 } else { is_about(reading, 113) }
  }
}

test "the apprentice stands back with nothing to undo or save, and what's bare stays bare" {
  var world = World()
  is_recutting = each(false, true)
  if is_recutting { world.advance(9) }
  expect (world.apprentice.recutting is not none) == is_recutting
  give(edit world, [:set_running(false), :fresh_ink])
  expect not world.apprentice.is_working and not world.history.can_undo()
  expect world.history.unsaved is none

  give(edit world, [:add_roller, :fresh_ink])
  expect world.shop.press.surfaces[6] == Surface.clean(76)
  give(edit world, [:wash_up])
  washed = world.shop.press.take_stock()
  give(edit world, [:fresh_ink])
  expect world.shop.press.take_stock() == washed
}

test "a dabber goes no further than its key allows, though the old film was thicker" {
  var world = worked_by_hand(:stripes, :solid)
  hang_more(edit world, 4)
  give(edit world, stroke(world, [duct_skin]))
  expect films(world.shop.press.surfaces[duct]).any(film => film > 17_000)
  give(edit world, [:set_key(0, 0), :set_key(1, 30), :end_change, :fresh_ink])
  rows = world.shop.press.surfaces[duct].rows
  expect rows.all(row => row[0].ink == Ink {} and row[24].ink == Pot.blue.measure(2400))
  expect films(world.shop.press.surfaces[duct]).max() == 7992

  give(edit world, [:set_flow(0), :end_change, :fresh_ink])
  stock = world.shop.press.take_stock()
  expect stock.rollers.total() + stock.plate.total() == 0
}

test "whatever the dabbers hold, each cell gets its own stripe's ink, as thick as it may be" (
  rig: Rig,
  design: Design,
  rows_printed: u8,
  loaded: [Pot?; 6],
  flow: Flow,
  keys: Keys,
) {
  var shop = Shop(rig, design)
  for _ in 0..rows_printed { _ = shop.step() }
  (shop.dabbers.pots, shop.dabbers.flow, shop.dabbers.keys) = (loaded, flow, keys)
  before = copy shop
  shop.freshen_ink()
  expect Setup.of(shop) == Setup.of(before) and shop.press.sheet == before.press.sheet
  for roller, surface in before.press.surfaces {
    for row, cells in surface.rows {
      for lane, cell in cells {
        film = min(cell.ink.thickness(), flow * keys[lane / 24] * 10)
        expect shop.press.surfaces[roller].rows[row][lane].ink
          == (loaded[lane / 24].map(pot => pot.measure(film)) else Ink {})
      }
    }
  }
}
