import ./designs { Design }
import ./ink { Ink }
import ./rigs { Rig }
import ./surface { Surface }

fn inked_shop(rig: Rig, design: Design) -> Shop {
  var shop = Shop(rig, design)
  for _ in 0..plate_rows { _ = shop.step() }
  shop
}

test "a roller that was taken out comes back clean, in its place, and the others keep their ink" {
  var shop = inked_shop(:classic, :boat)
  (before, setup, roller) = (copy shop.press, Setup.of(shop), each(2..6))
  arranging.remove(edit shop.press, roller)
  rag = shop.press.rag
  setup.restore(edit shop, false)
  expect shop.press.train == before.train and shop.press.rag == rag and rag.total() > 0
  for other, surface in before.surfaces {
    expected = if other == roller { Surface.clean(surface.rows.size) } else { surface }
    expect shop.press.surfaces[other] == expected
  }
}

test "a roller that was shrunk keeps its ink, and gets its lost rows back clean" {
  var shop = inked_shop(:classic, :boat)
  (before, setup) = (copy shop.press, Setup.of(shop))
  _ = arranging.resize(edit shop.press, 2, 80)
  setup.restore(edit shop, false)
  expect shop.press.train == before.train and shop.press.surfaces[3..] == before.surfaces[3..]
  expect shop.press.surfaces[2].rows == before.surfaces[2].rows[..80] + Surface.clean(4).rows
}

test "another train's rollers come back clean, even those that stand in the same places" {
  setup = Setup.of(Shop(each(Rig.haunted, Rig.grand, Rig.bare), :boat))
  var shop = inked_shop(:stripes, :boat)
  before = copy shop.press
  setup.restore(edit shop, true)
  expect Setup.of(shop) == setup and shop.press.surfaces[..=duct] == before.surfaces[..=duct]
  expect shop.press.surfaces[2..].all(surface => surface == Surface.clean(surface.rows.size))
}

test "the plate keeps the ink of the cells that stay raised, and the rest goes to the rag" {
  setup = Setup.of(Shop(:classic, :cat))
  var shop = inked_shop(:classic, :boat)
  before = copy shop.press
  setup.restore(edit shop, true)
  expect Setup.of(shop) == setup and shop.press.surfaces[duct..] == before.surfaces[duct..]
  var lost = 0
  for row, cells in before.surfaces[plate].rows {
    for lane, cell in cells {
      is_raised = setup.relief[row][lane]
      expect shop.press.surfaces[plate].rows[row][lane].ink
        == if is_raised { cell.ink } else { Ink {} }
      if not is_raised { lost += cell.ink.thickness() }
    }
  }

  expect lost > 0 and shop.press.rag.total() == before.rag.total() + lost
}

test "a ready-made train, or a new visit, comes inked in proportion to the keys" {
  var shop = Shop(:bare, :solid)
  shop.dabbers.keys = [120, 60, 30, 90, 0, 150]
  if each("train", "visit") == "train" {
    shop.wash_up()
    shop.load_rig(:classic)
  } else {
    shop = Setup.of(shop).open_shop() else panic("it runs")
  }

  films = [4800, 2400, 1200, 3600, 0, 6000]
  for surface in shop.press.surfaces[duct..] {
    expect surface.rows.all(
      row => row.map(cell => Int(cell.ink.thickness()))
        == List.filled_by(lanes, lane => films[lane / 24])
    )
  }
}

// What the page wrote before there was an ink desk, for the Haunted train and this plate.
pub fn saved_without_desk(relief: Relief) -> Text {
  `{"relief":`
    + json.encode(relief)
    + `,"mounts":[{"x":0,"y":0,"rows":192,"slides":false},`
    + `{"x":-1500,"y":-7900,"rows":72,"slides":false},`
    + `{"x":-682,"y":-3208,"rows":136,"slides":false},`
    + `{"x":-1666,"y":-5787,"rows":140,"slides":true}],`
    + `"pots":["green",null,"sky","rose","red","gold"],"flow":5}`
}

test "a setup that was saved before there was an ink desk reads as it did, with all at 100" {
  shop = Shop(:haunted, :cat)
  (relief, mounts) = (Setup.of(shop).relief, shop.press.train.mounts)
  expect json.decode<Setup>(saved_without_desk(relief)) == Setup {
    relief,
    mounts,
    pots: [:green, none, :sky, :rose, :red, :gold],
    flow: 5,
    keys: [100; 6],
    target: 100,
  }
}
