import ./rigs { Rig }
import ./train { Refusal, duct }

// This one rests on top of the plate, half a turn from the paper, and is third in the train.
const form_mount = Mount { x: 0, y: -2520, rows: 60 }
const form = 2

fn press_with(mounts: [Mount]) -> Press {
  var press = Press()
  for mount in mounts { press.add_roller(mount) }
  press
}

fn Press.coat_lane(edit self, roller: Size, lane: Lane, ink: Ink) {
  for row in 0..@surfaces[roller].rows.size { @dab(Spot { roller, row, lane }, ink) }
}

fn Press.run(edit self, steps: Int) {
  for _ in 0..steps { @step() }
}

fn cyan_in_lane(surface: Surface, lane: Lane) -> List<Int> {
  surface.rows.map(row => Int(row[lane].ink.cyan))
}

test "a lone raised cell prints a quarter of the film, and nothing else prints" {
  var press = press_with([form_mount])
  for row in 0..plate_rows { press.set_relief(row, 7, row == 100) }
  press.coat_lane(form, 7, Ink { cyan: 400 })
  press.run(plate_rows)
  expect cyan_in_lane(press.deliver(), 7)
    == List.filled_by(plate_rows, row => if row == 100 { 100 } else { 0 })
  expect press.take_stock() == Stock {
    dabbed: Tally { cyan: 24_000 },
    rollers: Tally { cyan: 23_800 },
    plate: Tally { cyan: 100 },
    sheets: Tally { cyan: 100 },
    rag: Tally {},
  }
}

test "a mark comes around again as a ghost, one roller's length further down the sheet" {
  var press = press_with([form_mount])
  for row in 0..plate_rows { press.set_relief(row, 7, row == 100 or 158 <= row <= 162) }
  press.coat_lane(form, 7, Ink { cyan: 400 })
  press.run(plate_rows)
  expect cyan_in_lane(press.sheet, 7)[158..163] == [100, 100, 50, 100, 100]
}

test "ink doesn't jump the smallest gap" {
  var press = press_with([Mount { ..form_mount, y: -2525 }])
  press.coat_lane(form, 7, Ink { cyan: 400 })
  press.coat_lane(duct, 7, Ink { cyan: 400 })
  press.run(2 * plate_rows)
  stock = press.take_stock()
  expect (stock.plate, stock.sheets) == (Tally {}, Tally {})
}

// The lanes of the plate that have had any of a stripe in lane 70.
fn spread_of_stripe(slides: Bool) -> List<Int> {
  var press = press_with([Mount { ..form_mount, slides }])
  press.coat_lane(form, 70, Ink { cyan: 4000 })
  press.run(60)
  List
    .filled_by(lanes, lane => lane)
    .filter(lane => cyan_in_lane(press.surfaces[plate], lane).sum() > 0)
}

expect spread_of_stripe(false) == [70]
expect spread_of_stripe(true) == [70, 71, 72, 73, 74, 75]

test "a roller that's taken out leaves its ink on the rag, and a bolted one can't be" {
  var press = press_with([form_mount])
  press.coat_lane(form, 0, Ink { yellow: 5 })
  expect press.remove_roller(duct) fails Refusal.bolted
  press.remove_roller(form)
  expect press.rag == Tally { yellow: 300 }
}

test "every nip of a branching train passes ink" {
  mounts = Rig.grand.mounts()
  var press = press_with(mounts)
  expect press.train.nips.size == 10
  nip = press.train.nips[each(0..10)]
  from = Spot { roller: nip.first, row: press.row_at(nip.first, nip.first_seat), lane: 9 }
  to = Spot { roller: nip.second, row: press.row_at(nip.second, nip.second_seat), lane: 9 }
  press.dab(from, Ink { cyan: 7 })
  press.step()
  expect (press.cell(from).ink.cyan, press.cell(to).ink.cyan) == (4, 3)
}

test "a dab or a wipe leaves a recessed cell recessed, and dry" {
  var press = Press()
  spot = Spot { roller: plate, row: 3, lane: 7 }
  press.set_relief(3, 7, false)
  press.dab(spot, Ink { cyan: 400 })
  expect not press.cell(spot).is_raised and press.dabbed == Tally {}
  press.wipe(spot)
  expect not press.cell(spot).is_raised
}

test "a roller that's resized keeps the ink on its remaining rows" {
  var press = press_with([form_mount])
  for row in 0..60 {
    press.dab(Spot { roller: form, row, lane: 7 }, Ink { cyan: i32(row) })
  }

  press.refit_roller(form, Mount { ..form_mount, rows: 40 })
  press.refit_roller(form, Mount { ..form_mount, rows: 50 })
  expect cyan_in_lane(press.surfaces[form], 7)
    == List.filled_by(50, row => if row < 40 { row } else { 0 })
  expect press.rag == Tally { cyan: 990 }
}

test "one step shares ink at every nip at once, and carries none from one nip to another" {
  var press = press_with(Rig.grand.mounts())
  nips = copy press.train.nips
  ends = nips.map(
    nip => (
      Spot { roller: nip.first, row: press.row_at(nip.first, nip.first_seat), lane: 9 },
      Spot { roller: nip.second, row: press.row_at(nip.second, nip.second_seat), lane: 9 },
    )
  )
  for k, (_, to) in ends { press.dab(to, Ink { cyan: i32(20 * k + 1) }) }
  press.step()
  for k, (from, to) in ends {
    expect (Int(press.cell(from).ink.cyan), Int(press.cell(to).ink.cyan)) == (10 * k, 10 * k + 1)
  }

  expect press.take_stock().sheets == Tally {}
}
