import ./ink { Ink, Tally }

fn Shop.sheet_number(edit self, number: Int) -> Sheet {
  loop {
    if @step() is some(sheet) and sheet.number == number { return sheet }
  }
}

// The ink that a sheet got in one lane, on a row that runs through two stamps.
fn printed_in(sheet: Sheet, lane: Int) -> Ink { sheet.paper.rows[100][lane].ink }

test "a sheet takes one turn of the plate" {
  var shop = Shop(:haunted, :solid)
  for _ in 0..plate_rows - 1 { expect shop.step() is none }
  expect shop.step()?.number == 1
}

test "stripes stay pure until a roller slides" {
  // Lane 119 is the last of the orange stripe, and lane 120 is the first of the gold one.
  var still = Shop(:stripes, :solid), sliding = Shop(:haunted, :solid)
  (pure, blended) = (still.sheet_number(4), sliding.sheet_number(4))
  expect printed_in(pure, 119).magenta > 0 and printed_in(pure, 120).magenta == 0
  expect printed_in(blended, 120).magenta > printed_in(blended, 126).magenta > 0
}

test "three rollers on the plate print a more even sheet than one" {
  var one = Shop(:haunted, :boat), three = Shop(:grand, :boat)
  expect (three.sheet_number(8).evenness else 0) >= (one.sheet_number(8).evenness else 100) + 4
}

test "with the dabbers shut off, no ink is added and the sheets fade" {
  var shop = Shop(:haunted, :solid)
  shop.dabbers.flow = 0
  dabbed = shop.press.dabbed
  (early, late) = (shop.sheet_number(2), shop.sheet_number(12))
  expect shop.press.dabbed == dabbed
  expect printed_in(late, 40).thickness() * 2 < printed_in(early, 40).thickness()
}

test "the dabbers stop with the duct roller, so a bare press prints blank sheets" {
  var shop = Shop(:bare, :boat)
  dabbed = shop.press.dabbed
  expect shop.sheet_number(2).evenness is none
  expect shop.press.dabbed == dabbed
}

test "the dabbers never flood a press whose plate takes no ink" {
  var shop = Shop(:haunted, :blank)
  _ = shop.sheet_number(10)

  // The dabbers stop at 8,000, and odd units can take a cell a little past that.
  expect shop.press.surfaces[duct].rows.all(row => row.all(cell => cell.ink.thickness() <= 8100))
}

test "washing up puts all the ink that wasn't printed on the rag" {
  var shop = Shop(:classic, :fish)
  _ = shop.sheet_number(2)
  shop.wash_up()
  stock = shop.press.take_stock()
  expect (stock.rollers, stock.plate) == (Tally {}, Tally {})
  expect stock.rag.total() == stock.dabbed.total() - stock.sheets.total()
}

test "any rig can take the place of any other" {
  var shop = Shop(each(Rig.all), :blank)
  rig = each(Rig.all)
  shop.load_rig(rig)
  expect shop.press.train.mounts[duct + 1..] == rig.mounts()
}

test "a sheet is scored by every raised cell of its own, and is bare under every recessed one" {
  var shop = Shop(:haunted, each(Design.boat, Design.ring))

  // The far stripe fades, so the score would change if it were left out.
  shop.dabbers.pots[5] = none
  sheet = shop.sheet_number(6)
  var films = List<F64>()
  for row, cells in shop.press.surfaces[plate].rows {
    for lane, cell in cells {
      printed = sheet.paper.rows[row][lane].ink.thickness()
      expect (printed > 0) == cell.is_raised
      if cell.is_raised { films.push(F64(printed)) }
    }
  }

  average = films.sum() / F64(films.size)
  percent_off = films.sum(film => (film - average).abs() / average * 100.0) / F64(films.size)
  expect (F64(sheet.evenness else -1) - (100.0 - 2.0 * percent_off)).abs() <= 0.5
}

// The reading of these films, as the rule words it.
fn plain_reading(films: [Int]) -> Int? {
  if films.is_empty() { return none }
  (F64(films.sum()) / F64(films.size * 10) + 0.5).floor().to_int()
}

test "the readings are true to the paper, though the plate is recut partway through the sheet" (
  first: Design,
  second: Design,
  recut_at: u8,
  keys: dabbers.Keys,
) {
  var shop = Shop(:haunted, first), cells = List<(Int, Int)>()
  shop.dabbers.keys = keys
  _ = shop.sheet_number(1)
  for row in 0..plate_rows {
    if row == recut_at { shop.load_design(second) }
    for lane, cell in shop.press.surfaces[plate].rows[row] {
      if cell.is_raised { cells.push((row, lane)) }
    }

    sheet = shop.step() else continue
    films = cells.map(((at, lane)) => (lane, Int(sheet.paper.rows[at][lane].ink.thickness())))
    expect sheet.readings.strength == plain_reading(films.map(((_, film)) => film))
    for stripe, reading in sheet.readings.stripes {
      own = films.filter(((lane, _)) => stripe * 24 <= lane < stripe * 24 + 24)
      expect reading == plain_reading(own.map(((_, film)) => film))
    }
  }
}
