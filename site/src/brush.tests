import ./by_hand { give, stroke, worked_by_hand }
import ./places { duct_skin }

fn inked_spots(press: Press, roller: Size) -> List<(Int, Int)> {
  var found = List<(Int, Int)>()
  for row, cells in press.surfaces[roller].rows {
    for lane, cell in cells {
      if cell.ink.thickness() > 0 { found.push((row, lane)) }
    }
  }

  found
}

test "a dab wraps around a roller, but not past its end" {
  var press = Press()
  Brush.ink(:sky).touch(edit press, train.duct, 0.5, 0.5)
  spots = inked_spots(press, train.duct)
  expect spots.has((71, 0)) and spots.has((6, 0)) and spots.has((0, 6))
  expect spots.all(((row, lane)) => lane <= 6 and (row <= 6 or row >= 66))
}

test "a dab is a round patch, as wide as the brush" {
  var press = Press()
  Brush.ink(:sky).touch(edit press, train.duct, 30.5, 70.5)
  spots = inked_spots(press, train.duct)
  expect spots.all(((row, lane)) => (row - 30).pow(2) + (lane - 70).pow(2) <= 36)
  expect spots.size == 113
}

test "the rag takes back all of a dab" {
  var press = Press()
  Brush.ink(:orange).touch(edit press, plate, 50, 50)
  Brush.rag.touch(edit press, plate, 50, 50)
  expect press.rag == press.dabbed and press.rag.yellow == 2 * press.rag.magenta > 0
}

test "the brush ignores the keys" {
  var plain = worked_by_hand(:classic, :solid), keyed = worked_by_hand(:classic, :solid)
  for stripe in 0..6 { give(edit keyed, [:set_key(stripe, 0)]) }
  (dab, before) = (stroke(plain, [duct_skin]), plain.shop.press.dabbed)
  give(edit plain, dab)
  give(edit keyed, dab)
  expect keyed.shop.press == plain.shop.press and keyed.shop.press.dabbed != before
}
