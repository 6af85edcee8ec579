import ./designs { Design }
import ./train { plate }

fn raised_cells(press: Press) -> List<(Int, Int)> {
  var found = List<(Int, Int)>()
  for row, cells in press.surfaces[plate].rows {
    for lane, cell in cells {
      if cell.is_raised { found.push((row, lane)) }
    }
  }

  found
}

test "one cell of the stamp is raised in six places on the plate" {
  var press = Press()
  cut_away_all(edit press)
  carve(edit press, at => if at == vec2(-24.5, -29.5) { true } else { none })
  expect raised_cells(press) == [(64, 68), (64, 134), (120, 68), (120, 134), (176, 68), (176, 134)]
}

test "the gutter is never raised" {
  var press = Press()
  cut_away_all(edit press)
  carve(edit press, _ => true)
  expect raised_cells(press).size == 6 * 50 * 60
}

test "every picture leaves most of the stamp solid, but not all of it" {
  design = each(Design.boat, Design.moon, Design.fish, Design.flower, Design.cat, Design.ring)
  var press = Press()
  cut_away_all(edit press)
  carve(edit press, at => design.is_raised(at))
  expect 55 <= raised_cells(press).size * 100 / (6 * 50 * 60) <= 90
}

test "a picture comes out the same on all six stamps" {
  var press = Press()
  cut_away_all(edit press)
  carve(edit press, at => Design.cat.is_raised(at))
  rows = press.surfaces[plate].rows
  for row in margin_x..margin_x + across * width {
    for lane in margin_y..margin_y + down * height {
      first = rows[margin_x + (row - margin_x) % width][margin_y + (lane - margin_y) % height]
      expect rows[row][lane].is_raised == first.is_raised
    }
  }
}
