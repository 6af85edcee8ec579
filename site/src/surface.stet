// A surface that carries ink: the skin of a roller, the plate, or a sheet of paper. It's a grid of
// cells. A row runs along a roller from end to end, and a lane runs around it.
import ./ink { Ink, Pigment, Tally }

pub const lanes = 144
pub type Lane = Int where 0 <= it < lanes

// Only a plate has cells that aren't raised. They touch nothing, so they never hold any ink.
pub type Cell { pub readonly ink: Ink = Ink {}, pub readonly is_raised: Bool = true }
  claim @is_raised or @ink == Ink {}

pub type Row = [Cell; lanes]

pub spec fn in_row(row: Row, pigment: Pigment) -> Int {
  claim result >= 0

  row.sum(cell => cell.ink.units(pigment))
}

fn clean_row() -> Row {
  claim every pigment: Pigment { in_row(result, pigment) == 0 }

  [Cell {}; lanes]
}

// Whether a lane of one row meets a cell of another, with both of them raised.
spec fn meets(a: Row, lane: Int, b: Row, other_lane: Int) -> Bool {
  0 <= other_lane < lanes and a[lane].is_raised and b[other_lane].is_raised
}

// Presses two rows together, with each lane of `a` against the lane of `b` that's `shift` further
// along. The cells that meet share their ink, and no others change.
pub fn press_together(edit a: Row, edit b: Row, shift: i8) {
  claim every pigment: Pigment {
    in_row(a, pigment) + in_row(b, pigment) == in_row(old a, pigment) + in_row(old b, pigment)
  }

  claim are_pressed(old a, old b, a, b, shift)

  for lane in 0..lanes {
    other = lane + shift
    if 0 <= other < lanes and a[lane].is_raised and b[other].is_raised {
      a[lane].ink.share_with(edit b[other].ink)
    }
  }
}

// Whether the new rows are what pressing the old ones together should leave.
pub spec fn are_pressed(a: Row, b: Row, new_a: Row, new_b: Row, shift: Int) -> Bool {
  every lane in 0..lanes {
    if meets(a, lane, b, lane + shift) {
      (new_cell, new_other) = (new_a[lane], new_b[lane + shift])
      new_cell.is_raised
        and new_other.is_raised
        and ink.are_shared(a[lane].ink, b[lane + shift].ink, new_cell.ink, new_other.ink)
    } else {
      new_a[lane] == a[lane]
    }
  } and every lane in 0..lanes { meets(b, lane, a, lane - shift) or new_b[lane] == b[lane] }
}

pub data Surface { rows: List<Row> }

pub spec fn Surface.holds(self, pigment: Pigment) -> Int {
  claim result >= 0

  @rows.sum(row => in_row(row, pigment))
}

pub spec fn Surface.is_smooth(self) -> Bool {
  every row in @rows {
    every cell in row { cell.is_raised }
  }
}

pub spec fn Surface.is_clean(self) -> Bool {
  every row in @rows {
    every cell in row { cell == Cell {} }
  }
}

pub proof fn bare_hold_nothing(surfaces: [Surface]) {
  require every surface in surfaces {
    every row in surface.rows {
      every cell in row { cell.ink == Ink {} }
    }
  }

  claim every pigment: Pigment { surfaces.sum(surface => surface.holds(pigment)) == 0 }

  if surfaces.is_empty() { return }
  bare_hold_nothing(surfaces[1..])
}

pub fn Surface.clean(row_count: Size) -> Surface {
  claim result.rows.size == row_count and result.is_clean()
  claim every pigment: Pigment { result.holds(pigment) == 0 }

  Surface { rows: List.filled_by(row_count, _ => clean_row()) }
}

pub fn Surface.count_into(self, edit tally: Tally) {
  claim every pigment: Pigment {
    tally.units(pigment) == (old tally).units(pigment) + @holds(pigment)
  }

  claim tally.covers(old tally)

  for row in @rows { count_row(row, edit tally) }
}

fn count_row(row: Row, edit tally: Tally) {
  claim every pigment: Pigment {
    tally.units(pigment) == (old tally).units(pigment) + in_row(row, pigment)
  }

  claim tally.covers(old tally)

  // A page adds small numbers far faster than large ones, so the tally is only touched once a row.
  tally.cyan += row.sum(cell => cell.ink.cyan)
  tally.magenta += row.sum(cell => cell.ink.magenta)
  tally.yellow += row.sum(cell => cell.ink.yellow)
}

// Whether the rows that both have are the same, and any further ones are clean.
pub spec fn Surface.is_resized_from(self, before: Surface) -> Bool {
  every row, cells in @rows {
    if row < before.rows.size {
      cells == before.rows[row]
    } else {
      every cell in cells { cell == Cell {} }
    }
  }
}

// Adds clean rows, or takes rows away and leaves their ink on the rag.
pub fn Surface.resize(edit self, row_count: Size, edit rag: Tally) {
  claim @rows.size == row_count
  claim every pigment: Pigment {
    @holds(pigment) + rag.units(pigment) == old @holds(pigment) + (old rag).units(pigment)
  }

  claim @is_resized_from(old self) and rag.covers(old rag)

  while @rows.size > row_count { count_row(@rows.remove(@rows.size - 1), edit rag) }
  while @rows.size < row_count { @rows.push(clean_row()) }
}

// A dab can't reach a recessed cell. What it leaves on a raised one is counted in `dabbed`.
pub fn Cell.dab(edit self, dab: Ink, edit dabbed: Tally) {
  if @is_raised { dabbed.count(@ink.add(dab)) }
}

pub fn Cell.wipe(edit self, edit rag: Tally) {
  rag.count(@ink)
  @ink = Ink {}
}

// Cutting a cell away wipes it first.
pub fn Cell.set_raised(edit self, is_raised: Bool, edit rag: Tally) {
  if not is_raised { @wipe(edit rag) }
  @is_raised = is_raised
}
