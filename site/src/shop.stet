// The print shop: a press, the dabbers that feed it, and the work that takes more than one cell.
import ./arranging
import ./dabbers { Dabbers }
import ./designs { Design }
import ./ink { Ink, Pigment }
import ./press { Press, Spot }
import ./readings { Coverage, TargetStrength }
import ./rigs { Rig }
import ./settling { Job, Upset, Wait }
import ./sheet { Sheet }
import ./stamp
import ./surface { Surface, lanes }
import ./train { duct, plate, plate_rows }

// `films` has what each raised cell has left on the sheet in the press, and `raised` counts those
// cells. They're noted row by row, as the plate may be recut before the sheet is finished.
// `sheet_edition` is the edition at that sheet's first row. `wait` is Correct's, for the ink to
// settle.
pub data Shop {
  press: Press,
  dabbers: Dabbers = Dabbers {},
  target: TargetStrength = 100,
  target_changes: Int = 0,
  printed: Int = 0,
  films: List<i32> = [],
  raised: Coverage = [0; dabbers.count],
  sheet_edition: Int = 0,
  wait: Wait = Wait(),
}

pub fn Shop.new(rig: Rig, design: Design) -> Shop {
  var shop = Shop { press: Press() }
  stamp.cut_away_all(edit shop.press)
  shop.load_design(design)
  shop.load_rig(rig)
  shop
}

// This goes up whenever the plate or the target changes. Only sheets of one edition vie to be best.
pub fn Shop.edition(self) -> Int { @press.recuts + @target_changes }

pub fn Shop.set_target(edit self, target: TargetStrength) {
  claim @target == target and @edition() == old @edition() + Int(target != old @target)

  if target != @target { @target_changes += 1 }
  @target = target
}

pub fn Shop.job(self) -> Job { Job.of(@press, @dabbers) }

// A job that isn't what it was `before` is an upset.
pub fn Shop.note_any_new_job(edit self, before: Job) {
  if @job() != before { @note(:new_job) }
}

fn Shop.note(edit self, upset: Upset) { @wait.start(upset, @printed, @press) }

// Whether the plate, the train, the dabbers and the target are set up as they were.
pub spec fn Shop.has_setup_of(self, before: Shop) -> Bool {
  @press.has_relief_of(before.press)
    and @press.train == before.press.train
    and (@dabbers.pots, @dabbers.flow) == (before.dabbers.pots, before.dabbers.flow)
    and @has_desk_of(before)
}

pub spec fn Shop.has_desk_of(self, before: Shop) -> Bool {
  @dabbers.keys == before.dabbers.keys and @target == before.target
}

// Turns the press by one row, and returns the sheet if that finished one.
pub fn Shop.step(edit self) -> Sheet? {
  claim @press.follows_uncut(old @press)
  claim @press.rag == old @press.rag and @has_setup_of(old self)

  // The press moves on by one row, so a sheet's rows are each printed once before it leaves.
  claim @press.printing_row() == (old @press.printing_row() + 1) % plate_rows

  // Running puts ink on no row that touches nothing, and takes none off one.
  claim every roller, surface in old @press.surfaces {
    every row, cells in surface.rows {
      (old @press).is_touched(roller, row)
        or dabbers.reach(old @press, roller, row)
        or @press.surfaces[roller].rows[row] == cells
    }
  }

  // A sheet leaves after its last row, and has on it all the ink that's booked as delivered.
  claim (result is not none) == (old @press.printing_row() == plate_rows - 1)
  claim every pigment: Pigment {
    @press.delivered.units(pigment) - old @press.delivered.units(pigment)
      == if result is some(sheet) { sheet.paper.holds(pigment) } else { 0 }
  }

  // Its readings go by the cells that were raised as each row printed, counted afresh for each
  // sheet.
  spec cells_printed = (old @press).surfaces[plate].rows[old @press.printing_row()]
  claim every stripe, had in old @raised {
    (result?.raised else @raised)[stripe] == had + readings.raised_in(cells_printed, stripe)
  }

  claim result is none or @raised == [0; dabbers.count]

  row = @press.printing_row()
  if row == 0 { @sheet_edition = @edition() }
  readings.count_raised(@press.surfaces[plate].rows[row], edit @raised)
  @dabbers.step(edit @press)
  @press.step()
  for lane, cell in @press.surfaces[plate].rows[row] {
    if cell.is_raised { @films.push(@press.sheet.rows[row][lane].ink.thickness()) }
  }

  if row < plate_rows - 1 { return none }
  @printed += 1
  (films, raised) = (replace(edit @films, []), replace(edit @raised, [0; dabbers.count]))
  Sheet.judged(@printed, @sheet_edition, @press.deliver(), films, raised)
}

pub fn Shop.load_design(edit self, design: Design) {
  claim @press.follows(old @press)

  stamp.carve(edit @press, at => design.is_raised(at))
}

pub fn Shop.load_rig(edit self, rig: Rig) {
  claim @press.follows_uncut(old @press)

  arranging.replace_all(edit @press, rig.mounts())
  @ink_up_train()
  @note(:ready_made_train)
}

// Ink would take many sheets to come down a clean train, so new rollers get the dabbers' stripes.
pub fn Shop.ink_up_train(edit self) {
  claim @press.follows_uncut(old @press) and @has_setup_of(old self)

  for roller in duct..@press.surfaces.size { @ink_up(roller) }
}

fn Shop.ink_up(edit self, roller: Size) {
  require roller < @press.surfaces.size
  claim @press.follows_uncut(old @press) and @has_setup_of(old self)
  claim every row, cells in (old @press).surfaces[roller].rows {
    every lane, cell in cells {
      @dabbers.may_feed(lane, cell.ink, @press.surfaces[roller].rows[row][lane].ink)
    }
  }

  spec before = @press.surfaces[roller].rows
  for lane in 0..lanes {
    invariant every at, cells in before {
      @dabbers.has_fed_up_to(lane, cells, @press.surfaces[roller].rows[at])
    }

    dabber = lane / dabbers.stripe_lanes
    pot = @dabbers.working_pot(dabber) else continue
    thickness = @dabbers.thickness(dabber) / 2
    for row in 0..@press.surfaces[roller].rows.size {
      invariant every at, cells in before {
        @dabbers.has_fed_up_to(lane + Int(at < row), cells, @press.surfaces[roller].rows[at])
      }

      dabbers.top_up(edit @press, Spot { roller, row, lane }, pot, thickness)
    }
  }
}

// Wipes every roller and the plate, and leaves the ink to come back by itself.
pub fn Shop.wash_up(edit self) {
  claim @press.follows_uncut(old @press)
  claim every surface in @press.surfaces {
    every row in surface.rows {
      every cell in row { cell.ink == Ink {} }
    }
  }

  @wipe_all()
  @note(:wash)
}

fn Shop.wipe_all(edit self) {
  claim @press.follows_uncut(old @press)
  claim every surface in @press.surfaces {
    every row in surface.rows {
      every cell in row { cell.ink == Ink {} }
    }
  }

  for roller in 0..@press.surfaces.size {
    for row in 0..@press.surfaces[roller].rows.size {
      for lane in 0..lanes { @press.wipe(Spot { roller, row, lane }) }
    }
  }
}

// Wipes the press, and has each dabber lay its present color wherever its stripe had a film.
pub fn Shop.freshen_ink(edit self) {
  claim @press.follows_uncut(old @press) and @has_setup_of(old self)
  claim every roller, surface in old @press.surfaces {
    every row, cells in surface.rows {
      every lane, cell in cells {
        @dabbers.has_reinked(lane, cell.ink, @press.surfaces[roller].rows[row][lane].ink)
      }
    }
  }

  // All of the old ink goes to the rag. So by the press's books, all of the new was dabbed on.
  claim every pigment: Pigment {
    @press.rag.units(pigment)
      == old @press.rag.units(pigment)
        + (old @press).surfaces.sum(surface => surface.holds(pigment))
  }

  claim @press.sheet == old @press.sheet and @press.delivered == old @press.delivered

  inked = copy @press.surfaces
  @wipe_all()
  @note(:fresh_ink)
  spec washed = self
  proof surface.bare_hold_nothing(@press.surfaces)
  for roller, surface in inked {
    for row, had in surface.rows {
      invariant @is_reinked_up_to(roller, row, inked, washed)

      @dabbers.reink(edit @press, roller, row, had)
    }
  }
}

// Whether all the rows before this one have their fresh ink, and nothing else has changed.
spec fn Shop.is_reinked_up_to(self, roller: Int, row: Int, inked: [Surface], washed: Shop) -> Bool {
  @press.follows_uncut(washed.press)
    and @has_setup_of(washed)
    and @press.rag == washed.press.rag
    and every other, surface in inked {
      every at, had in surface.rows {
        (bare, now) = (washed.press.surfaces[other].rows[at], @press.surfaces[other].rows[at])
        if other < roller or (other == roller and at < row) {
          @dabbers.has_reinked_up_to(lanes, had, bare, now)
        } else {
          now == bare
        }
      }
    }
}
