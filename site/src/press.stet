// The press and all the ink in it. Other modules can only change a Press through these methods, so
// its rules hold whatever they do.
import ./ink { Ink, Pigment, Tally, most_units }
import ./pose { Pose }
import ./surface { Cell, Lane, Surface, lanes }
import ./train { Mount, Nip, Train, paper_seat, plate, plate_rows }

part proofs/press

// `surfaces` and `poses` have an item for each of the train's rollers, and the first is the plate.
// `sheet` is the one being printed, and `delivered` is the ink on all those that have left.
// `recuts` goes up whenever a cell of the plate is cut away or raised.
pub type Press {
  pub readonly train: Train,
  pub readonly surfaces: List<Surface>,
  pub readonly poses: List<Pose>,
  pub readonly sheet: Surface,
  pub readonly dabbed: Tally = Tally {},
  pub readonly delivered: Tally = Tally {},
  pub readonly rag: Tally = Tally {},
  pub readonly recuts: Int = 0,
}
  // Every unit that was ever dabbed on is on a roller, the plate, a sheet or the rag.
  claim every pigment: Pigment {
    @dabbed.units(pigment)
      == @surfaces.sum(surface => surface.holds(pigment))
        + @sheet.holds(pigment)
        + @delivered.units(pigment)
        + @rag.units(pigment)
  }
  claim @surfaces.size == @poses.size == @train.mounts.size and @sheet.rows.size == plate_rows
  claim every roller, mount in @train.mounts { @surfaces[roller].rows.size == mount.rows }
  // The plate never slides, so it meets the paper lane for lane.
  claim @poses[plate].stroke == 0
  // Only the plate has recessed cells, so a roller or the paper takes ink all over.
  claim @sheet.is_smooth()
  claim every roller, surface in @surfaces { roller == plate or surface.is_smooth() }
  // Nothing else raises a recessed cell or wears a raised one down.
  claim every method except [set_relief] { @has_relief_of(old self) }
  claim every method {
    @recuts == old @recuts + if @has_relief_of(old self) { 0 } else { 1 }
  }
  // Ink never comes back off the rag or a finished sheet, and a dab is never taken off the books.
  claim every method { @follows(old self) }
  // Only a dab brings ink into the press, and only a delivery takes it out on a sheet.
  claim every method except [dab] { @dabbed == old @dabbed }
  claim every method except [deliver] { @delivered == old @delivered }
  // Only wiping, cutting, or losing some of a roller puts ink on the rag.
  claim every method except [wipe, set_relief, refit_roller, remove_roller] { @rag == old @rag }
  // A roller only turns or slides as the press runs.
  claim every method except [step, add_roller, insert_roller, remove_roller] {
    @poses == old @poses
  }
  // Working by hand never marks the paper, and running the press never moves an axle.
  claim every method except [step, print, deliver] { @sheet == old @sheet }
  claim every method except [add_roller, insert_roller, refit_roller, remove_roller] {
    @train == old @train
  }

// Whether this could be the same press later on, as far as its books go.
pub spec fn Press.follows(self, before: Press) -> Bool {
  @rag.covers(before.rag) and @delivered.covers(before.delivered) and @dabbed.covers(before.dabbed)
}

// The same, and with no work done on the plate.
pub spec fn Press.follows_uncut(self, before: Press) -> Bool {
  @follows(before) and @has_relief_of(before)
}

// A clean press, with only its two bolted rollers.
pub fn Press.new() -> Press {
  bare = Train.of([train.plate_mount, train.duct_mount]) catch _ { panic("the bolted rollers fit") }
  Press {
    train: bare,
    surfaces: [Surface.clean(plate_rows), Surface.clean(train.duct_mount.rows)],
    poses: [Pose { turned: paper_seat }, Pose {}],
    sheet: Surface.clean(plate_rows),
  }
}

// ## Running

// The row of a roller that's now at this seat on its rim.
pub fn Press.row_at(self, roller: Size, seat: Int) -> Size {
  require roller < @train.mounts.size
  claim never panics

  @poses[roller].row_at(seat, @train.mounts[roller])
}

// The row of the plate that's against the paper, where it meets the same row of the sheet.
pub fn Press.printing_row(self) -> Size { @row_at(plate, paper_seat) }

spec fn Press.is_in(self, nip: Nip, roller: Int, row: Int) -> Bool {
  (roller == nip.first and row == @row_at(nip.first, nip.first_seat))
    or (roller == nip.second and row == @row_at(nip.second, nip.second_seat))
}

// Whether a row is pressed against another roller or the paper.
pub spec fn Press.is_touched(self, roller: Int, row: Int) -> Bool {
  (roller == plate and row == @printing_row())
    or any nip in @train.nips { @is_in(nip, roller, row) }
}

spec fn Press.differs_only_where_touched(self, before: Press) -> Bool {
  every roller, surface in before.surfaces {
    every row, cells in surface.rows {
      before.is_touched(roller, row) or @surfaces[roller].rows[row] == cells
    }
  }
}

pub spec fn Press.has_relief_of(self, before: Press) -> Bool {
  every row, cells in before.surfaces[plate].rows {
    every lane in 0..lanes {
      @surfaces[plate].rows[row][lane].is_raised == cells[lane].is_raised
    }
  }
}

// Whether the two rows that were at a nip have shared their ink with each other, and with no
// others.
spec fn Press.has_crossed(self, before: Press, nip: Nip) -> Bool {
  (a, b) = (before.row_at(nip.first, nip.first_seat), before.row_at(nip.second, nip.second_seat))
  surface.are_pressed(
    before.surfaces[nip.first].rows[a],
    before.surfaces[nip.second].rows[b],
    @surfaces[nip.first].rows[a],
    @surfaces[nip.second].rows[b],
    before.poses[nip.first].slide() - before.poses[nip.second].slide(),
  )
}

// The same for the row of the plate that was against the paper.
spec fn Press.has_printed(self, before: Press) -> Bool {
  row = before.printing_row()
  surface.are_pressed(
    before.surfaces[plate].rows[row],
    before.sheet.rows[row],
    @surfaces[plate].rows[row],
    @sheet.rows[row],
    0,
  )
}

// Shares ink wherever two surfaces touch, and then turns everything on by one row.
pub fn Press.step(edit self) {
  claim every nip in old @train.nips { @has_crossed(old self, nip) }
  claim @has_printed(old self)
  claim @differs_only_where_touched(old self)

  // The paper changes only under the plate, and never under a recessed cell.
  claim every row, cells in old @sheet.rows {
    every lane in 0..lanes {
      (row == old @printing_row() and (old @surfaces)[plate].rows[row][lane].is_raised)
        or @sheet.rows[row][lane] == cells[lane]
    }
  }

  // Each roller moves on as its spin says, so each row of a sheet is printed once, in order.
  claim every roller, pose in old @poses {
    @poses[roller] == pose.next(@train.mounts[roller], @train.spins[roller])
  }

  claim @printing_row() == (old @printing_row() + 1) % plate_rows

  @print()
  proof printing_leaves_the_nips(old self, self)
  spec printed = self
  for k in 0..@train.nips.size {
    invariant identical(self, Press { ..printed, surfaces: @surfaces })

    // Each nip changes only its own two rows, and both of those are touched.
    invariant @differs_only_where_touched(old self) and @has_relief_of(old self)

    // No row is touched twice, so the nips don't disturb each other, in whatever order they come.
    invariant @has_printed(old self) and @has_crossed_up_to(old self, k)

    spec before = self
    @cross(copy @train.nips[k])
    proof crossing_leaves_the_others(old self, before, self, k)
  }

  for roller, edit pose in @poses {
    pose = pose.next(@train.mounts[roller], @train.spins[roller])
  }
}

fn Press.print(edit self) {
  claim @has_printed(old self)

  row = @printing_row()
  surface.press_together(edit @surfaces[plate].rows[row], edit @sheet.rows[row], 0)
}

spec fn Press.differs_only_in(self, before: Press, nip: Nip) -> Bool {
  every roller, surface in before.surfaces {
    every row, cells in surface.rows {
      before.is_in(nip, roller, row) or @surfaces[roller].rows[row] == cells
    }
  }
}

// This is the only way for ink to get from one roller to another.
fn Press.cross(edit self, nip: Nip) {
  proved require nip.is_between_touching(@train.mounts)
  claim @has_crossed(old self, nip) and @differs_only_in(old self, nip)
  claim identical(self, Press { ..old self, surfaces: @surfaces })

  (first, second) = (nip.first, nip.second)
  (first_row, second_row) = (@row_at(first, nip.first_seat), @row_at(second, nip.second_seat))
  shift = i8(@poses[first].slide() - @poses[second].slide())
  surface.press_together(
    edit @surfaces[..second][first].rows[first_row],
    edit @surfaces[second].rows[second_row],
    shift,
  )
}

// Takes the sheet out, and feeds in a clean one.
pub fn Press.deliver(edit self) -> Surface {
  claim result == old @sheet and @surfaces == old @surfaces
  claim every pigment: Pigment {
    @delivered.units(pigment) == old @delivered.units(pigment) + result.holds(pigment)
  }

  claim @sheet.is_clean()

  @sheet.count_into(edit @delivered)
  replace(edit @sheet, Surface.clean(plate_rows))
}

// Counts the ink in each place afresh, cell by cell.
pub data Stock { dabbed: Tally, rollers: Tally, plate: Tally, sheets: Tally, rag: Tally }

pub fn Press.take_stock(self) -> Stock {
  claim every pigment: Pigment {
    result.dabbed.units(pigment)
      == result.rollers.units(pigment)
        + result.plate.units(pigment)
        + result.sheets.units(pigment)
        + result.rag.units(pigment)
  }

  // Each figure is the true one, which leaves the rollers' no room to be wrong.
  claim result.dabbed == @dabbed and result.rag == @rag
  claim every pigment: Pigment {
    result.plate.units(pigment) == @surfaces[plate].holds(pigment)
      and result.sheets.units(pigment) == @delivered.units(pigment) + @sheet.holds(pigment)
  }

  var on_rollers = Tally {}, on_plate = Tally {}, on_sheets = @delivered
  for roller, surface in @surfaces {
    invariant every pigment: Pigment {
      on_plate.units(pigment) + on_rollers.units(pigment)
        == @surfaces[..roller].sum(done => done.holds(pigment))
    }

    invariant every pigment: Pigment {
      on_plate.units(pigment) == if roller > plate { @surfaces[plate].holds(pigment) } else { 0 }
    }

    if roller == plate {
      surface.count_into(edit on_plate)
    } else {
      surface.count_into(edit on_rollers)
    }
  }

  @sheet.count_into(edit on_sheets)
  Stock { dabbed: @dabbed, rollers: on_rollers, plate: on_plate, sheets: on_sheets, rag: @rag }
}

// ## Working by hand

pub data Spot { roller: Size, row: Size, lane: Lane }

pub fn Press.cell(self, spot: Spot) -> read Cell {
  @surfaces[spot.roller].rows[spot.row][spot.lane]
}

spec fn Press.differs_only_at(self, before: Press, spot: Spot) -> Bool {
  every roller, surface in before.surfaces {
    every row, cells in surface.rows {
      every lane in 0..lanes {
        (roller == spot.roller and row == spot.row and lane == spot.lane)
          or @surfaces[roller].rows[row][lane] == cells[lane]
      }
    }
  }
}

pub fn Press.dab(edit self, spot: Spot, ink: Ink) {
  claim @differs_only_at(old self, spot)

  // A raised cell takes as much of the dab as fits.
  claim if old @cell(spot).is_raised {
    every pigment: Pigment {
      @cell(spot).ink.units(pigment)
        == min(old @cell(spot).ink.units(pigment) + ink.units(pigment), most_units)
    }
  }

  @surfaces[spot.roller].rows[spot.row][spot.lane].dab(ink, edit @dabbed)
}

pub fn Press.wipe(edit self, spot: Spot) {
  claim @differs_only_at(old self, spot) and @cell(spot).ink == Ink {}

  @surfaces[spot.roller].rows[spot.row][spot.lane].wipe(edit @rag)
}

pub fn Press.set_relief(edit self, row: Size, lane: Lane, is_raised: Bool) {
  spec spot = Spot { roller: plate, row, lane }
  claim @differs_only_at(old self, spot) and @cell(spot).is_raised == is_raised
  claim if is_raised { @cell(spot).ink == old @cell(spot).ink }

  if @surfaces[plate].rows[row][lane].is_raised != is_raised { @recuts += 1 }
  @surfaces[plate].rows[row][lane].set_raised(is_raised, edit @rag)
}

// ## Arranging rollers
// Each of these fails with a train.Refusal if the result couldn't run, and then changes nothing.

pub fn Press.add_roller(edit self, mount: Mount) {
  claim succeeds == train.is_workable(old @train.mounts + [mount])
  claim if fails { identical(self, old self) }
  claim if succeeds { @train.mounts == old @train.mounts + [mount] }
  claim if succeeds { @surfaces[(old @surfaces).size].is_clean() }
  claim @surfaces[..(old @surfaces).size] == old @surfaces
  claim @poses[..(old @poses).size] == old @poses

  @insert_roller(@surfaces.size, mount)
}

// The same at any place in the list, which moves the later rollers along by one.
pub fn Press.insert_roller(edit self, roller: Size, mount: Mount) {
  require train.duct < roller <= @surfaces.size
  spec wanted = (old @train.mounts)[..roller] + [mount] + (old @train.mounts)[roller..]
  claim succeeds == train.is_workable(wanted)
  claim if fails { identical(self, old self) }
  claim if succeeds { @train.mounts == wanted and @surfaces[roller].is_clean() }
  claim if succeeds { @surfaces.without(roller) == old @surfaces }
  claim if succeeds { @poses.without(roller) == old @poses }

  var mounts = copy @train.mounts
  mounts.insert(roller, mount)
  @train = Train.of(mounts)
  @surfaces.insert(roller, Surface.clean(mount.rows))
  @poses.insert(roller, Pose {})
}

// Moves a roller or changes its size. It keeps its ink, apart from that of any rows that it loses.
pub fn Press.refit_roller(edit self, roller: Size, mount: Mount) {
  spec wanted = (old @train.mounts).with_item_at(roller, mount)
  claim succeeds == train.is_workable(wanted)
  claim if fails { identical(self, old self) }
  claim if succeeds { @train.mounts == wanted }
  claim if succeeds { @surfaces[roller].is_resized_from((old @surfaces)[roller]) }
  claim every other, before in old @surfaces { other == roller or @surfaces[other] == before }

  var mounts = copy @train.mounts
  mounts[roller] = mount
  @train = Train.of(mounts)
  @surfaces[roller].resize(mount.rows, edit @rag)
}

// A roller is wiped clean as it's taken out.
pub fn Press.remove_roller(edit self, roller: Size) {
  claim succeeds == (roller > train.duct)
  claim if fails { identical(self, old self) }
  claim if succeeds { @train.mounts == (old @train.mounts).without(roller) }
  claim if succeeds { @surfaces == (old @surfaces).without(roller) }
  claim if succeeds { @poses == (old @poses).without(roller) }

  var mounts = copy @train.mounts
  _ = mounts.remove(roller)
  proof if roller > train.duct { train.works_without(@train, roller) }
  @train = Train.of(mounts)
  @surfaces.remove(roller).count_into(edit @rag)
  _ = @poses.remove(roller)
}
