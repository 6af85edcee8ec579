// A row of inked pads that bob down onto the duct roller, each on its own stripe.
import ./ink { Ink, Units }
import ./pots { Pot }
import ./press { Press, Spot }
import ./surface { Row, lanes }
import ./train { duct, duct_mount }

pub const count = 6
pub const stripe_lanes = lanes / count

// A dabber, or the lanes that it feeds. The first is along a sheet's bottom edge.
pub type Stripe = Int where 0 <= it < count

// They come down at twelve o'clock.
const seat = duct_mount.rows * 3 / 4

// The cycle shares no factor with the duct roller's size, so the dabs land all around it.
const cycle_steps = 53
const touching_steps = 12
const lag_steps = 5

// How thick a film the dabbers keep up, in full colors. Zero shuts them off.
pub const most_flow = 16
pub type Flow = i32 where 0 <= it <= most_flow

// The share of the flow that one dabber keeps up, as a percentage.
pub const widest_key = 150
pub type Key = i32 where 0 <= it <= widest_key
pub type Keys = [Key; count]

// A dabber with no pot is parked, and one whose key is at zero rests.
pub data Dabbers {
  pots: [Pot?; count] = [:sky, :blue, :violet, :rose, :orange, :gold],
  flow: Flow = 8,
  keys: Keys = [100; count],
  steps: Int = 0,
}

// The pot that a dabber is working from, if it's working.
pub fn Dabbers.working_pot(self, dabber: Size) -> Pot? {
  if @flow > 0 and @keys[dabber] > 0 { @pots[dabber] } else { none }
}

// How thick a film a dabber keeps up on its stripe.
pub fn Dabbers.thickness(self, dabber: Size) -> Units {
  @flow * pots.full_color * @keys[dabber] / 100
}

fn Dabbers.phase(self, dabber: Size) -> Int { (@steps - dabber * lag_steps).floor_mod(cycle_steps) }

// How high a dabber is, from 0.0 while it touches the roller to 1.0 at the top of its stroke.
pub fn Dabbers.lift(self, dabber: Size) -> F32 {
  if @working_pot(dabber) is none { return 1 }
  progress = F32(max(@phase(dabber) - touching_steps + 1, 0)) / (cycle_steps - touching_steps + 1)
  4 * progress * (1 - progress)
}

// They only reach the row that's on top of the duct roller.
pub spec fn reach(press: Press, roller: Int, row: Int) -> Bool {
  roller == duct and row == press.row_at(duct, seat)
}

// Whether a cell in this lane is as it was, or has been fed by the stripe's own dabber, with that
// one's ink and no further than its key allows.
pub spec fn Dabbers.may_feed(self, lane: Int, before: Ink, now: Ink) -> Bool {
  dabber = lane / stripe_lanes
  now == before
    or (@pots[dabber] is some(pot)
      and pot.was_added(before, now)
      and 100 * now.thickness() <= @keys[dabber] * @flow * pots.full_color)
}

// The same for a row's lanes before `end`, while the rest are as they were.
pub spec fn Dabbers.has_fed_up_to(self, end: Int, before: Row, now: Row) -> Bool {
  every lane, cell in before {
    if lane < end { @may_feed(lane, cell.ink, now[lane].ink) } else { now[lane] == cell }
  }
}

// The duct roller drives the dabbers, so they stop when it does.
pub fn Dabbers.step(edit self, edit press: Press) {
  claim press.follows_uncut(old press)
  claim every roller, surface in (old press).surfaces {
    every row, cells in surface.rows {
      reach(old press, roller, row) or press.surfaces[roller].rows[row] == cells
    }
  }

  spec fed_row = (old press).row_at(duct, seat)
  claim every lane, cell in (old press).surfaces[duct].rows[fed_row] {
    @may_feed(lane, cell.ink, press.surfaces[duct].rows[fed_row][lane].ink)
  }

  if not press.train.is_turning(duct) { return }
  @steps += 1
  row = press.row_at(duct, seat)
  spec before = press.surfaces[duct].rows[row]
  for dabber in 0..count {
    invariant @has_fed_up_to(dabber * stripe_lanes, before, press.surfaces[duct].rows[row])

    if @working_pot(dabber) is some(pot) and @phase(dabber) < touching_steps {
      for lane in dabber * stripe_lanes..(dabber + 1) * stripe_lanes {
        invariant @has_fed_up_to(lane, before, press.surfaces[duct].rows[row])

        top_up(edit press, Spot { roller: duct, row, lane }, pot, @thickness(dabber))
      }
    }
  }
}

// Whether a cell in this lane has nothing on it but the ink of its stripe's own dabber, as thick as
// the film that it `had` or as that key allows, to within the rounding to whole twelfths.
pub spec fn Dabbers.has_reinked(self, lane: Int, had: Ink, now: Ink) -> Bool {
  dabber = lane / stripe_lanes
  @may_feed(lane, Ink {}, now)
    and now.thickness() <= had.thickness()
    and (@pots[dabber] is none
      or now.thickness() + 12 > had.thickness()
      or 100 * (now.thickness() + 12) > @keys[dabber] * @flow * pots.full_color)
}

// The same for the first `end` cells of a row, while the rest are as they were when `washed`.
pub spec fn Dabbers.has_reinked_up_to(self, end: Int, had: Row, washed: Row, now: Row) -> Bool {
  every lane, cell in had {
    if lane < end { @has_reinked(lane, cell.ink, now[lane].ink) } else { now[lane] == washed[lane] }
  }
}

// Gives each cell of a washed row as thick a film as it `had`, from its own stripe's dabber. Even
// here, that goes no further than its key allows.
pub fn Dabbers.reink(self, edit press: Press, roller: Size, row: Size, had: Row) {
  spec washed = (old press).surfaces[roller].rows[row]
  proved require roller < press.surfaces.size and row < press.surfaces[roller].rows.size
  proved require every lane, cell in press.surfaces[roller].rows[row] {
    cell.ink == Ink {} and cell.is_raised == had[lane].is_raised
  }

  claim @has_reinked_up_to(lanes, had, washed, press.surfaces[roller].rows[row])
  claim press.follows_uncut(old press) and press.rag == (old press).rag
  claim every other, surface in (old press).surfaces {
    every at, cells in surface.rows {
      (other == roller and at == row) or press.surfaces[other].rows[at] == cells
    }
  }

  for lane, cell in had {
    invariant @has_reinked_up_to(lane, had, washed, press.surfaces[roller].rows[row])

    dabber = lane / stripe_lanes
    pot = @working_pot(dabber) else continue
    top_up(
      edit press,
      Spot { roller, row, lane },
      pot,
      min(cell.ink.thickness(), @thickness(dabber)),
    )
  }
}

// Brings a cell up to this thickness and no further, so that the press can never flood.
pub fn top_up(edit press: Press, spot: Spot, pot: Pot, thickness: Units) {
  claim press.cell(spot).ink.thickness() <= max((old press).cell(spot).ink.thickness(), thickness)
  claim {
    (before, now) = ((old press).cell(spot).ink, press.cell(spot).ink)
    now == before or (pot.was_added(before, now) and now.thickness() <= thickness)
  }

  lacking = thickness - press.cell(spot).ink.thickness()
  if lacking > 0 { press.dab(spot, pot.measure(lacking)) }
}
