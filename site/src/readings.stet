// How much ink a sheet got, stripe by stripe.
import ./dabbers { Stripe, stripe_lanes }
import ./pots { full_color }
import ./surface { Row, Surface }

// For each stripe, how many cells of the plate were raised as their rows printed.
pub type Coverage = [Size; dabbers.count]

// Each is the average film that the raised cells left, as a percentage of one full color. It's none
// if there were no such cells. `strength` is that of the whole sheet.
pub data Readings { stripes: [Int?; dabbers.count], strength: Int? }

// The strength that the printer is after.
pub const weakest_target = 50
pub const strongest_target = 150
pub const target_step = 5

pub type TargetStrength = Int
  where weakest_target <= it <= strongest_target and it % target_step == 0

pub spec fn raised_in(row: Row, stripe: Stripe) -> Int {
  row[stripe * stripe_lanes..(stripe + 1) * stripe_lanes].count(cell => cell.is_raised)
}

// Adds in the row of the plate that's being printed.
pub fn count_raised(row: Row, edit raised: Coverage) {
  claim every stripe, had in old raised { raised[stripe] == had + raised_in(row, stripe) }

  for stripe, edit cells in raised {
    first = stripe * stripe_lanes
    cells += row[first..first + stripe_lanes].count(cell => cell.is_raised)
  }
}

spec fn film_in(paper: Surface, stripe: Int) -> Int {
  if not (0 <= stripe < dabbers.count) { return 0 }
  paper.rows.sum(
    row => row[stripe * stripe_lanes..(stripe + 1) * stripe_lanes].sum(cell => cell.ink.thickness())
  )
}

// Whether this is the nearest whole percent to the average, with halves rounded up.
spec fn is_average(reading: Int?, film: Int, cells: Int) -> Bool {
  percent = reading else return cells == 0
  (2 * percent - 1) * cells * full_color <= 200 * film < (2 * percent + 1) * cells * full_color
}

// A recessed cell never prints, so all the ink in a stripe was left by its raised ones.
pub spec fn Readings.are_true_to(self, paper: Surface, raised: Coverage) -> Bool {
  is_average(@strength, range_list(0, dabbers.count).sum(s => film_in(paper, s)), raised.sum())
    and every stripe, reading in @stripes {
      is_average(reading, film_in(paper, stripe), raised[stripe])
    }
}

pub fn Readings.of(paper: Surface, raised: Coverage) -> Readings {
  claim result.are_true_to(paper, raised)

  var stripes: [Int?; dabbers.count] = [none; dabbers.count], whole = 0
  for stripe in 0..dabbers.count {
    invariant whole == range_list(0, stripe).sum(done => film_in(paper, done))

    film = stripe_film(paper, stripe)
    stripes[stripe] = average(film, raised[stripe])
    whole += film
  }

  Readings { stripes, strength: average(whole, raised.sum()) }
}

pub fn Readings.are_pale(self, target: TargetStrength) -> Bool {
  @strength is some(strength) and 4 * strength < 3 * target
}

fn stripe_film(paper: Surface, stripe: Stripe) -> Int {
  claim result == film_in(paper, stripe)

  first = stripe * stripe_lanes
  paper.rows.sum(row => row[first..first + stripe_lanes].sum(cell => cell.ink.thickness()))
}

fn average(film: Int, cells: Size) -> Int? {
  claim is_average(result, film, cells)

  if cells == 0 { none } else { rounded(100 * film, cells * full_color) }
}

// Divides, and rounds halves up.
pub fn rounded(amount: Int, divisor: Int) -> Int {
  require divisor > 0

  (2 * amount + divisor).floor_div(2 * divisor)
}

test average {
  2000, 2 => 100
  1989, 2 => 99
  1990, 2 => 100
  4, 1    => 0
  5, 1    => 1
  0, 7    => 0
  0, 0    => none
}
