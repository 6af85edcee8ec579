// Where the rollers stand, which of them touch, and which way each one turns.
//
// Places are whole numbers, measured from the plate cylinder's axle with y running down. A roller's
// size is the number of rows around it, so that all surfaces move at the same speed.
import json { Json }
import ./rim { Arrow }

part proofs/train

pub const most_rollers = 14
pub const plate_rows = 192
pub const fewest_rows = 32
pub const radius_per_row = 10

// Rubber gives a little, so two rims touch if they're within this distance of meeting exactly.
pub const give = 4

// The frame that holds the rollers. Its floor keeps them clear of the paper.
pub const frame_left = -4600
pub const frame_right = 3400
pub const frame_top = -8700
pub const frame_floor = 1500

// The first two rollers are bolted in place. The duct roller is the one that the dabbers ink.
pub const plate = 0
pub const duct = 1
pub const plate_mount = Mount { x: 0, y: 0, rows: plate_rows }
pub const duct_mount = Mount { x: -1500, y: -7900, rows: 72 }

// The paper passes under the plate cylinder, at six o'clock.
pub const paper_seat = plate_rows / 4

pub type Coordinate = i32 where -20_000 <= it <= 20_000
pub type Rows = Int where fewest_rows <= it <= plate_rows

// A roller that `slides` moves from side to side as it turns.
pub data Mount { x: Coordinate, y: Coordinate, rows: Rows, slides: Bool = false }
pub Mount is Json

pub fn Mount.radius(self) -> Int { @rows * radius_per_row }

fn squared(length: Int) -> Int { length * length }

fn distance_squared(a: Mount, b: Mount) -> Int { squared(a.x - b.x) + squared(a.y - b.y) }

// How much the gap between two rims exceeds this width, on a scale where only the sign matters.
spec fn gap_beyond(a: Mount, b: Mount, width: Int) -> Int {
  (across, down, reach) = (a.x - b.x, a.y - b.y, (a.rows + b.rows) * radius_per_row + width)
  across * across + down * down - reach * reach
}

pub fn overlaps(a: Mount, b: Mount) -> Bool {
  claim result == (gap_beyond(a, b, -give) < 0)

  distance_squared(a, b) < squared(a.radius() + b.radius() - give)
}

pub fn touches(a: Mount, b: Mount) -> Bool {
  claim result == (gap_beyond(a, b, give) <= 0)

  distance_squared(a, b) <= squared(a.radius() + b.radius() + give)
}

// Whether one roller at most has changed, and every two that touched still do.
pub spec fn is_refitted_in_touch(before: [Mount], now: [Mount], roller: Int) -> Bool {
  now.size == before.size and every second in 0..before.size {
    (second == roller or now[second] == before[second]) and every first in 0..second {
      if touches(before[first], before[second]) { touches(now[first], now[second]) }
    }
  }
}

fn Mount.is_in_frame(self) -> Bool {
  frame_left + @radius() <= @x <= frame_right - @radius()
    and frame_top + @radius() <= @y <= frame_floor - @radius()
}

pub fn Mount.toward(self, other: Mount) -> Arrow { Arrow { x: other.x - @x, y: other.y - @y } }

fn Mount.seat_of(self, other: Mount) -> Int { rim.seat_facing(@toward(other), u8(@rows)) }

// Whether this seat is on the line from this roller's axle to the other's.
spec fn Mount.faces(self, seat: Int, other: Mount) -> Bool {
  rim.faces(seat, u8(@rows), Arrow { x: other.x - @x, y: other.y - @y })
}

// A nip is the line along which two rollers touch. Each seat says where that is on one's rim.
pub data Nip { first: Size, second: Size, first_seat: Int, second_seat: Int }

pub table Spin     | step: Int {
  still            | 0
  clockwise        | 1
  counterclockwise | -1
}

fn Spin.reversed(self) -> Spin {
  match self {
    :still => :still
    :clockwise => :counterclockwise
    :counterclockwise => :clockwise
  }
}

// A ring with an odd number of rollers is `locked`, since one of them would have to turn both ways.
pub type Refusal = too_many | bolted | outside | overlapping | locked

pub type Train {
  pub readonly mounts: List<Mount>,
  pub readonly nips: List<Nip>,
  pub readonly spins: List<Spin>,
}
  claim fit(@mounts) and @spins.size == @mounts.size
  // There's a nip wherever two rollers touch, on the seats that face each other, and nowhere else.
  claim every nip in @nips { nip.is_between_touching(@mounts) }
  claim has_every_nip(@mounts, @nips)
  // No seat is in two places at once: at two nips, or at a nip and against the paper.
  claim have_own_seats(@nips)
  // The plate always turns, and no roller skids on another.
  claim @spins[plate] == :counterclockwise
  claim every nip in @nips { @spins[nip.first].step == -@spins[nip.second].step }
  // A roller only turns if it would skid otherwise, which is to say that it's linked to the plate.
  claim turn_only_as_needed(@mounts, @spins)

pub fn Train.of(mounts: [Mount]) -> Train {
  claim if succeeds { result.mounts == mounts }
  claim succeeds == is_workable(mounts)

  if mounts.size > most_rollers { fail Refusal.too_many }
  if mounts.size < 2 or mounts[plate] != plate_mount or mounts[duct] != duct_mount {
    fail Refusal.bolted
  }

  if not mounts[duct..].all(mount => mount.is_in_frame()) { fail Refusal.outside }
  if not are_apart(mounts) { fail Refusal.overlapping }
  nips = find_nips(mounts)
  spins = drive(mounts.size, nips)
  if nips.any(nip => spins[nip.first] != spins[nip.second].reversed()) { fail Refusal.locked }
  proof seats_are_not_shared(mounts, nips)
  prove can_run(mounts, spins)
  Train { mounts, nips, spins }
}

pub fn Train.is_turning(self, roller: Size) -> Bool { @spins[roller] != :still }

fn are_apart(mounts: [Mount]) -> Bool {
  every second in 0..mounts.size {
    every first in 0..second { not overlaps(mounts[first], mounts[second]) }
  }
}

// Whether rollers fit in the frame, and there's some way for them all to turn.
pub spec fn is_workable(mounts: [Mount]) -> Bool {
  opaque

  fit(mounts) and any spins: List<Spin> { can_run(mounts, spins) }
}

spec fn fit(mounts: [Mount]) -> Bool {
  2 <= mounts.size <= most_rollers
    and mounts[plate] == plate_mount
    and mounts[duct] == duct_mount
    and have_room(mounts)
    and every roller in duct..mounts.size { mounts[roller].is_in_frame() }
}

// Whether the plate would turn, and no roller would skid, with these spins.
spec fn can_run(mounts: [Mount], spins: [Spin]) -> Bool {
  spins.size == mounts.size > plate
    and spins[plate] == :counterclockwise
    and every second in 0..mounts.size {
      every first in 0..second {
        if touches(mounts[first], mounts[second]) { spins[first].step == -spins[second].step }
      }
    }
}

spec fn turn_only_as_needed(mounts: [Mount], spins: [Spin]) -> Bool {
  opaque

  every others: List<Spin> {
    if can_run(mounts, others) { turn_no_more_than(spins, others) }
  }
}

spec fn turn_no_more_than(spins: [Spin], others: [Spin]) -> Bool {
  spins.size == others.size
    and every roller, spin in spins { spin == :still or spin == others[roller] }
}

// Whether no roller overlaps another, and only the plate reaches down to the paper.
spec fn have_room(mounts: [Mount]) -> Bool {
  every roller, mount in mounts {
    (roller == plate or mount.y + mount.radius() < plate_mount.radius())
      and every other in 0..roller { not overlaps(mounts[other], mount) }
  }
}

pub spec fn Nip.is_on(self, roller: Int, seat: Int) -> Bool {
  (@first == roller and @first_seat == seat) or (@second == roller and @second_seat == seat)
}

pub spec fn Nip.shares_seat_with(self, other: Nip) -> Bool {
  @is_on(other.first, other.first_seat) or @is_on(other.second, other.second_seat)
}

spec fn have_own_seats(nips: [Nip]) -> Bool {
  every later, nip in nips {
    not nip.is_on(plate, paper_seat)
      and every earlier in 0..later { not nips[earlier].shares_seat_with(nip) }
  }
}

spec fn has_no_pair_twice(nips: [Nip]) -> Bool {
  every later, nip in nips {
    every earlier in 0..later {
      nips[earlier].first != nip.first or nips[earlier].second != nip.second
    }
  }
}

pub spec fn Nip.is_between_touching(self, mounts: [Mount]) -> Bool {
  @first < @second < mounts.size
    and touches(mounts[@first], mounts[@second])
    and mounts[@first].faces(@first_seat, mounts[@second])
    and mounts[@second].faces(@second_seat, mounts[@first])
}

spec fn has_every_nip(mounts: [Mount], nips: [Nip]) -> Bool {
  every second in 0..mounts.size {
    every first in 0..second { has_nip_if_touching(mounts, nips, first, second) }
  }
}

spec fn has_nip_if_touching(mounts: [Mount], nips: [Nip], first: Int, second: Int) -> Bool {
  if touches(mounts[first], mounts[second]) {
    any nip in nips { nip.first == first and nip.second == second }
  }
}

fn find_nips(mounts: [Mount]) -> List<Nip> {
  claim every nip in result { nip.is_between_touching(mounts) }
  claim has_every_nip(mounts, result) and has_no_pair_twice(result)

  var nips = List<Nip>()
  for second, b in mounts {
    // Every pair among the rollers before this one has been looked at.
    invariant every j in 0..second {
      every i in 0..j { has_nip_if_touching(mounts, nips, i, j) }
    }

    for first, a in mounts[..second] {
      invariant every j in 0..second {
        every i in 0..j { has_nip_if_touching(mounts, nips, i, j) }
      }

      // This roller's pairs are looked at in order, so none is missed or comes up twice.
      invariant every i in 0..first { has_nip_if_touching(mounts, nips, i, second) }
      invariant every nip in nips {
        nip.second < second or (nip.second == second and nip.first < first)
      }

      if touches(a, b) {
        nips.push(Nip { first, second, first_seat: a.seat_of(b), second_seat: b.seat_of(a) })
      }
    }
  }

  nips
}

// The motor turns the plate, and the plate turns whatever is linked to it.
fn drive(roller_count: Size, nips: [Nip]) -> List<Spin> {
  require roller_count > plate
  proved require every nip in nips { nip.first < nip.second < roller_count }
  claim result.size == roller_count and result[plate] == :counterclockwise
  claim is_forced(result, nips) and is_settled(result, nips)

  var spins = List.filled(roller_count, Spin.still)
  spins[plate] = :counterclockwise
  for pass in 0..roller_count {
    // Each pass reaches at least one roller further along the train, until there are none left.
    invariant spins.size == roller_count and spins[plate] == :counterclockwise
    invariant is_settled(spins, nips) or turning(spins) > pass

    pass_on(edit spins, nips)
  }

  spins
}

fn pass_on(edit spins: List<Spin>, nips: [Nip]) {
  proved require every nip in nips { nip.first < nip.second < spins.size }
  proved require is_forced(spins, nips)
  claim is_forced(spins, nips) and turn_no_more_than(old spins, spins)
  claim if is_settled(old spins, nips) {
    spins == old spins
  } else {
    turning(spins) > turning(old spins)
  }

  for k, nip in nips {
    // A nip that wasn't settled has set one more roller turning.
    invariant if is_settled(old spins, nips[..k]) {
      spins == old spins
    } else {
      turning(spins) > turning(old spins)
    }

    if spins[nip.first] == :still { spins[nip.first] = spins[nip.second].reversed() }
    if spins[nip.second] == :still { spins[nip.second] = spins[nip.first].reversed() }
  }
}
