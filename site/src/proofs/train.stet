part of train

proof fn seats_are_not_shared(mounts: [Mount], nips: [Nip]) {
  require mounts.size > plate and mounts[plate] == plate_mount and have_room(mounts)
  require has_no_pair_twice(nips) and every nip in nips { nip.is_between_touching(mounts) }
  claim have_own_seats(nips)

  prove every nip in nips { not nip.is_on(plate, paper_seat) } by {
    if nip.is_on(plate, paper_seat) { paper_is_in_the_way(mounts[nip.second]) }
  }

  prove every later, nip in nips {
    every earlier in 0..later { not nips[earlier].shares_seat_with(nip) }
  } by {
    nips_are_apart(mounts, nips[earlier], nip)
  }
}

// A roller that touched the plate at six o'clock would be below the paper.
proof fn paper_is_in_the_way(mount: Mount) {
  require plate_mount.faces(paper_seat, mount) and not overlaps(plate_mount, mount)
  claim mount.y + mount.radius() >= plate_mount.radius()

  // It would be almost straight below the axle.
  prove 10 * mount.x.abs() <= mount.y
}

proof fn nips_are_apart(mounts: [Mount], a: Nip, b: Nip) {
  require have_room(mounts) and a.is_between_touching(mounts) and b.is_between_touching(mounts)
  require a.first != b.first or a.second != b.second
  claim not a.shares_seat_with(b)

  if a.first == b.first and a.first_seat == b.first_seat {
    has_one_neighbor(mounts, a.first, a.first_seat, a.second, b.second)
  } else if a.first == b.second and a.first_seat == b.second_seat {
    has_one_neighbor(mounts, a.first, a.first_seat, a.second, b.first)
  } else if a.second == b.first and a.second_seat == b.first_seat {
    has_one_neighbor(mounts, a.second, a.second_seat, a.first, b.second)
  } else if a.second == b.second and a.second_seat == b.second_seat {
    has_one_neighbor(mounts, a.second, a.second_seat, a.first, b.first)
  }
}

spec fn is_neighbor(mounts: [Mount], roller: Int, seat: Int, other: Int) -> Bool {
  0 <= roller < mounts.size
    and 0 <= other < mounts.size
    and other != roller
    and touches(mounts[min(roller, other)], mounts[max(roller, other)])
    and mounts[roller].faces(seat, mounts[other])
}

proof fn has_one_neighbor(mounts: [Mount], roller: Int, seat: Int, a: Int, b: Int) {
  require have_room(mounts)
  require is_neighbor(mounts, roller, seat, a) and is_neighbor(mounts, roller, seat, b)
  claim a == b

  is_mutual(mounts[roller], mounts[a])
  seat_has_room_for_one(mounts[roller], seat, mounts[a], mounts[b])
}

proof fn is_mutual(a: Mount, b: Mount) {
  claim touches(a, b) == touches(b, a) and overlaps(a, b) == overlaps(b, a)
}

// Two rollers that touched a third on the same seat would be in each other's way.
proof fn seat_has_room_for_one(center: Mount, seat: Int, a: Mount, b: Mount) {
  require touches(center, a) and not overlaps(center, a) and center.faces(seat, a)
  require touches(center, b) and not overlaps(center, b) and center.faces(seat, b)
  claim overlaps(a, b)

  (to_a, to_b) = (center.toward(a), center.toward(b))
  rim.same_seat_same_way(seat, u8(center.rows), to_a, to_b)
  (reach_a, reach_b) = (center.radius() + a.radius() - give, center.radius() + b.radius() - give)
  (square_a, square_b) = (distance_squared(center, a), distance_squared(center, b))
  (dot, cross) = (to_a.dot(to_b), to_a.cross(to_b))
  cosine_is_large(dot, cross, square_a, square_b, reach_a, reach_b)
  axles_are_too_close(center.radius(), a.radius(), b.radius(), square_a, square_b, dot)
}

// The cosine of 14 degrees is more than 0.97.
proof fn cosine_is_large(dot: Int, cross: Int, square_a: Int, square_b: Int, a: Int, b: Int) {
  require 4 * cross.abs() <= dot, dot * dot + cross * cross == square_a * square_b
  require a >= 0, b >= 0, a * a <= square_a, b * b <= square_b
  claim 97 * a * b <= 100 * dot

  mul_nonnegative(dot - 4 * cross, dot + 4 * cross)
  product_grows(a * a, b * b, square_a, square_b)
}

// The law of cosines. It's closest for the two smallest rollers, side by side on the largest.
proof fn axles_are_too_close(center: Int, a: Int, b: Int, square_a: Int, square_b: Int, dot: Int) {
  spec least = fewest_rows * radius_per_row

  require a >= least, b >= least, least <= center <= 6 * least
  require square_a <= (center + a + give) * (center + a + give)
  require square_b <= (center + b + give) * (center + b + give)
  require 97 * (center + a - give) * (center + b - give) <= 100 * dot

  claim square_a + square_b - 2 * dot < (a + b - give) * (a + b - give)
}

// ## The drive

spec fn turning(spins: [Spin]) -> Int { spins.count(spin => spin != :still) }

// Whether no nip has a turning roller against a still one.
spec fn is_settled(spins: [Spin], nips: [Nip]) -> Bool {
  every nip in nips {
    nip.first < spins.size
      and nip.second < spins.size
      and (spins[nip.first] == :still) == (spins[nip.second] == :still)
  }
}

spec fn never_skid(spins: [Spin], nips: [Nip]) -> Bool {
  every nip in nips {
    nip.first < spins.size
      and nip.second < spins.size
      and spins[nip.first].step == -spins[nip.second].step
  }
}

// Whether each roller that turns would have to turn that way, however the train ran.
spec fn is_forced(spins: [Spin], nips: [Nip]) -> Bool {
  every others: List<Spin> {
    if others.size == spins.size > plate
        and others[plate] == :counterclockwise
        and never_skid(others, nips) {
      turn_no_more_than(spins, others)
    }
  }
}

// The same spins will do for a train with a roller fewer.
pub proof fn works_without(train: Train, roller: Int) {
  require duct < roller < train.mounts.size
  claim is_workable(train.mounts.without(roller))

  prove can_run(train.mounts.without(roller), train.spins.without(roller))
}
