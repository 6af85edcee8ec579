part of press

// Whether a nip's two rows are still as they were.
spec fn Press.is_untouched(self, before: Press, nip: Nip) -> Bool {
  (a, b) = (before.row_at(nip.first, nip.first_seat), before.row_at(nip.second, nip.second_seat))
  @surfaces[nip.first].rows[a] == before.surfaces[nip.first].rows[a]
    and @surfaces[nip.second].rows[b] == before.surfaces[nip.second].rows[b]
}

spec fn Press.has_crossed_up_to(self, start: Press, count: Int) -> Bool {
  every k, nip in start.train.nips {
    if k < count { @has_crossed(start, nip) } else { @is_untouched(start, nip) }
  }
}

proof fn printing_leaves_the_nips(start: Press, now: Press) {
  require now.train == start.train
  require every roller, surface in start.surfaces {
    every row, cells in surface.rows {
      (roller == plate and row == start.printing_row()) or now.surfaces[roller].rows[row] == cells
    }
  }

  claim now.has_crossed_up_to(start, 0)
}

proof fn crossing_leaves_the_others(start: Press, before: Press, now: Press, k: Int) {
  require 0 <= k < start.train.nips.size
  require before.train == start.train and before.poses == start.poses
  require now.train == start.train and now.sheet == before.sheet
  require before.has_printed(start) and before.has_crossed_up_to(start, k)
  require now.has_crossed(before, start.train.nips[k])
  require now.differs_only_in(before, start.train.nips[k])
  claim now.has_printed(start) and now.has_crossed_up_to(start, k + 1)

  rows_touch_once(start)
  nips = start.train.nips
  prove every other, nip in nips { other == k or not start.share_a_row(nips[k], nip) }
  prove every other, nip in nips { other == k or now.is_untouched(before, nip) }
}

spec fn Press.share_a_row(self, a: Nip, b: Nip) -> Bool {
  @is_in(a, b.first, @row_at(b.first, b.first_seat))
    or @is_in(a, b.second, @row_at(b.second, b.second_seat))
}

// The train gives each touch its own seats, and so it has its own rows.
proof fn rows_touch_once(press: Press) {
  claim every nip in press.train.nips { not press.is_in(nip, plate, press.printing_row()) }
  claim every later, nip in press.train.nips {
    every earlier in 0..later { not press.share_a_row(press.train.nips[earlier], nip) }
  }

  prove every nip in press.train.nips { not press.is_in(nip, plate, press.printing_row()) } by {
    row_follows_seat(press, nip, plate, paper_seat)
  }
}

proof fn row_follows_seat(press: Press, nip: Nip, roller: Size, seat: Int) {
  require nip.is_between_touching(press.train.mounts)
  require roller < press.train.mounts.size and 0 <= seat < press.train.mounts[roller].rows
  claim press.is_in(nip, roller, press.row_at(roller, seat)) == nip.is_on(roller, seat)

  (at, mount) = (press.poses[roller], press.train.mounts[roller])
  if roller == nip.first { pose.row_is_at_one_seat(at, mount, seat, nip.first_seat) }
  if roller == nip.second { pose.row_is_at_one_seat(at, mount, seat, nip.second_seat) }
}
