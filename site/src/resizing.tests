import ./by_hand { give, worked_by_hand }
import ./press { Press }
import ./rigs { Rig }
import ./shop { Shop }
import ./train { duct, duct_mount, plate_mount }
import ./world { World }

const bolted: List<Mount> = [plate_mount, duct_mount]

// Resizes the first of these loose rollers.
fn resized(rows: Rows, loose: [Mount]) -> Resized { toward(rows, bolted + loose, 2) }

test "a roller that touches nothing stays put, and one on the plate goes straight up or down" {
  free = Mount { x: 500, y: -5000, rows: 60 }
  expect resized(100, [free]).mount == Mount { ..free, rows: 100 }
  form = Mount { x: 0, y: -2520, rows: 60 }
  expect resized(100, [form]).mount == Mount { x: 0, y: -2920, rows: 100 }
  expect resized(32, [form]).mount == Mount { x: 0, y: -2240, rows: 32 }
}

test "a roller between two others comes back to where it was, even from the tightest gap" {
  classic = Rig.classic.mounts()
  there = resized(each(32, 160), classic).mount
  expect resized(84, [there] + classic[1..]).mount == classic[0]
}

test "a growing roller is pushed along by the frame" {
  expect resized(100, [Mount { x: 2800, y: -5000, rows: 60 }])
    == Resized { mount: Mount { x: 2400, y: -5000, rows: 100 }, stopped_by: none }
}

test "a roller that's hemmed in says by what" {
  // The plate pushes this one into the frame's corner.
  expect resized(160, [Mount { x: 2520, y: 0, rows: 60 }]).stopped_by == :frame

  // All three are on the plate, so the middle one mustn't touch the others.
  (form, left) = (Mount { x: 0, y: -2520, rows: 60 }, Mount { x: -1260, y: -2182, rows: 60 })
  expect resized(160, [form, left, Mount { ..left, x: 1260 }]).stopped_by == :lock
}

test "a roller that grows toward another stops short of it, or else meets it and keeps that touch" {
  left = Mount { x: -1000, y: -5000, rows: 60 }
  bridge = [Mount { x: 0, y: -5663, rows: 60 }, left, Mount { ..left, x: 1000 }]
  (far, near) = (Mount { x: 300, y: -6920, rows: 60 }, Mount { x: 300, y: -6900, rows: 60 })
  expect resized(160, bridge + [far]).stopped_by == :other_roller
  met = resized(160, bridge + [near])
  expect touches(met.mount, near) and met.stopped_by == :lost_touch
}

test "a roller stops only where no place near it would work at the next size" {
  mounts = bolted + each(Rig.classic, Rig.haunted, Rig.grand).mounts()
  (roller, asked) = (each(2..mounts.size), each(Rows(32), Rows(160)))
  last = toward(asked, mounts, roller).mount
  if last.rows == asked { return }
  var tried = copy mounts
  tried[roller] = last
  neighbors = tried.filter(other => other != last and touches(last, other))
  rows = Rows(last.rows + (asked - last.rows).clamp(-1, 1))
  for x in last.x - 150..last.x + 150 {
    for y in last.y - 150..last.y + 150 {
      tried[roller] = Mount { x, y, rows }
      if neighbors.all(other => touches(tried[roller], other)) { expect Train.of(tried) fails _ }
    }
  }
}

// ## In a shop

test "Classic's roller on the plate shrinks and grows only as far as it can keep its touches" {
  var world = worked_by_hand(:classic, :solid)
  world.hand.pick(2)
  for (asked, reached) in [(Rows(32), 78), (Rows(160), 160)] {
    give(edit world, [:resize_roller(asked)])
    train = world.shop.press.train
    expect (train.mounts[2].rows, train.nips.size) == (reached, 5) and train.is_turning(duct)
  }
}

test "Grand's middle roller is held by three others, and stays as it is" {
  var world = worked_by_hand(:grand, :solid)
  world.hand.pick(3)
  before = copy world.shop.press
  give(edit world, [:resize_roller(each(77, 75))])
  expect world.shop.press.train.mounts[3] == before.train.mounts[3]
  expect world.shop.press == before and before.train.nips.size == 10
}

// Which side of the line from `a` to `b` a roller's axle is on.
fn plain_side_of(mount: Mount, a: Mount, b: Mount) -> Int {
  cross = Int(b.x - a.x) * (mount.y - a.y) - Int(b.y - a.y) * (mount.x - a.x)
  cross.clamp(-1, 1)
}

test "in any train, a resized roller creeps from row to row, and never hops or loses a touch" (
  rig: Rig,
  dropped: [(u8, u8, u8); 4],
  picked: u8,
  size: u8,
) {
  var press = Press()
  for mount in rig.mounts() { press.add_roller(mount) }
  for (x, y, rows) in dropped {
    wanted = Mount { x: i32(x) * 20 - 3500, y: i32(y) * -30, rows: 32 + Int(rows) / 4 }
    if fitting.settle(wanted, press.train.mounts) is some(fit) { press.add_roller(fit.mount) }
  }

  (roller, asked) = (2 + picked % (press.train.mounts.size - 2), Rows(32 + Int(size) / 2))
  var by_rows = World { shop: Shop { press } }
  give(edit by_rows, [:set_apprentice(false)])
  by_rows.hand.pick(roller)
  var at_once = copy by_rows
  give(edit at_once, [:resize_roller(asked)])

  loop {
    before = copy by_rows.shop.press.train.mounts
    was = before[roller]
    give(edit by_rows, [:resize_roller(Rows(asked.clamp(was.rows - 1, was.rows + 1)))])
    now = by_rows.shop.press.train.mounts[roller]
    if now.rows == was.rows { break }

    // The smallest roller is 640 across.
    expect (fitting.center(now) - fitting.center(was)).length() < 400
    neighbors = before.filter(other => other != was and train.touches(other, was))
    for a in neighbors {
      expect train.touches(a, now)
      expect neighbors.all(b => plain_side_of(was, a, b) * plain_side_of(now, a, b) >= 0)
    }
  }

  expect at_once.shop.press.train == by_rows.shop.press.train
}
