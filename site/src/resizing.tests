import ./rigs { Rig }
import ./train { duct_mount, plate_mount }

const bolted: List<Mount> = [plate_mount, duct_mount]

// Resizes the first of these loose rollers.
fn resized(rows: Rows, loose: [Mount]) -> Resized { toward(rows, bolted + loose, 2) }

test "a roller that touches nothing stays put, and one on the plate goes straight up or down" {
  free = Mount { x: 500, y: -5000, rows: 60 }
  expect resized(100, [free]).mount == Mount { ..free, rows: 100 }
  form = Mount { x: 0, y: -2520, rows: 60 }
  expect resized(100, [form]).mount == Mount { x: 0, y: -2920, rows: 100 }
  expect resized(32, [form]).mount == Mount { x: 0, y: -2240, rows: 32 }
}

test "a roller between two others comes back to where it was, even from the tightest gap" {
  classic = Rig.classic.mounts()
  there = resized(each(32, 160), classic).mount
  expect resized(84, [there] + classic[1..]).mount == classic[0]
}

test "a growing roller is pushed along by the frame" {
  expect resized(100, [Mount { x: 2800, y: -5000, rows: 60 }])
    == Resized { mount: Mount { x: 2400, y: -5000, rows: 100 }, stopped_by: none }
}

test "a roller that's hemmed in says by what" {
  // The plate pushes this one into the frame's corner.
  expect resized(160, [Mount { x: 2520, y: 0, rows: 60 }]).stopped_by == :frame

  // All three are on the plate, so the middle one mustn't touch the others.
  (form, left) = (Mount { x: 0, y: -2520, rows: 60 }, Mount { x: -1260, y: -2182, rows: 60 })
  expect resized(160, [form, left, Mount { ..left, x: 1260 }]).stopped_by == :lock
}

test "a roller that grows toward another stops short of it, or else meets it and keeps that touch" {
  left = Mount { x: -1000, y: -5000, rows: 60 }
  bridge = [Mount { x: 0, y: -5663, rows: 60 }, left, Mount { ..left, x: 1000 }]
  (far, near) = (Mount { x: 300, y: -6920, rows: 60 }, Mount { x: 300, y: -6900, rows: 60 })
  expect resized(160, bridge + [far]).stopped_by == :other_roller
  met = resized(160, bridge + [near])
  expect touches(met.mount, near) and met.stopped_by == :lost_touch
}

test "a roller stops only where no place near it would work at the next size" {
  mounts = bolted + each(Rig.classic, Rig.haunted, Rig.grand).mounts()
  (roller, asked) = (each(2..mounts.size), each(Rows(32), Rows(160)))
  last = toward(asked, mounts, roller).mount
  if last.rows == asked { return }
  var tried = copy mounts
  tried[roller] = last
  neighbors = tried.filter(other => other != last and touches(last, other))
  rows = Rows(last.rows + (asked - last.rows).clamp(-1, 1))
  for x in last.x - 150..last.x + 150 {
    for y in last.y - 150..last.y + 150 {
      tried[roller] = Mount { x, y, rows }
      if neighbors.all(other => touches(tried[roller], other)) { expect Train.of(tried) fails _ }
    }
  }
}
