import ./train { duct_mount, plate_mount, touches }

const bolted: List<Mount> = [plate_mount, duct_mount]

fn settled(x: Coordinate, y: Coordinate, others: [Mount]) -> Mount {
  (settle(Mount { x, y, rows: 60 }, others) else panic("there's room")).mount
}

test "a roller snaps to a near neighbor, backs out of one that it's in, and otherwise stays put" {
  on_top = Mount { x: 0, y: -2520, rows: 60 }
  expect settled(0, -2700, bolted) == on_top
  expect settled(0, -1000, bolted) == on_top
  expect settled(0, -4000, bolted).y == -4000
}

test "a roller near the gap between two others bridges it" {
  upper = Mount { x: 0, y: -4500, rows: 60 }
  bridge = settled(900, -2900, bolted + [upper])
  expect not touches(bridge, upper)
  closer = Mount { ..upper, y: -3600 }
  bridged = settled(900, -2500, bolted + [closer])
  expect touches(bridged, closer) and touches(bridged, plate_mount)
}

test "a roller keeps out of a place where it would lock the train" {
  others = bolted + [Mount { x: -600, y: -2447, rows: 60 }]
  fit = settle(Mount { x: 900, y: -2400, rows: 60 }, others) else panic("there's room")
  expect fit.avoided_lock
  expect not (touches(fit.mount, others[2]) and touches(fit.mount, plate_mount))
}

test "wherever a roller is dropped, it finds a place in a bare press" (wanted: Mount) {
  fit = settle(wanted, bolted) else panic("there's room")
  expect Train.of(bolted + [fit.mount]).mounts[2].rows == wanted.rows
}
