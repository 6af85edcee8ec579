import ./rigs { Rig }

test "each dabber inks the whole of its own stripe, on top of the duct roller, and no more" {
  var press = Press()
  for mount in Rig.stripes.mounts() { press.add_roller(mount) }
  var dabbers = Dabbers { pots: [none; count] }
  dabber = each(0..count)
  dabbers.pots[dabber] = :gold
  for _ in 0..cycle_steps { dabbers.step(edit press) }

  // The press hasn't turned, so the row at twelve o'clock is three quarters of the way around.
  expect press.surfaces[duct].rows[54].map(cell => Int(cell.ink.yellow))
    == List.filled_by(lanes, lane => if lane / 24 == dabber { 7992 } else { 0 })
  expect press.dabbed.total() == 24 * 7992
}

test "a dabber tops its stripe up to its key's share of the flow, and rests at zero" {
  var press = Press()
  for mount in Rig.stripes.mounts() { press.add_roller(mount) }
  var dabbers = Dabbers { pots: [:gold; count], flow: 16, keys: [100, 1, 50, 99, 0, 150] }
  for _ in 0..cycle_steps {
    dabbers.step(edit press)
    expect dabbers.lift(4) == 1
  }

  // Each is rounded down to whole twelfths.
  films = [15_996, 156, 7992, 15_840, 0, 24_000]
  expect press.surfaces[duct].rows[54].map(cell => Int(cell.ink.yellow))
    == List.filled_by(lanes, lane => films[lane / 24])
}
