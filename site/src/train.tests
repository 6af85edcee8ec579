// This one rests on top of the plate cylinder, whose radius is 1,920.
const form = Mount { x: 0, y: -2520, rows: 60 }

fn train_with(others: [Mount]) -> Train { Train.of([plate_mount, duct_mount] + others) }

test "a roller on top of the plate meets it at twelve o'clock, and turns the other way" {
  train = train_with([form])
  expect train.nips == [Nip { first: plate, second: 2, first_seat: 144, second_seat: 15 }]
  expect train.spins == [:counterclockwise, :still, :clockwise]
}

test "rims touch within the rubber's give, and no further" {
  expect train_with([Mount { ..form, y: -2524 }]).nips.size == 1
  expect train_with([Mount { ..form, y: -2525 }]).nips.is_empty()
  expect train_with([Mount { ..form, y: -2516 }]).nips.size == 1
  expect train_with([Mount { ..form, y: -2515 }]) fails Refusal.overlapping
}

test "the drive reaches along a chain, in whatever order it was built" {
  far = Mount { x: 0, y: -4920, rows: 60 }
  middle = Mount { x: 0, y: -3720, rows: 60 }
  expect train_with([far, middle, form]).spins[2..] == [:clockwise, :counterclockwise, :clockwise]
  expect train_with([far, middle]).spins[2..] == [:still, :still]
}

test "a ring of three would lock" {
  left = Mount { x: -600, y: -2447, rows: 60 }
  right = Mount { ..left, x: 600 }
  expect train_with([left, right]) fails Refusal.locked
}

test "rollers stay in the frame and off the paper, and the bolted ones stay put" {
  expect train_with([Mount { x: -3500, y: 900, rows: 60 }]).mounts.size == 3
  expect train_with([Mount { x: -3500, y: 901, rows: 60 }]) fails Refusal.outside
  expect train_with([Mount { x: 2801, y: -5000, rows: 60 }]) fails Refusal.outside
  expect Train.of([plate_mount, form]) fails Refusal.bolted
  expect Train.of([]) fails Refusal.bolted
  expect train_with(List.filled(most_rollers - 1, form)) fails Refusal.too_many
}

test "the two smallest rollers, as close as they go on the plate, meet it on different seats" {
  left = Mount { x: -319, y: -2217, rows: fewest_rows }
  right = Mount { ..left, x: 319 }
  nips = find_nips([plate_mount, left, right])
  expect nips.filter(nip => nip.first == plate).map(nip => nip.first_seat) == [140, 148]
}

test "a ring of four runs" {
  left = Mount { x: -1000, y: -2313, rows: 60 }
  right = Mount { ..left, x: 1000 }
  train = train_with([left, right, Mount { x: 0, y: -2976, rows: 60 }])
  expect train.nips.size == 4
  expect train.spins[2..] == [:clockwise, :clockwise, :counterclockwise]
}
