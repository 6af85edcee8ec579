import ./rigs { Rig }
import ./shop { Shop }

test "rollers can be added until the frame is full" {
  var shop = Shop(:classic, :blank)
  for expected in 6..train.most_rollers { expect add(edit shop.press) == expected }
  expect not has_room(shop.press)
  expect add(edit shop.press) is none
}

test "a roller that grows stays between its neighbors, and keeps its ink" {
  var shop = Shop(:classic, :blank)
  expect resize(edit shop.press, 3, 70) is none
  expect shop.press.train.mounts[3].rows == 70
  expect shop.press.train.is_turning(duct)
  expect shop.press.rag.total() == 0
}

test "taking a roller out of the chain stops all those above it" {
  var shop = Shop(:classic, :blank)
  remove(edit shop.press, 3)
  expect shop.press.train.spins == [:counterclockwise, :still, :clockwise, :still, :still]
}

test "setting a roller sliding doesn't snap it to a neighbor" {
  var press = Press()
  press.add_roller(Mount { x: 0, y: -2600, rows: 60 })
  set_sliding(edit press, 2, true)
  expect press.train.mounts[2] == Mount { x: 0, y: -2600, rows: 60, slides: true }
}

// Adds a roller, and then makes it this size if there's a place for that.
fn add_and_resize(edit press: Press, rows: Rows) -> Bool {
  roller = add(edit press) else return false
  _ = refit(edit press, roller, Mount { ..press.train.mounts[roller], rows })
  true
}

test "a roller can be added to a frame that only has gaps for a small one" {
  var shop = Shop(:classic, :blank)
  for _ in 6..train.most_rollers { expect add_and_resize(edit shop.press, 100) }
}

test "whenever there's said to be room, a roller is added" (rig: Rig, sizes: [u8; 12]) {
  var press = Press()
  for mount in rig.mounts() { press.add_roller(mount) }
  for size in sizes {
    had_room = has_room(press)
    expect add_and_resize(edit press, most_rows - Int(size) / 2) == had_room
  }
}
