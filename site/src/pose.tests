fn poses(mount: Mount, spin: Spin, steps: Int) -> List<Pose> {
  var seen: List<Pose> = [Pose {}]
  for step in 0..steps { seen.push(seen[step].next(mount, spin)) }
  seen
}

const plain = Mount { x: 0, y: 0, rows: 50 }

test "each row passes a seat once a turn" {
  rows = poses(plain, :counterclockwise, 50).map(pose => pose.row_at(0, plain))
  expect rows == List.filled_by(51, step => step % 50)
}

test "a sliding roller goes to both sides and back, a lane at a time" {
  slides =
    poses(Mount { ..plain, slides: true }, :clockwise, stroke_steps).map(pose => pose.slide())
  expect (slides[0], slides[65], slides[130], slides[195], slides[260]) == (0, 5, 0, -5, 0)
  for step in 1..slides.size { expect (slides[step] - slides[step - 1]).abs() <= 1 }
}

test "a plain roller never slides, and an idle one doesn't move at all" {
  expect poses(plain, :clockwise, 300).all(pose => pose.slide() == 0)
  expect poses(Mount { ..plain, slides: true }, :still, 300).all(pose => pose == Pose {})
}

test "a roller whose sliding is switched off glides back to the middle, and stays there" {
  (start, side) = each((65, 1), (195, -1))
  var pose = poses(Mount { ..plain, slides: true }, :clockwise, start)[start]
  spin = each(Spin.clockwise, Spin.counterclockwise)
  var slides = List<Int>()
  for step in 0..100 {
    pose = pose.next(plain, spin)
    if step % 13 == 0 { slides.push(pose.slide() * side) }
  }

  expect slides == [5, 4, 3, 2, 1, 0, 0, 0]
}

test "two sliding rollers that turn opposite ways slide opposite ways" {
  sliding = Mount { ..plain, slides: true }
  expect poses(sliding, :counterclockwise, stroke_steps).map(pose => pose.slide())
    == poses(sliding, :clockwise, stroke_steps).map(pose => -pose.slide())
}
