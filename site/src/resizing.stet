// Works out how far a roller can grow or shrink, and where it must shift to keep its touches.
import ./fitting { center }
import ./train { Coordinate, Mount, Refusal, Rows, Train, overlaps, touches }

// At each row, a roller may stray this far from its aim to clear something. That's about a cell.
const slack = 64

pub type Obstacle = lost_touch | other_roller | frame | lock

// `stopped_by` is none if the roller has reached the size that was asked for.
pub data Resized { mount: Mount, stopped_by: Obstacle? }

// Takes a roller toward a size, row by row, and stops at the last that works.
pub fn toward(rows: Rows, start: [Mount], roller: Size) -> Resized {
  spec had = start[roller].rows
  claim train.is_refitted_in_touch(start, start.with_item_at(roller, result.mount), roller)
  claim min(had, rows) <= result.mount.rows <= max(had, rows)
  claim (result.stopped_by is none) == (result.mount.rows == rows)
  claim result.mount.slides == start[roller].slides

  var mounts: List<Mount> = start
  while mounts[roller].rows != rows {
    next = Rows(mounts[roller].rows + if rows > mounts[roller].rows { 1 } else { -1 })
    mounts[roller] = place_at(next, mounts, roller) catch obstacle {
      return Resized { mount: mounts[roller], stopped_by: obstacle }
    }
  }

  Resized { mount: mounts[roller], stopped_by: none }
}

// The place nearest to its aim where a roller works at this size. If there's none, this fails with
// what was wrong with the nearest one that kept its touches.
fn place_at(rows: Rows, mounts: [Mount], roller: Size) -> Mount fails Obstacle {
  claim if succeeds {
    (result.rows, result.slides) == (rows, mounts[roller].slides)
      and train.is_refitted_in_touch(mounts, mounts.with_item_at(roller, result), roller)
  }

  was = mounts[roller]
  var neighbors = List<Mount>()
  for index, other in mounts {
    invariant every seen in 0..index {
      if seen != roller and touches(was, mounts[seen]) { neighbors.has(mounts[seen]) }
    }

    if index != roller and touches(was, other) { neighbors.push(other) }
  }

  aim = aim_for(Mount { ..was, rows }, neighbors)
  var tried: List<Mount> = mounts, obstacle = Obstacle.lost_touch
  for far in 0..=slack {
    for near in 0..=far {
      for (x, y) in mirror_images(far, near) {
        place = Mount { ..was, rows, x: Coordinate(aim.x + x), y: Coordinate(aim.y + y) }
        if not neighbors.all(other => touches(place, other) and not overlaps(place, other)) {
          continue
        }

        if slips_through(was, place, neighbors) { continue }
        tried[roller] = place
        _ = Train.of(tried) catch refusal {
          if obstacle == :lost_touch { obstacle = obstacle_of(refusal) }
          continue
        }

        prove every index, other in mounts {
          if index != roller and touches(was, other) { touches(place, other) }
        }

        return place
      }
    }
  }

  fail obstacle
}

fn mirror_images(a: Int, b: Int) -> [(Int, Int); 8] {
  [(a, b), (a, -b), (-a, b), (-a, -b), (b, a), (b, -a), (-b, a), (-b, -a)]
}

// Where a roller would touch its neighbors exactly. Three or more hold it where it is, so it can
// only change by as much as the rubber gives.
fn aim_for(mount: Mount, neighbors: [Mount]) -> Mount {
  match neighbors {
    [only] => fitting.resting_toward(mount, only, center(mount))
    [a, b] => {
      bridge = if side_of(mount, a, b) < 0 {
        fitting.bridging(mount, b, a)
      } else {
        fitting.bridging(mount, a, b)
      }

      // It may still reach both by the rubber's give.
      bridge else fitting.resting_toward(mount, a, center(b))
    }
    else => mount
  }
}

// This is 1 on the right as seen from `a` toward `b`, -1 on the left, and 0 in line with them.
fn side_of(mount: Mount, a: Mount, b: Mount) -> Int {
  a.toward(b).cross(a.toward(mount)).clamp(-1, 1)
}

// Whether a roller would leave its side of two neighbors, by way of the gap between them.
fn slips_through(from: Mount, to: Mount, neighbors: [Mount]) -> Bool {
  neighbors.any(a => neighbors.any(b => {
    side = side_of(from, a, b)
    side != 0 and side_of(to, a, b) != side
  }))
}

fn obstacle_of(refusal: Refusal) -> Obstacle {
  match refusal {
    :overlapping => :other_roller
    :outside => :frame
    :locked => :lock
    :too_many | :bolted => panic("resizing adds no roller, and moves no bolted one")
  }
}
