// Adding, moving and changing rollers by hand. A roller always settles where the train can run.
import ./fitting
import ./press { Press }
import ./resizing { Obstacle }
import ./train { Coordinate, Mount, Rows, duct }

pub const most_rows = 160

// New rollers come in these sizes, in turn.
const stock_sizes: [Rows; _] = [48, 76, 36, 100, 60]

pub fn is_bolted(roller: Size) -> Bool { roller <= duct }

pub fn has_room(press: Press) -> Bool { press.train.mounts.size < train.most_rollers }

// Returns the new roller, which goes at the front of the train, where all of it can be seen.
// It's of the smallest size if there's no place for the next one in stock.
pub fn add(edit press: Press) -> Size? {
  claim press.follows_uncut(old press)

  count = press.train.mounts.size
  wanted = Mount {
    x: 900,
    y: Coordinate(-2000 - count % 3 * 1500),
    rows: stock_sizes[count % stock_sizes.size],
  }

  smallest = Mount { ..wanted, rows: train.fewest_rows }
  fit = fitting.settle(wanted, press.train.mounts)
    else try fitting.settle(smallest, press.train.mounts)
  press.add_roller(fit.mount) catch _ { panic("a roller settles where the train runs") }
  count
}

// Puts a roller as near as it can go to where it's wanted, or leaves it alone if there's no room.
// Returns whether it had to keep out of a place where it would have locked the train.
pub fn refit(edit press: Press, roller: Size, wanted: Mount) -> Bool {
  claim press.follows_uncut(old press)

  var others = copy press.train.mounts
  _ = others.remove(roller)
  fit = fitting.settle(wanted, others) else return false
  press.refit_roller(roller, fit.mount) catch _ { panic("a roller settles where the train runs") }
  fit.avoided_lock
}

// Makes a roller as near to this size as it can be, and returns what stopped it, if anything did.
pub fn resize(edit press: Press, roller: Size, rows: Rows) -> Obstacle? {
  require not is_bolted(roller)
  claim press.follows_uncut(old press)
  claim train.is_refitted_in_touch((old press).train.mounts, press.train.mounts, roller)
  claim (result is none) == (press.train.mounts[roller].rows == rows)

  resized = resizing.toward(rows, press.train.mounts, roller)
  press.refit_roller(roller, resized.mount) catch _ { panic("a resized roller is where it runs") }
  resized.stopped_by
}

pub fn set_sliding(edit press: Press, roller: Size, slides: Bool) {
  require not is_bolted(roller)

  changed = Mount { ..press.train.mounts[roller], slides }
  press.refit_roller(roller, changed) catch _ {
    panic("sliding doesn't change what a roller touches")
  }
}

pub fn remove(edit press: Press, roller: Size) {
  require not is_bolted(roller)

  press.remove_roller(roller) catch _ { panic("a train with one roller fewer still runs") }
}

// Takes out every loose roller, and puts these in, clean. They must make a train that runs.
pub fn replace_all(edit press: Press, loose: [Mount]) {
  claim press.follows_uncut(old press) and press.dabbed == (old press).dabbed
  claim press.train.mounts == (old press).train.mounts[..=duct] + loose
  claim press.surfaces[..=duct] == (old press).surfaces[..=duct]
  claim every roller, surface in press.surfaces { is_bolted(roller) or surface.is_clean() }

  // The old ones come out last first, since the others are numbered by their places in the train.
  {
    for roller in reverse duct + 1..press.surfaces.size { press.remove_roller(roller) }
    for mount in loose { press.add_roller(mount) }
  } catch refusal {
    panic("any part of a train that runs will run too, but this was {refusal.name}")
  }
}
