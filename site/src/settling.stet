// Ink is slow to settle after the press has been disturbed. This counts the sheets since.
import ./dabbers { Flow, Keys }
import ./pots { Pot }
import ./shop { Shop }
import ./train { Mount }

pub const sheets_to_settle = 10

// A washed press has to fill with ink from the top roller down.
pub const sheets_after_wash = 30

// A wait for this many whole `sheets`, which ends when the one numbered `last` has hung.
pub data Wait { sheets: Int, last: Int } where sheets > 0

// All that disturbs the ink by changing: the plate, which `recuts` stands for, the train and the
// dabbers.
pub data Job {
  recuts: Int,
  mounts: List<Mount>,
  pots: [Pot?; dabbers.count],
  flow: Flow,
  keys: Keys,
}

pub fn Job.of(shop: Shop) -> Job {
  Job {
    recuts: shop.press.recuts,
    mounts: shop.press.train.mounts,
    pots: shop.dabbers.pots,
    flow: shop.dabbers.flow,
    keys: shop.dabbers.keys,
  }
}

// Starts the count again, unless this is still the shop's job.
pub fn Job.note_any_change(self, edit shop: Shop) {
  if self != Job.of(shop) { shop.unsettle(sheets_to_settle) }
}

// `hung` is the number of the latest sheet to hang.
pub fn sheets_to_go(shop: Shop, hung: Int) -> Int {
  (shop.wait.last - hung).clamp(0, shop.wait.sheets)
}
