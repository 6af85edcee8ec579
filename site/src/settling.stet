// Ink is slow to settle after the press has been disturbed. This counts the sheets since.
import ./dabbers { Flow, Keys }
import ./pots { Pot }
import ./shop { Shop }
import ./train { Mount }

pub const sheets_to_settle = 10

// All that disturbs the ink by changing: the plate, which its edition stands for, the train and the
// dabbers.
pub data Job {
  edition: Int,
  mounts: List<Mount>,
  pots: [Pot?; dabbers.count],
  flow: Flow,
  keys: Keys,
}

pub fn Job.of(shop: Shop) -> Job {
  Job {
    edition: shop.press.edition,
    mounts: shop.press.train.mounts,
    pots: shop.dabbers.pots,
    flow: shop.dabbers.flow,
    keys: shop.dabbers.keys,
  }
}

// Starts the count again, unless this is still the shop's job.
pub fn Job.note_any_change(self, edit shop: Shop) {
  if self != Job.of(shop) { shop.unsettle() }
}

// `hung` is the number of the latest sheet to hang.
pub fn sheets_to_go(shop: Shop, hung: Int) -> Int {
  counted = max(hung + 1 - shop.first_undisturbed, 0)
  max(sheets_to_settle - counted, 0)
}
