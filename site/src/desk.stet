// What the ink desk makes of a sheet's readings, and how it corrects the keys by them.
import ./dabbers { Dabbers, Key, Stripe, most_flow, widest_key }
import ./readings { Readings, TargetStrength }
import ./shop { Shop }
import ./train { duct }

const near_enough = 5

// A stripe that `needs_flow` is starved, though its key is wide open, and more flow would feed it.
pub type Verdict =
  | nothing_to_read
  | heavy(Stripe)
  | starved(Stripe)
  | needs_flow(Stripe)
  | up_to_rollers

// Whether no stripe is farther from the target than this one, and no lower one is as far.
spec fn is_farthest(stripe: Stripe, sheet: Readings, target: Int) -> Bool {
  sheet.stripes[stripe] is some(own)
    and (own - target).abs() > 5
    and every other, reading in sheet.stripes {
      if reading is some(theirs) {
        (theirs - target).abs() + Int(other < stripe) <= (own - target).abs()
      }
    }
}

// `is_linked` says that the top roller is linked to the plate. The dabbers only work if it is.
pub fn verdict(sheet: Readings, feed: Dabbers, target: TargetStrength, is_linked: Bool) -> Verdict {
  claim (result == :nothing_to_read) == sheet.stripes.all(reading => reading is none)
  claim if result == :up_to_rollers {
    every reading in sheet.stripes {
      if reading is some(read) { (read - target).abs() <= 5 }
    }
  }

  claim if result is :heavy(stripe) | :starved(stripe) | :needs_flow(stripe) {
    is_farthest(stripe, sheet, target)
      and (result is :heavy(_)) == ((sheet.stripes[stripe] else 0) > target)
  }

  claim if result is :starved(stripe) | :needs_flow(stripe) {
    (result is :needs_flow(_))
      == (feed.keys[stripe] == 150
        and feed.flow < 16
        and feed.pots[stripe] is not none
        and is_linked)
  }

  var farthest: Stripe? = none, excess = 0
  for stripe, reading in sheet.stripes {
    off = (reading else continue) - target
    if farthest is none or off.abs() > excess.abs() { (farthest, excess) = (stripe, off) }
  }

  stripe = farthest else return :nothing_to_read
  if excess.abs() <= near_enough { return :up_to_rollers }
  if excess > 0 { return :heavy(stripe) }
  would_flow_help = is_linked and feed.flow < most_flow and feed.pots[stripe] is not none
  if feed.keys[stripe] == widest_key and would_flow_help { return :needs_flow(stripe) }
  :starved(stripe)
}

// Sets the key of each working dabber to what should bring its stripe to the target.
pub fn correct(edit shop: Shop, sheet: Readings) {
  claim identical(shop, Shop {
    ..old shop,
    dabbers: Dabbers { ..(old shop).dabbers, keys: shop.dabbers.keys },
  })

  claim every stripe, key in (old shop).dabbers.keys {
    is_working = key > 0
      and shop.dabbers.flow > 0
      and shop.dabbers.pots[stripe] is not none
      and shop.press.train.is_turning(duct)
    shop.dabbers.keys[stripe]
      == if is_working and sheet.stripes[stripe] is some(reading) and reading > 0 {
        corrected(key, reading, shop.target)
      } else {
        key
      }
  }

  // The dabbers stop with the duct roller, and then no key has any effect.
  if not shop.press.train.is_turning(duct) { return }
  for stripe, reading in sheet.stripes {
    if shop.dabbers.working_pot(stripe) is not none and reading is some(read) and read > 0 {
      shop.dabbers.keys[stripe] = corrected(shop.dabbers.keys[stripe], read, shop.target)
    }
  }
}

fn corrected(key: Key, reading: Int, target: TargetStrength) -> Key {
  require key > 0 and reading > 0

  // It's the nearest whole percent from 1 to 150, with halves rounded up.
  claim result >= 1
  claim result == 1 or (2 * result - 1) * reading <= 2 * key * target
  claim result == 150 or 2 * key * target < (2 * result + 1) * reading

  // A heavy stripe never gets more ink, and a starved one never gets less.
  claim if reading >= target { result <= key }
  claim if reading <= target { result >= key }

  Key(readings.rounded(key * target, reading).clamp(1, widest_key))
}
