// An apprentice who varies the job while nobody else is working the press.
import ./designs { Design }
import ./rigs { Rig }
import ./shop { Shop }
import ./stamp

pub const design_round: [Design; _] = [:fish, :boat, :moon, :cat, :flower]
pub const rig_round: [Rig; _] = [:classic, :haunted, :grand, :stripes]

const sheets_per_design = 5
const sheets_per_rig = 15
const sheets_per_hue = 9

// `recutting` is the design that's going onto the plate during this turn.
pub data Apprentice { is_working: Bool = true, recutting: Design? = none }

// This is called just after each step of the press.
pub fn Apprentice.step(edit self, edit shop: Shop, printed_row: Size) {
  claim shop.press.follows((old shop).press) and shop.wait.lasts_as_long_as((old shop).wait)
  claim if old @recutting is none { shop.press.has_relief_of((old shop).press) }
  claim if not old @is_working and old @recutting is none {
    self == old self and identical(shop, old shop)
  }

  // Each row is recut just after it has printed, and is inked before it prints again. So no sheet
  // is spoiled, and the old design lingers only as a ghost.
  if @recutting is some(design) {
    stamp.carve_row(edit shop.press, printed_row, at => design.is_raised(at))
  }

  if shop.press.printing_row() == 0 {
    @recutting = none
    if @is_working { @begin_sheet(edit shop) }
  }
}

fn Apprentice.begin_sheet(edit self, edit shop: Shop) {
  done = shop.printed
  if (done + 1) % sheets_per_design == 0 {
    @recutting = design_round[(done + 1) / sheets_per_design % design_round.size]
  }

  // Moving every dabber on to the next pot walks the rainbow along without making mud.
  if done % sheets_per_hue == 0 {
    for edit pot in shop.dabbers.pots { pot = pot.map(ink => ink.shifted(1)) }
  }

  if done % sheets_per_rig == 0 {
    shop.load_rig(rig_round[done / sheets_per_rig % rig_round.size])
  }
}

// Any recutting is finished at once, so that the plate isn't left with parts of two designs.
pub fn Apprentice.dismiss(edit self, edit shop: Shop) {
  if @recutting.take() is some(design) { shop.load_design(design) }
  @is_working = false
}
