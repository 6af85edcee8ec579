// The printer's changes to the setup, for Undo to take back and the browser to save.
import extra/undo
import ./setup { Setup }
import ./shop { Shop }

const most_steps = 100

// `has_other_rollers` says that the change may have replaced all the loose rollers.
data Step { before: Setup, has_other_rollers: Bool }

// `settled` is the setup as it was when the last change ended. It's none while the apprentice
// works. `unsaved` is what her last change left, until that's taken to be saved.
pub type History {
  steps: undo.History<Step>,
  pub readonly settled: Setup? = none,
  pub readonly unsaved: Setup? = none,
}
  claim @steps.max_steps == most_steps

pub fn History.new() -> History {
  History { steps: undo.History<Step>.new(max_steps: most_steps) }
}

pub fn History.can_undo(self) -> Bool { @steps.can_undo() }

// All that has been done since the last call is one change, if it altered the setup.
pub fn History.end_change(edit self, shop: Shop, has_other_rollers: Bool) {
  claim @settled is some(setup) and setup.is_that_of(shop)
  claim @unsaved
    == if old @settled is none or @settled == old @settled { old @unsaved } else { @settled }

  now = Setup.of(shop)
  if @settled is some(before) and before != now {
    @steps.record(Step { before, has_other_rollers })
    @unsaved = now
  }

  @settled = now
}

pub fn History.take_unsaved(edit self) -> Setup? { @unsaved.take() }

// All that the apprentice goes on to do is one change, which is recorded at once. There's nothing
// to save, and the setup may be what he left the last time.
pub fn History.hand_over(edit self) {
  claim @settled is none and @unsaved == old @unsaved

  if @settled.take() is some(before) { @steps.record(Step { before, has_other_rollers: true }) }
}

// Takes back the last change, and returns whether each roller still has the number that it had.
pub fn History.undo(edit self, edit shop: Shop) -> Bool {
  require @can_undo()
  claim @settled is some(setup) and setup.is_that_of(shop) and @unsaved == setup
  claim shop.press.follows((old shop).press) and shop.press.dabbed == (old shop).press.dabbed
  claim if result {
    shop.press.train.mounts.size == (old shop).press.train.mounts.size
  }

  roller_count = shop.press.train.mounts.size
  var step = Step { before: Setup.of(shop), has_other_rollers: false }
  @steps.undo(edit step)
  step.before.restore(edit shop, step.has_other_rollers)
  (@settled, @unsaved) = (step.before, step.before)
  not step.has_other_rollers and step.before.mounts.size == roller_count
}

// Nothing calls this. It proves that Undo gives back exactly the setup that the last change began
// from, whatever has become of the shop since.
pub fn undo_is_exact(
  take history: History,
  changed: Shop,
  take later: Shop,
  swaps: Bool,
) -> ProofOnly<Bool> {
  claim result

  before = copy history.settled else return proof_only(true)
  history.end_change(changed, swaps)
  if before == Setup.of(changed) { return proof_only(true) }
  if not history.can_undo() { return proof_only(false) }
  _ = history.undo(edit later)
  proof_only(before.is_that_of(later))
}
