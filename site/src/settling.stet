// Correct's wait. Ink is slow to settle after an upset, so this counts the sheets still to go.
import ./dabbers { Dabbers, Flow, Keys }
import ./pots { Pot }
import ./press { Press }
import ./train { Mount }

// What starts a wait, and for how many whole sheets. Even the ready-made train that's already there
// is inked afresh as it's loaded. A washed press has to fill with ink from the top roller down.
pub table Upset    | sheets: Int {
  new_job          | 10
  ready_made_train | 10
  fresh_ink        | 10
  wash             | 30
}

// All that upsets the ink by changing: the plate, which `recuts` stands for, the train and the
// dabbers. That's the setup without its target, which has no effect on the ink.
pub data Job {
  recuts: Int,
  mounts: List<Mount>,
  pots: [Pot?; dabbers.count],
  flow: Flow,
  keys: Keys,
}

pub fn Job.of(press: Press, feed: Dabbers) -> Job {
  Job {
    recuts: press.recuts,
    mounts: press.train.mounts,
    pots: feed.pots,
    flow: feed.flow,
    keys: feed.keys,
  }
}

// A wait for this many whole `sheets`, which ends when the one numbered `last` has hung.
pub type Wait { sheets: Int, last: Int } where sheets > 0 and last > 0

// A new press has a new job.
pub fn Wait.new() -> Wait {
  Wait { sheets: Upset.new_job.sheets, last: Upset.new_job.sheets }
}

// Starts the wait for an upset, unless the one that's under way ends no sooner. The press has
// finished `printed` sheets, and one that it's partway through doesn't count.
pub fn Wait.start(edit self, upset: Upset, printed: Int, press: Press) {
  claim @lasts_as_long_as(old self)

  is_partly_printed = press.printing_row() > 0
  last = printed + Int(is_partly_printed) + upset.sheets
  if last > @last { self = Wait { sheets: upset.sheets, last } }
}

// `hung` is the number of the latest sheet to hang.
pub fn Wait.sheets_to_go(self, hung: Int) -> Int { (@last - hung).clamp(0, @sheets) }

// Whether Correct is disabled until thirty sheets have hung that are printed wholly from now on.
pub spec fn Wait.awaits_thirty_sheets(self, printed: Int, press: Press) -> Bool {
  every hung: Int {
    whole_sheets = hung - printed - Int(press.printing_row() > 0)
    if hung >= 0 and whole_sheets < 30 { @sheets_to_go(hung) > 0 }
  }
}

// Whether Correct is enabled no sooner than it would have been. Each claim that a wait is never cut
// short says so by this.
pub spec fn Wait.lasts_as_long_as(self, before: Wait) -> Bool {
  // This is the same thing in a form that's quicker to prove.
  claim result == (@last >= before.last)

  every hung: Int {
    if hung >= 0 and before.sheets_to_go(hung) > 0 { @sheets_to_go(hung) > 0 }
  }
}
