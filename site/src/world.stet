// The shop as it runs in real time. Nothing here needs a GPU, so it outlasts the loss of one.
import ./apprentice { Apprentice }
import ./barrel
import ./desk { Verdict }
import ./gallery { Gallery }
import ./hand { Hand, Sight }
import ./history { History }
import ./layout { Layout }
import ./setup { Setup }
import ./sheet { Sheet }
import ./shop { Shop }
import ./stage
import ./train { plate_rows }

// At a speed of 4, a sheet takes four seconds.
pub type Speed = Int where 1 <= it <= 16
const rows_per_second_at_slowest = 12

// A finished sheet rides this far on the belt before it's lifted off.
const lift_off_row = 44

// `leaving` is a finished sheet that's still on the belt. `fraction` is how far the press is on its
// way to its next step.
pub data World {
  shop: Shop,
  gallery: Gallery = Gallery(),
  layout: Layout = Layout(2),
  apprentice: Apprentice = Apprentice {},
  hand: Hand = Hand {},
  history: History = History(),
  leaving: Sheet? = none,
  fraction: F32 = 0,
  is_running: Bool = true,
  speed: Speed = 4,
}

// Whether the press is being worked by the apprentice or by someone else, and not by both at once,
// and any roller that's picked is a loose one that's still in the train.
pub spec fn World.is_in_order(self) -> Bool {
  if @apprentice.is_working {
    @hand.grip == :open and @hand.picked is none and @history.settled is none
  } else {
    @apprentice.recutting is none and @hand.picks_within(@shop)
  }
}

// The press has already been running for a while, so there's something to see at once. It has
// the `saved` setup if that can run, and otherwise the apprentice's.
pub fn World.new(saved: Setup? = none) -> World {
  claim result.is_in_order() and result.history.unsaved is none
  claim if saved is some(setup) and train.is_workable(setup.mounts) {
    setup.is_that_of(result.shop) and not result.apprentice.is_working
  } else {
    result.apprentice.is_working
  }

  var world = if saved?.open_shop() is some(shop) {
    World { shop, apprentice: Apprentice { is_working: false } }
  } else {
    World { shop: Shop(apprentice.rig_round[0], apprentice.design_round[0]) }
  }

  for _ in 0..7 * plate_rows { world.step() }
  world.gallery.advance(1)
  world.end_change()
  world
}

// `aspect` is the picture's width over its height.
pub fn World.resize(edit self, aspect: F32) { @layout = Layout(aspect) }

// Ends the change that the printer has been making to the setup, if there's one.
pub fn World.end_change(edit self, has_other_rollers: Bool = false) {
  claim identical(self, World { ..old self, history: @history })
  claim if @apprentice.is_working { identical(@history, old @history) }

  if not @apprentice.is_working { @history.end_change(@shop, has_other_rollers) }
}

pub fn World.set_apprentice(edit self, is_working: Bool) {
  if is_working {
    @history.hand_over()
    @apprentice.is_working = true
  } else {
    @dismiss_apprentice()
  }

  // The apprentice may change the train, and then the picked roller would be another one.
  @hand.pick(none)
}

// What the apprentice leaves is where her next change starts from.
pub fn World.dismiss_apprentice(edit self) {
  claim if old @is_in_order() { @is_in_order() and not @apprentice.is_working }

  if not @apprentice.is_working { return }
  @apprentice.dismiss(edit @shop)
  @end_change()
}

pub fn World.undo(edit self) {
  claim if old @is_in_order() { @is_in_order() }

  if not @history.can_undo() { return }

  // Any recutting is dropped, since finishing it would wipe cells that are to stay raised.
  @apprentice = Apprentice { is_working: false }
  keeps_numbers = @history.undo(edit @shop)
  @hand.pick(if keeps_numbers { @hand.picked } else { none })
}

pub fn World.advance(edit self, seconds: F32) {
  claim @shop.press.follows(old @shop.press) and identical(@history, old @history)

  // Not even the apprentice changes the keys or the target.
  claim @shop.has_desk_of(old @shop)

  // Nor does he cut Correct's wait short.
  claim @shop.wait.lasts_as_long_as(old @shop.wait)

  // Nothing that someone has set up changes by itself, once the apprentice has stood back.
  claim @apprentice.is_working == old @apprentice.is_working
  claim if old @is_in_order() {
    @is_in_order() and (@apprentice.is_working or @shop.has_setup_of(old @shop))
  }

  @gallery.advance(seconds)
  if @is_running {
    @fraction += seconds * F32(@speed * rows_per_second_at_slowest)
  }

  while @fraction >= 1 {
    invariant @shop.wait.lasts_as_long_as(old @shop.wait)

    @fraction -= 1
    @step()
    if @hand.grip == :brushing { @hand.hold(edit @shop, @sight()) }
  }
}

fn World.step(edit self) {
  claim @shop.wait.lasts_as_long_as(old @shop.wait)
  claim @shop.press.follows(old @shop.press) and identical(@history, old @history)
  claim @apprentice.is_working == old @apprentice.is_working
  claim if old @is_in_order() {
    @is_in_order() and (@apprentice.is_working or @shop.has_setup_of(old @shop))
  }

  row = @shop.press.printing_row()
  if @shop.step() is some(sheet) { @leaving = sheet }
  job = @shop.job()
  @apprentice.step(edit @shop, row)
  @shop.note_any_new_job(job)
  if @shop.press.printing_row() == lift_off_row and @leaving.take() is some(sheet) {
    from = stage.on_belt(plate_rows + lift_off_row)
    @gallery.hang(sheet, @shop.edition(), @shop.target, from, @layout)
  }
}

// How many more sheets must hang before the ink has settled.
pub fn World.sheets_to_go(self) -> Int {
  @shop.wait.sheets_to_go(@gallery.prints.first()?.sheet.number else 0)
}

pub fn World.verdict(self) -> Verdict {
  // More flow is only suggested where it can reach the paper.
  claim if result is :needs_flow(_) { @shop.press.train.is_turning(train.duct) }

  latest = @gallery.prints.first() else return :nothing_to_read
  is_linked = @shop.press.train.is_turning(train.duct)
  desk.verdict(latest.sheet.readings, @shop.dabbers, @shop.target, is_linked)
}

// Correcting before the ink has settled would make it swing.
pub fn World.correct(edit self) {
  claim if old @sheets_to_go() > 0 { identical(self, old self) }

  if @sheets_to_go() == 0 and @gallery.prints.first() is some(latest) {
    desk.correct(edit @shop, latest.sheet.readings)
  }
}

// How many rows of the sheet in the press have passed under the plate.
pub fn World.travel(self) -> F32 { F32(@shop.press.printing_row()) + @fraction }

pub fn World.sight(self) -> Sight {
  Sight { barrels: barrel.barrels(@shop.press, min(@fraction, 1.0)), layout: @layout }
}

pub fn World.sheets_in_sight(self) -> List<Sheet> {
  var sheets = @gallery.on_show(@layout).map(((sheet, _)) => sheet)
  if @leaving is some(sheet) { sheets.push(sheet) }
  sheets
}
