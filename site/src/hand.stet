// Her hand, with its tools and the roller that it has picked. What a press of the pointer does
// depends on what it lands on.
import shading { Vec2 }
import ./arranging
import ./barrel { Barrel }
import ./brush { Brush }
import ./designs { Design }
import ./fitting
import ./hit { Hit }
import ./layout { Layout }
import ./press { Press }
import ./resizing { Obstacle }
import ./rigs { Rig }
import ./shapes
import ./shop { Shop }
import ./stage
import ./stamp
import ./train { Rows }

// A quick stroke is filled in with touches this far apart.
const touch_spacing: F32 = 1.5

// A press on a wheel is only a click until the pointer has gone this far.
const click_slack: F32 = 2

pub table Chisel | label: Str {
  cut            | "Cut"
  raise          | "Raise"
}

// This is in cells of the stamp.
pub const chisel_radius: F32 = 1.9

// What the pointer has been doing since it was pressed.
pub type Grip =
  | open
  | brushing
  | carving
  | picking(from: Vec2)
  | moving(offset: Vec2, avoided_lock: Bool)

// `at` is none while the pointer is off the picture. `picked` is the roller that's being worked on,
// and `stopped_by` is what has just kept it from the size that was asked for.
pub data Hand {
  at: Vec2? = none,
  grip: Grip = :open,
  brush: Brush = :ink(:rose),
  chisel: Chisel = :cut,
  picked: Size? = none,
  stopped_by: Obstacle? = none,
}

pub spec fn Hand.picks_within(self, shop: Shop) -> Bool {
  if @picked is some(roller) { train.duct < roller < shop.press.train.mounts.size }
}

// What can be seen of the shop, for the hand to aim at.
pub data Sight { barrels: List<Barrel>, layout: Layout }

pub fn Hand.hit(self, sight: Sight) -> Hit {
  Hit.at(@at else return :nothing, sight.barrels, sight.layout)
}

pub fn Hand.press(edit self, at: Vec2, edit shop: Shop, sight: Sight) {
  claim shop.press.follows((old shop).press)
    and (@grip == :carving or shop.press.has_relief_of((old shop).press))
  claim if @hit(sight) == :rag { shop.wait.awaits_thirty_sheets(shop.printed, shop.press) }

  @at = at
  @pick(none)
  match @hit(sight) {
    :wheel(roller) if not arranging.is_bolted(roller) => (@picked, @grip) = (roller, :picking(at))
    :dabber(dabber) => shop.dabbers.pots[dabber] = if @brush is :ink(pot) { pot } else { none }
    :block => @grip = :carving
    :rag => shop.wash_up()
    :skin(..) | :wheel(_) | :nothing => @grip = :brushing
  }

  if @grip is :brushing | :carving { @move_to(at, edit shop, sight) }
}

pub fn Hand.move_to(edit self, to: Vec2, edit shop: Shop, sight: Sight) {
  claim shop.press.follows((old shop).press)
    and (@grip == :carving or shop.press.has_relief_of((old shop).press))

  match @grip {
    :open => {}
    :brushing => @sweep_to(to, edit shop, sight)
    :carving => @carve_to(to, edit shop, sight.layout)
    :picking(from) => if @picked is some(roller) and (to - from).length() > click_slack {
      axle = fitting.center(shop.press.train.mounts[roller])
      @grip = drag(edit shop, roller, to, axle - stage.to_train(from))
    }
    :moving(offset, _) => if @picked is some(roller) { @grip = drag(edit shop, roller, to, offset) }
  }

  @at = to

  // The advice about a size gives way once the pointer has gone on to other work.
  if @grip != :open or @hit(sight) is not :nothing | :wheel(_) { @stopped_by = none }
}

// `offset` is the way from the pointer to the roller's axle, in the train's units.
fn drag(edit shop: Shop, roller: Size, to: Vec2, offset: Vec2) -> Grip {
  wanted = fitting.moved(shop.press.train.mounts[roller], stage.to_train(to) + offset)
  :moving(offset, arranging.refit(edit shop.press, roller, wanted))
}

fn Hand.sweep_to(edit self, to: Vec2, edit shop: Shop, sight: Sight) {
  claim shop.press.follows_uncut((old shop).press)

  from = @at else to
  touches = ((to - from).length() / touch_spacing).to_int_clamped(1, 400)
  for touch in 1..=touches {
    @at = from.mix(to, F32(touch) / F32(touches))
    @hold(edit shop, sight)
  }
}

fn Hand.carve_to(self, to: Vec2, edit shop: Shop, layout: Layout) {
  claim shop.press.follows((old shop).press)

  (start, end) = (layout.to_stamp(@at else to), layout.to_stamp(to))
  stamp.carve(edit shop.press, cell => if shapes.stroke(cell, start, end, chisel_radius) < 0 {
    @chisel == :raise
  } else {
    none
  })
}

// Picks another roller, or none, and lets go of any that was being moved.
pub fn Hand.pick(edit self, roller: Size?) { (@picked, @grip, @stopped_by) = (roller, :open, none) }

// A brush that's held still goes on working, and leaves a stripe as the roller turns under it.
pub fn Hand.hold(self, edit shop: Shop, sight: Sight) {
  claim shop.press.follows_uncut((old shop).press)

  if @grip == :brushing and @hit(sight) is :skin(roller, row, lane) {
    @brush.touch(edit shop.press, roller, row, lane)
  }
}

// ## Work that's asked for by a menu, a button or the roller's card

// She's given the chisel that has something to work on.
pub fn Hand.load_design(edit self, design: Design, edit shop: Shop) {
  shop.load_design(design)
  @chisel = if design == :blank { :raise } else { :cut }
}

pub fn Hand.load_rig(edit self, rig: Rig, edit shop: Shop) {
  shop.load_rig(rig)
  @pick(none)
}

pub fn Hand.add_roller(edit self, edit press: Press) { @pick(arranging.add(edit press)) }

pub fn Hand.resize_roller(edit self, rows: Rows, edit press: Press) {
  if @picked is some(roller) { @stopped_by = arranging.resize(edit press, roller, rows) }
}

pub fn Hand.set_sliding(self, slides: Bool, edit press: Press) {
  if @picked is some(roller) { arranging.set_sliding(edit press, roller, slides) }
}

pub fn Hand.remove_roller(edit self, edit press: Press) {
  arranging.remove(edit press, @picked else return)
  @pick(none)
}
