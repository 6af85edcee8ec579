// What the page's controls can ask of the world.
import shading { Vec2 }
import ./brush { Brush }
import ./dabbers { Flow, Key, Stripe }
import ./designs { Design }
import ./hand { Chisel }
import ./readings { TargetStrength }
import ./rigs { Rig }
import ./train { Rows }
import ./world { Speed, World }

part proofs/orders

// The pointer's places run from (0, 0) to (1, 1) across the picture. A slider or a held key gives a
// run of orders that are one change, and changes.stet says when `end_change` follows them.
pub type Order =
  | point(Vec2)
  | press(Vec2)
  | release
  | leave
  | set_running(Bool)
  | set_speed(Speed)
  | set_apprentice(is_working: Bool)
  | keep_sheet(number: Int)
  | let_go_of_sheet
  | pick_up(Brush)
  | set_flow(Flow)
  | set_key(Stripe, Key)
  | set_target(TargetStrength)
  | correct
  | wash_up
  | fresh_ink
  | pick_chisel(Chisel)
  | load_design(Design)
  | load_rig(Rig)
  | add_roller
  | resize_roller(Rows)
  | set_sliding(Bool)
  | remove_roller
  | put_card_away
  | end_change
  | undo

// What an order does to the change that she's making, which is what one Undo takes back.
pub type Role =
  // It leaves the change open, whether it adds to it or has nothing to do with the setup.
  | within
  // It ends the change, and alters nothing itself.
  | ends
  // It ends the change, and is a whole one of its own.
  | whole
  // The same, but its own swaps all the loose rollers for others, as Undo then does too.
  | whole_train
  // It ends the change, and begins one that lasts as long as the hand keeps its grip.
  | grips
  // It ends the change if the hand had a grip. The pointer also leaves the picture on its way to a
  // slider, which ends nothing.
  | lets_go

// An order that `takes_over` first sends away the apprentice, who would otherwise undo her work.
type Manner = takes_over | leaves_him

// This has no `else`, so that a new order has to give both of its answers. A press on the bare wall
// takes over, since a stroke of the brush can start there. No roller is picked while the apprentice
// works, and his switch and Undo see to him themselves.
table Order.meaning(self) -> (Role, Manner) {
  :press(_)                                      => (:grips, :takes_over)
  :point(_)                                      => (:within, :leaves_him)
  :release or :leave                             => (:lets_go, :leaves_him)
  :set_running(_) or :set_speed(_)               => (:within, :leaves_him)
  :keep_sheet(_) or :let_go_of_sheet             => (:within, :leaves_him)
  :pick_up(_) or :pick_chisel(_)                 => (:within, :leaves_him)
  :wash_up or :fresh_ink                         => (:within, :takes_over)
  :set_flow(_) or :set_key(..) or :set_target(_) => (:within, :takes_over)
  :resize_roller(_)                              => (:within, :leaves_him)
  :end_change or :put_card_away                  => (:ends, :leaves_him)
  :correct or :load_design(_) or :add_roller     => (:whole, :takes_over)
  :load_rig(_)                                   => (:whole_train, :takes_over)
  :set_sliding(_) or :remove_roller              => (:whole, :leaves_him)
  :set_apprentice(_) or :undo                    => (:whole, :leaves_him)
}

pub fn Order.role(self) -> Role { @meaning().0 }

// Queues this for the next frame. A large press is slow to re-ink, and quick presses would stall
// the page, so a run of Fresh ink counts as one.
pub fn Order.join(self, edit waiting: List<Order>) {
  if self is :fresh_ink and waiting.last() is some(:fresh_ink) { return }
  waiting.push(self)
}

// Carries this out, and keeps the books on it. These claims are about every order, and those about
// just one are in proofs/orders.stet.
pub fn Order.apply(self, edit world: World) {
  claim world.shop.press.follows((old world).shop.press)

  // Only the chisel, a new picture or Undo changes the plate. The apprentice finishes any picture
  // that it has begun as it stands back.
  claim world.shop.press.has_relief_of((old world).shop.press)
    or (self is :press(_) | :point(_) and world.hand.grip == :carving)
    or self is :load_design(_) | :undo
    or ((old world).apprentice.recutting is not none and not world.apprentice.is_working)

  claim if (old world).is_in_order() { world.is_in_order() }

  // Whoever changes the press, the dabbers or the target has taken over from the apprentice.
  claim if (old world).is_in_order() and world.apprentice.is_working {
    identical(world.shop.press, (old world).shop.press)
      and world.shop.dabbers == (old world).shop.dabbers
      and world.shop.target == (old world).shop.target
  }

  // It only comes back when it's asked to.
  claim if world.apprentice.is_working {
    (old world).apprentice.is_working or self is :set_apprentice(true)
  }

  // Nothing that she does cuts Correct's wait short.
  claim world.shop.wait.lasts_as_long_as((old world).shop.wait)

  // Only she changes the keys or the target.
  claim world.shop.has_desk_of((old world).shop)
    or self is :set_key(..) | :set_target(_) | :correct | :undo

  // What the apprentice has done isn't saved when he's sent away, unless she changes it too.
  claim if (old world).is_in_order() and (old world).apprentice.is_working {
    world.history.unsaved == (old world).history.unsaved
      or self is :press(_) | :load_design(_) | :load_rig(_) | :add_roller | :correct | :undo
  }

  (role, manner) = @meaning()
  (had_grip, job) = (world.hand.grip != :open, world.shop.job())
  if role is :whole | :whole_train | :grips { world.end_change() }
  if manner == :takes_over { world.dismiss_apprentice() }
  @carry_out(edit world)
  world.shop.note_any_new_job(job)
  is_over = match role {
    :within => false
    :ends | :whole | :whole_train => true
    :grips => world.hand.grip == :open
    :lets_go => had_grip
  }

  if is_over { world.end_change(has_other_rollers: role == :whole_train) }
}

// Its claims spare Order.apply's proofs from going through the orders one by one.
fn Order.carry_out(self, edit world: World) {
  claim world.shop.press.follows((old world).shop.press)
  claim world.shop.wait.lasts_as_long_as((old world).shop.wait)
  claim if (old world).is_in_order()
      and (@meaning().1 == :leaves_him or not (old world).apprentice.is_working) {
    world.is_in_order()
  }

  claim world.shop.press.has_relief_of((old world).shop.press)
    or (self is :press(_) | :point(_) and world.hand.grip == :carving)
    or self is :load_design(_) | :undo
    or ((old world).apprentice.recutting is not none and not world.apprentice.is_working)

  match self {
    :point(at) => world.hand.move_to(world.layout.from_picture(at), edit world.shop, world.sight())
    :press(at) => world.hand.press(world.layout.from_picture(at), edit world.shop, world.sight())
    :release => world.hand.grip = :open
    :leave => (world.hand.at, world.hand.grip) = (none, :open)
    :set_running(is_running) => world.is_running = is_running
    :set_speed(speed) => world.speed = speed
    :set_apprentice(is_working) => world.set_apprentice(is_working)
    :keep_sheet(number) => world.gallery.keep(number, world.layout)
    :let_go_of_sheet => world.gallery.let_go()
    :pick_up(brush) => world.hand.brush = brush
    :set_flow(flow) => world.shop.dabbers.flow = flow
    :set_key(stripe, key) => world.shop.dabbers.keys[stripe] = key
    :set_target(target) => world.shop.set_target(target)
    :correct => world.correct()
    :wash_up => world.shop.wash_up()
    :fresh_ink => world.shop.freshen_ink()
    :pick_chisel(chisel) => world.hand.chisel = chisel
    :load_design(design) => world.hand.load_design(design, edit world.shop)
    :load_rig(rig) => world.hand.load_rig(rig, edit world.shop)
    :add_roller => world.hand.add_roller(edit world.shop.press)
    :resize_roller(rows) => world.hand.resize_roller(rows, edit world.shop.press)
    :set_sliding(slides) => world.hand.set_sliding(slides, edit world.shop.press)
    :remove_roller => world.hand.remove_roller(edit world.shop.press)
    :put_card_away => world.hand.pick(none)
    :end_change => {}
    :undo => world.undo()
  }
}
