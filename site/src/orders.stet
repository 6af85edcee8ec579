// What the page's controls can ask of the world.
import shading { Vec2 }
import ./arranging
import ./brush { Brush }
import ./dabbers { Flow, Key, Stripe }
import ./designs { Design }
import ./hand { Chisel, Grip }
import ./readings { TargetStrength }
import ./rigs { Rig }
import ./train { Rows }
import ./world { Speed, World }

// The pointer's places run from (0, 0) to (1, 1) across the picture. `set_flow`, `set_key`,
// `set_target` and `resize_roller` come from sliders and held keys, and a run of them is one
// change, which `release_slider` ends.
pub type Order =
  | point(Vec2)
  | press(Vec2)
  | release
  | leave
  | set_running(Bool)
  | set_speed(Speed)
  | set_apprentice(is_working: Bool)
  | keep_sheet(number: Int)
  | let_go_of_sheet
  | pick_up(Brush)
  | set_flow(Flow)
  | set_key(Stripe, Key)
  | set_target(TargetStrength)
  | correct
  | wash_up
  | fresh_ink
  | pick_chisel(Chisel)
  | load_design(Design)
  | load_rig(Rig)
  | add_roller
  | resize_roller(Rows)
  | set_sliding(Bool)
  | remove_roller
  | put_card_away
  | release_slider
  | undo

// Queues this for the next frame. A large press is slow to re-ink, and quick presses would stall
// the page, so a run of Fresh ink counts as one.
pub fn Order.join(self, edit waiting: List<Order>) {
  if self is :fresh_ink and waiting.last() is some(:fresh_ink) { return }
  waiting.push(self)
}

pub fn Order.apply(self, edit world: World) {
  claim world.shop.press.follows((old world).shop.press)

  // Only the chisel, a new picture or Undo changes the plate. The apprentice finishes any picture
  // that it has begun as it stands back.
  claim world.shop.press.has_relief_of((old world).shop.press)
    or (self is :press(_) | :point(_) and world.hand.grip == :carving)
    or self is :load_design(_) | :undo
    or ((old world).apprentice.recutting is not none and not world.apprentice.is_working)

  claim if (old world).is_in_order() { world.is_in_order() }

  // Whoever changes the press, the dabbers or the target has taken over from the apprentice.
  claim if (old world).is_in_order() and world.apprentice.is_working {
    identical(world.shop.press, (old world).shop.press)
      and world.shop.dabbers == (old world).shop.dabbers
      and world.shop.target == (old world).shop.target
  }

  // It only comes back when it's asked to.
  claim if world.apprentice.is_working {
    (old world).apprentice.is_working or self is :set_apprentice(true)
  }

  // Resizing a roller never breaks a touch, and moves no other.
  claim if self is :resize_roller(_) and (old world).hand.picked is some(roller) {
    train.is_refitted_in_touch(
      (old world).shop.press.train.mounts,
      world.shop.press.train.mounts,
      roller,
    )
  }

  // Turning a key or the target moves no ink, but for any that the apprentice cuts off as he goes.
  claim if self is :set_key(..) | :set_target(_) | :correct
      and (old world).apprentice.recutting is none {
    identical(world.shop.press, (old world).shop.press)
  }

  // Fresh ink changes no sheet. It leaves the setup alone, but for any picture that the apprentice
  // finishes as he goes, and gives Undo and the browser nothing.
  claim if self is :fresh_ink {
    world.shop.press.sheet == (old world).shop.press.sheet
      and identical(world.gallery, (old world).gallery)
      and identical(world.leaving, (old world).leaving)
      and ((old world).apprentice.recutting is not none
        or world.shop.has_setup_of((old world).shop))
      and ((old world).apprentice.is_working or identical(world.history, (old world).history))
  }

  // After a wash, Correct waits for thirty whole sheets, and nothing that she does cuts that short.
  claim if self is :wash_up {
    world.shop.wait.awaits_thirty_sheets(world.shop.printed, world.shop.press)
  }

  claim world.shop.wait.lasts_as_long_as((old world).shop.wait)

  // Only she changes the keys or the target.
  claim world.shop.has_desk_of((old world).shop)
    or self is :set_key(..) | :set_target(_) | :correct | :undo

  // Undo puts no ink back, and sends the apprentice away.
  claim if self is :undo { world.shop.press.dabbed == (old world).shop.press.dabbed }
  claim if self is :undo and (old world).history.can_undo() { not world.apprentice.is_working }

  // What the apprentice has done isn't saved when he's sent away, unless she changes it too.
  claim if (old world).is_in_order() and (old world).apprentice.is_working {
    world.history.unsaved == (old world).history.unsaved
      or self is :press(_) | :load_design(_) | :load_rig(_) | :add_roller | :correct | :undo
  }

  (grip_before, job) = (world.hand.grip, world.shop.job())
  if @begins_change() { world.end_change() }
  if @takes_over() { world.dismiss_apprentice() }
  match self {
    :point(at) => world.hand.move_to(world.layout.from_picture(at), edit world.shop, world.sight())
    :press(at) => world.hand.press(world.layout.from_picture(at), edit world.shop, world.sight())
    :release => world.hand.grip = :open
    :leave => (world.hand.at, world.hand.grip) = (none, :open)
    :set_running(is_running) => world.is_running = is_running
    :set_speed(speed) => world.speed = speed
    :set_apprentice(is_working) => {
      if is_working {
        world.history.hand_over()
        world.apprentice.is_working = true
      } else {
        world.dismiss_apprentice()
      }

      // The apprentice may change the train, and then the picked roller would be another one.
      world.hand.pick(none)
    }
    :keep_sheet(number) => world.gallery.keep(number, world.layout)
    :let_go_of_sheet => world.gallery.let_go()
    :pick_up(brush) => world.hand.brush = brush
    :set_flow(flow) => world.shop.dabbers.flow = flow
    :set_key(stripe, key) => world.shop.dabbers.keys[stripe] = key
    :set_target(target) => world.shop.set_target(target)
    :correct => world.correct()
    :wash_up => world.shop.wash_up()
    :fresh_ink => world.shop.freshen_ink()
    :pick_chisel(chisel) => world.hand.chisel = chisel
    :load_design(design) => {
      world.shop.load_design(design)
      world.hand.chisel = if design == :blank { :raise } else { :cut }
    }
    :load_rig(rig) => {
      world.shop.load_rig(rig)
      world.hand.pick(none)
    }
    :add_roller => world.hand.pick(arranging.add(edit world.shop.press))
    :resize_roller(rows) => if world.hand.picked is some(roller) {
      world.hand.stopped_by = arranging.resize(edit world.shop.press, roller, rows)
    }
    :set_sliding(slides) => if world.hand.picked is some(roller) {
      arranging.set_sliding(edit world.shop.press, roller, slides)
    }
    :remove_roller => if world.hand.picked is some(roller) {
      arranging.remove(edit world.shop.press, roller)
      world.hand.pick(none)
    }
    :put_card_away => world.hand.pick(none)
    :release_slider => {}
    :undo => world.undo()
  }

  // The rest leaves this as it is, so it's quicker to prove here.
  prove if (old world).is_in_order() { world.is_in_order() }
  world.shop.note_any_new_job(job)
  if @ends_change(grip_before, world.hand.grip) {
    world.end_change(has_other_rollers: self is :load_rig(_))
  }
}

// Whether this is a click, a key or a menu pick that may alter the setup, or begin or end a stroke.
fn Order.begins_change(self) -> Bool {
  match self {
    :press(_) | :set_apprentice(_) | :load_design(_) | :load_rig(_) | :undo => true
    :add_roller | :set_sliding(_) | :remove_roller | :put_card_away | :correct => true
    :point(_) | :release | :leave | :set_flow(_) | :resize_roller(_) | :release_slider => false
    :set_running(_) | :set_speed(_) | :keep_sheet(_) | :let_go_of_sheet => false
    :pick_up(_) | :pick_chisel(_) | :wash_up | :fresh_ink | :set_key(..) | :set_target(_) => false
  }
}

// Whether this ends the change that a held key is making.
pub fn Order.interrupts_key(self) -> Bool { @begins_change() or self is :release_slider }

// A stroke or a drag is one change until it's let go. The pointer also leaves the picture on its
// way to a slider, which ends nothing.
fn Order.ends_change(self, grip_before: Grip, grip: Grip) -> Bool {
  match self {
    :press(_) => grip == :open
    :release | :leave => grip_before != :open
    :release_slider => true
    else => @begins_change()
  }
}

// Whether someone is taking over from the apprentice, who would otherwise undo their work. A press
// on the bare wall counts, since a stroke of the brush can start there.
fn Order.takes_over(self) -> Bool {
  self is :press(_) | :set_flow(_) | :wash_up | :load_design(_) | :load_rig(_) | :add_roller
    or self is :set_key(..) | :set_target(_) | :correct | :fresh_ink
}
