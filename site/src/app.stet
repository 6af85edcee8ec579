// The page: a picture of the shop, with labels over it and controls below it.
import widgets/shortcuts
import widgets/tooltips
import ./berth { Berth, Screen }
import ./changes
import ./dabbers
import ./engine
import ./keyboard
import ./marking
import ./orders { Order }
import ./press { Press }
import ./shop { Shop }
import ./status { Status }
import ./views/captions { Captions }
import ./views/chisels { Chisels }
import ./views/help { Help }
import ./views/ink_desk { InkDesk }
import ./views/ledger { Ledger }
import ./views/picture { Picture }
import ./views/roller_card { CornerCard, RollerCard }
import ./views/title { Title }
import ./views/toolbar { Toolbar }
import ./world { World }

// No handler or task goes around the functions that have the claims about these.
claim never uses Press.set_relief except [Order.apply, World.advance, World.new]
claim never uses Press.step except [Shop.step]
claim never uses Press.deliver except [Shop.step]
claim never uses Press.dab except [dabbers.top_up]

// Nor does an order go around the rule for where a change ends.
claim never uses engine.enqueue except [changes.send]

view Page() {
  var listener = shortcuts.Listener()
  var shows_help = false
  var is_roomy = has_room_for_desk()
  var screen = measure_screen()
  var is_unfolded = false
  live shows_desk = (@is_roomy or @is_unfolded) and engine.has_gpu != false
  live card_berth = engine.status.map(seen => Berth.find(seen.layout, @screen))
  live docked = if @card_berth is some(:toolbar) { engine.status?.picked } else { none }

  task watch_window {
    loop {
      await Window.wait_for(["resize"])
      (@is_roomy, @screen) = (has_room_for_desk(), measure_screen())
    }
  }

  // A key that's taken away with its desk isn't told that the pointer or the focus has left.
  task unmark {
    restart on @shows_desk

    marking.clear()
  }

  fn hear(key: KeyEvent) {
    seen = engine.status else return
    order = @listener.press(key, keyboard.commands(seen)) else return
    changes.send_shortcut(order, key)
  }

  <main
    class="dark"
    on.keydown={hear(event)}
    on.keyup={changes.hear_key_up(event)}
    on.focusout={changes.end_hold()}
    on.pointerdown={changes.end_hold()}
  >
    <div class="stage">
      <Picture/>
      if engine.status is some(seen) { <Labels status={seen}/> }
      if engine.status?.picked is some(mount) and @card_berth is some(:corner(area)) {
        <CornerCard mount={mount} area={area}/>
      }
      if engine.has_gpu == false { <p class="alert">"This page needs WebGPU."</p> }
    </div>
    if @shows_desk { <InkDesk folds={not @is_roomy}/> }
    <footer>
      <div class="controls" class.with-card={@docked is not none}>
        if @docked is some(mount) { <RollerCard mount={mount}/> }
        <Controls
          desk_folds={not @is_roomy}
          is_unfolded={edit @is_unfolded}
          on.help={@shows_help = true}
        />
      </div>

      // An unseen copy keeps the footer's height, so that the picture doesn't move under her
      // finger.
      if @docked is not none {
        <div class="stand-in">
          <Controls desk_folds={not @is_roomy} is_unfolded={edit @is_unfolded} on.help={}/>
        </div>
      }
      if @shows_help and engine.status is some(seen) {
        <Help status={seen} on.close={@shows_help = false}/>
      }
    </footer>
    <tooltips.Tooltips/>
  </main>
}

fn has_room_for_desk() -> Bool {
  (width, height) = Window.size()
  width >= 1000 and height >= 600
}

fn measure_screen() -> Screen {
  Screen { width: F32(Window.size().0), has_touch: Window.matches_media("(pointer: coarse)") }
}

view Controls(desk_folds: Bool, edit is_unfolded: Bool, on.help) {
  if engine.status is some(seen) {
    <Toolbar
      status={seen}
      desk_folds={desk_folds}
      is_unfolded={edit @is_unfolded}
      on.help={on.help()}
    />
  }
  if engine.stock is some(stock) { <Ledger stock={stock}/> }
}

view Labels(status: Status) {
  <Title layout={status.layout}/>
  <Chisels status={status}/>
  <Captions status={status}/>
  <p class="hint">
    if engine.has_failed_to_save { <strong>"This browser couldn't save your setup."</strong> }
    {status.hint}
  </p>
}
