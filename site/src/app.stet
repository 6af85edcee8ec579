// The page: a picture of the shop, with labels over it and controls below it.
import widgets/tooltips
import ./changes
import ./dabbers
import ./engine
import ./keyboard
import ./marking
import ./orders { Order }
import ./press { Press }
import ./shop { Shop }
import ./status { Status }
import ./viewport
import ./views/captions { Captions }
import ./views/chisels { Chisels }
import ./views/footer { Footer }
import ./views/ink_desk { InkDesk }
import ./views/picture { Picture }
import ./views/roller_card { CornerCard }
import ./views/title { Title }
import ./world { World }

// No handler or task goes around the functions that have the claims about these.
claim never uses Press.set_relief except [Order.apply, World.advance, World.new]
claim never uses Press.step except [Shop.step]
claim never uses Press.deliver except [Shop.step]
claim never uses Press.dab except [dabbers.top_up]

// Nor does an order go around the rule for where a change ends.
claim never uses engine.enqueue except [changes.send]

view Page() {
  var is_unfolded = false
  live shows_desk = (not viewport.is_small or @is_unfolded) and engine.has_gpu != false

  // A key that's taken away with its desk isn't told that the pointer or the focus has left.
  task unmark {
    restart on @shows_desk

    marking.clear()
  }

  <main
    class="dark"
    class.small-window={viewport.is_small}
    on.keydown={keyboard.hear(event)}
    on.keyup={changes.hear_key_up(event)}
    on.focusout={changes.end_hold()}
    on.pointerdown={changes.end_hold()}
  >
    <div class="stage">
      <Picture/>
      if engine.status is some(seen) { <Labels status={seen}/> }
      <CornerCard/>
      if engine.has_gpu == false { <p class="alert">"This page needs WebGPU."</p> }
    </div>
    if @shows_desk { <InkDesk folds={viewport.is_small}/> }
    <Footer is_unfolded={edit @is_unfolded}/>
    <tooltips.Tooltips/>
  </main>
}

view Labels(status: Status) {
  <Title layout={status.layout}/>
  <Chisels status={status}/>
  <Captions status={status}/>
  <p class="hint">
    if engine.has_failed_to_save { <strong>"This browser couldn't save your setup."</strong> }
    {status.hint}
  </p>
}
