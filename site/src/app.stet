// The page: a picture of the shop, with labels over it and controls below it.
import widgets/tooltips
import ./engine
import ./views/captions { Captions }
import ./views/chisels { Chisels }
import ./views/ledger { Ledger }
import ./views/picture { Picture }
import ./views/roller_card { RollerCard }
import ./views/toolbar { Toolbar }

view Page() {
  <main class="dark">
    <div class="stage">
      <Picture/>
      if engine.status is some(status) {
        <Captions status={status}/>
        <Chisels status={status}/>
        <p class="hint">{status.hint}</p>
        if status.picked is some(mount) { <RollerCard mount={mount}/> }
      }
      if engine.has_gpu == false { <p class="alert">"This page needs WebGPU."</p> }
    </div>
    <footer>
      if engine.status is some(status) { <Toolbar status={status}/> }
      if engine.stock is some(stock) { <Ledger stock={stock}/> }
    </footer>
    <tooltips.Tooltips/>
  </main>
}
