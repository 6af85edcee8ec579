// The toolbar and the ledger, which share their room with the roller's card if that has no corner.
import ../engine
import ../viewport
import ./help { Help }
import ./ledger { Ledger }
import ./roller_card { RollerCard }
import ./toolbar { Toolbar }

// `is_unfolded` is about the desk, whose button is here.
pub view Footer(edit is_unfolded: Bool) {
  var shows_help = false

  <footer>
    <div class="controls" class.with-card={roller_card.docked is not none}>
      if roller_card.docked is some(mount) { <RollerCard mount={mount}/> }
      <Controls is_unfolded={edit @is_unfolded} on.help={@shows_help = true}/>
    </div>

    // An unseen copy keeps the footer's height, so that the picture doesn't move under her finger.
    if roller_card.docked is not none {
      <div class="stand-in"><Controls is_unfolded={edit @is_unfolded} on.help={}/></div>
    }
    if @shows_help and engine.status is some(seen) {
      <Help status={seen} on.close={@shows_help = false}/>
    }
  </footer>
}

view Controls(edit is_unfolded: Bool, on.help) {
  if engine.status is some(seen) {
    <Toolbar
      status={seen}
      desk_folds={viewport.is_small}
      is_unfolded={edit @is_unfolded}
      on.help={on.help()}
    />
  }
  if engine.stock is some(stock) { <Ledger stock={stock}/> }
}
