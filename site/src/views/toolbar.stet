// The controls along the bottom of the page.
import icons { Icon }
import widgets/menus
import ../changes { send }
import ../dabbers
import ../designs { Design }
import ../pots { Pot }
import ../rigs { Rig }
import ../status { Status }
import ./setup_slider { SetupSlider }

pub view Toolbar(status: Status, desk_folds: Bool, edit is_unfolded: Bool, on.help) {
  <div class="toolbar">
    <Motor status={status}/>
    <Inks status={status}/>
    <div class="group spare"><Rollers status={status}/><Plates/></div>
    if desk_folds {
      <button
        class="unfold"
        aria-label="Ink desk"
        aria-expanded={@is_unfolded}
        on.click={@is_unfolded = not @is_unfolded}
      >
        <Icon name={icons.sliders_horizontal}/><span class="spare">"Desk"</span>
      </button>
    }
    <button
      class="icon"
      aria-label="Undo"
      data-tip="Undo the last change to the plate, the train, the dabbers or the target"
      disabled={not status.can_undo}
      on.click={send(:undo)}
    >
      <Icon name={icons.undo_2}/>
    </button>
    <label class="spare" data-tip="Changes the plate, the inks and the train now and then">
      <input
        type="checkbox"
        role="switch"
        checked={status.has_apprentice}
        on.change={send(:set_apprentice(checked))}
      />
      "Apprentice"
    </label>
    <button
      class="icon ghost spare"
      aria-label="Help"
      data-tip="How the press works"
      on.click={on.help()}
    >
      <Icon name={icons.circle_question_mark}/>
    </button>
  </div>
}

view Motor(status: Status) {
  label = if status.is_running { "Stop the press" } else { "Run the press" }

  <div class="group">
    <button
      class="icon primary"
      aria-label={label}
      data-tip={label}
      on.click={send(:set_running(not status.is_running))}
    >
      <Icon name={if status.is_running { icons.pause } else { icons.play }}/>
    </button>
    <input
      type="range"
      aria-label="Speed"
      data-tip="Speed"
      min="1"
      max="16"
      value={status.speed}
      on.input={send(:set_speed(value))}
    />
  </div>
}

view Inks(status: Status) {
  <div class="group spare pots" role="group" aria-label="Inks">
    for pot in Pot.all {
      <button
        class="plain pot"
        style.background-color={pot.swatch}
        aria-label={pot.label}
        aria-pressed={status.brush == :ink(pot)}
        data-tip={pot.label}
        on.click={send(:pick_up(:ink(pot)))}
      ></button>
    }
    <button
      class="plain pot"
      aria-label="Rag"
      aria-pressed={status.brush == :rag}
      data-tip="Wipe with the rag"
      on.click={send(:pick_up(:rag))}
    >
      <Icon name={icons.eraser}/>
    </button>
  </div>
  <div class="group">
    <Icon name={icons.droplet}/>
    <SetupSlider
      aria-label="Ink flow"
      data-tip="How much ink the dabbers put on"
      min="0"
      max={dabbers.most_flow}
      value={status.flow}
      on.input={send(:set_flow(value))}
    />
    <button
      class="icon ghost"
      aria-label="Wash the press"
      data-tip="Wash the press"
      on.click={send(:wash_up)}
    >
      <Icon name={icons.spray_can}/>
    </button>
    <button
      class="fresh"
      aria-label="Fresh ink"
      data-tip="Fresh ink: change the whole press to the dabbers' colors at once"
      on.click={send(:fresh_ink)}
    >
      <Icon name={icons.paint_bucket}/><span>"Fresh ink"</span>
    </button>
  </div>
}

view Rollers(status: Status) {
  <button disabled={not status.has_room} aria-label="Add a roller" on.click={send(:add_roller)}>
    <Icon name={icons.plus}/>"Roller"
  </button>
  <menus.Menu>
    view label() { "Trains" }
    for rig in Rig.all {
      <menus.MenuItem on.click={send(:load_rig(rig))}>{rig.label}</menus.MenuItem>
    }
  </menus.Menu>
}

view Plates() {
  <menus.Menu>
    view label() { "Plates" }
    for design in Design.all {
      <menus.MenuItem on.click={send(:load_design(design))}>{design.label}</menus.MenuItem>
    }
  </menus.Menu>
}
