// The controls for the roller that's been picked.
import icons { Icon }
import ../arranging
import ../berth { Berth }
import ../changes { send }
import ../engine
import ../stamp
import ../train { Mount }
import ../viewport
import ./setup_slider { SetupSlider }

live place = engine.status.map(
  seen => Berth.find(seen.layout, F32(viewport.screen.width), viewport.screen.has_touch)
)

// The picked roller, if its card has to go in the toolbar.
pub live docked = if @place is some(:toolbar) { engine.status?.picked } else { none }

// The card as it lies on the picture, if it does. It keeps within its area.
pub view CornerCard() {
  if engine.status?.picked is some(mount) and @place is some(:corner(area)) {
    <RollerCard
      mount={mount}
      style.left="{area.top_left.x}px"
      style.bottom="calc(100% - {area.bottom_right.y}px)"
      style.width="{area.size().x}px"
      style.max-height="{area.size().y}px"
    />
  }
}

pub view RollerCard(mount: Mount, ...section) {
  <section class="roller-card" aria-label="The picked roller" ...>
    <label>
      <span>"Size " <small>{size_in_stamps(mount)}</small></span>
      <SetupSlider
        aria-label="Size"
        min={train.fewest_rows}
        max={arranging.most_rows}
        value={mount.rows}
        on.input={send(:resize_roller(value))}
      />
    </label>
    <div class="group">
      <label>
        <input
          type="checkbox"
          role="switch"
          checked={mount.slides}
          on.change={send(:set_sliding(checked))}
        />
        "Slides"
      </label>
      <button class="small ghost end" on.click={send(:remove_roller)}>
        <Icon name={icons.trash_2}/>"Take out"
      </button>
      <button
        class="small icon put-away"
        aria-label="Put the card away"
        on.click={send(:put_card_away)}
      >
        <Icon name={icons.x}/>
      </button>
    </div>
  </section>
}

// A ghost falls one roller's length after its stamp, so this is the measure that matters.
fn size_in_stamps(mount: Mount) -> Text {
  "{(F64(mount.rows) / stamp.width).to_fixed(2)} stamps around"
}
