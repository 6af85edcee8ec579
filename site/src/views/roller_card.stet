// The controls for the roller that's been picked.
import icons { Icon }
import shading { vec2 }
import ../arranging
import ../engine { send }
import ../layout { Layout }
import ../pose
import ../stage
import ../stamp
import ../train { Mount }
import ./setup_slider { SetupSlider }

// The card stays beside the frame, where there's never a wheel. The style sheet picks the side.
pub view RollerCard(mount: Mount, layout: Layout) {
  slide = stage.lane_step * pose.reach
  left = layout.to_picture(stage.from_train(vec2(train.frame_left, 0)) - slide).x
  right = layout.to_picture(stage.from_train(vec2(train.frame_right, 0)) + slide).x

  <section
    class="roller-card"
    aria-label="The picked roller"
    style.--room-left="{left * 100}%"
    style.--room-right="{(1 - right) * 100}%"
  >
    <label>
      <span>"Size " <small>{size_in_stamps(mount)}</small></span>
      <SetupSlider
        aria-label="Size"
        min={train.fewest_rows}
        max={arranging.most_rows}
        value={mount.rows}
        on.input={send(:resize_roller(value))}
      />
    </label>
    <div class="group">
      <label>
        <input
          type="checkbox"
          role="switch"
          checked={mount.slides}
          on.change={send(:set_sliding(checked))}
        />
        "Slides"
      </label>
      <button class="small ghost end" on.click={send(:remove_roller)}>
        <Icon name={icons.trash_2}/>"Take out"
      </button>
    </div>
  </section>
}

// A ghost falls one roller's length after its stamp, so this is the measure that matters.
fn size_in_stamps(mount: Mount) -> Text {
  "{(F64(mount.rows) / stamp.width).to_fixed(2)} stamps around"
}
