// The controls along the bottom of the page.
import icons { Icon }
import ../engine { send }
import ../status { Status }

pub view Toolbar(status: Status) {
  <div class="toolbar">
    <Motor status={status}/>
  </div>
}

view Motor(status: Status) {
  label = if status.is_running { "Stop the press" } else { "Run the press" }

  <div class="group">
    <button
      class="icon primary"
      aria-label={label}
      data-tip={label}
      on.click={send(:set_running(not status.is_running))}
    >
      <Icon name={if status.is_running { icons.pause } else { icons.play }}/>
    </button>
    <input
      type="range"
      aria-label="Speed"
      data-tip="Speed"
      min="1"
      max="16"
      value={status.speed}
      on.input={send(:set_speed(value))}
    />
  </div>
}
