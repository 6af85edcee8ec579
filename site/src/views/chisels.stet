// The choice between cutting the plate away and raising it, which hangs under the drawing block.
import shading { vec2 }
import ../changes { send }
import ../hand { Chisel }
import ../status { Status }
import ./pinned { Pinned }

pub view Chisels(status: Status) {
  block = status.layout.block_half_size()

  <Pinned
    layout={status.layout}
    center={status.layout.block + vec2(0, block.y + 9)}
    size={vec2(block.x * 2, 11)}
  >
    <div class="chisels" role="group" aria-label="Drawing on the plate">
      for chisel in Chisel.all {
        <button aria-pressed={status.chisel == chisel} on.click={send(:pick_chisel(chisel))}>
          {chisel.label}
        </button>
      }
    </div>
  </Pinned>
}
