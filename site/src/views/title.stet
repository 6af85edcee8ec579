// The shop's sign, above the drawing block.
import shading { vec2 }
import ../layout { Layout }
import ./pinned { Pinned }

pub view Title(layout: Layout) {
  <Pinned layout={layout} center={layout.block - vec2(0, 61)} size={vec2(68, 32)}>
    <h1>"Ink " <small>"through the "</small> "Rollers"</h1>
  </Pinned>
}
