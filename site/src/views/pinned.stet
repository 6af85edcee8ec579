// Markup that lies over a place on the stage.
import shading { Vec2 }
import ../layout { Layout }

// A box with this center and size, in the stage's units. Its text is scaled along with the stage.
pub view Pinned(layout: Layout, center: Vec2, size: Vec2, children: view(), ...div) {
  corner = layout.to_picture(center - size / 2) * 100
  extent = size / layout.camera.size * 100
  <div
    class="pinned"
    style.left="{corner.x}%"
    style.top="{corner.y}%"
    style.width="{extent.x}%"
    style.height="{extent.y}%"
    style.--cell="{100 / layout.camera.size.y}cqh"
    ...
  >
    children()
  </div>
}
