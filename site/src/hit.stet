// Works out what the pointer hits at a place in the picture.
import shading { Vec2, vec2 }
import ./arranging
import ./barrel { Barrel }
import ./dabbers
import ./layout { Layout }
import ./shapes
import ./stage

// A place on a roller's skin is a row and a lane, neither of which need be whole.
pub type Hit =
  | nothing
  | dabber(Size)
  | wheel(roller: Size)
  | skin(roller: Size, row: F32, lane: F32)
  | block
  | rag

// The barrels are in the order that they're drawn, so the last one that's hit is the one in sight.
pub fn Hit.at(at: Vec2, barrels: [Barrel], layout: Layout) -> Hit {
  for dabber in 0..dabbers.count {
    foot = stage.dabber_foot(dabber)
    if shapes.stroke(at, foot - vec2(0, 6), foot - vec2(0, 20), 5.5) < 0 { return :dabber(dabber) }
  }

  if barrels.last_where(barrel => barrel.outside(at) < 0) is some(barrel) {
    if barrel.outside_wheel(at) < 0 { return :wheel(barrel.roller) }
    skin = barrel.skin_at(at)
    return :skin(barrel.roller, skin.row, skin.lane)
  }

  if shapes.rounded_box(at, layout.block, layout.block_half_size(), 0) < 0 { return :block }
  if shapes.rounded_box(at, layout.rag, layout.rag_half_size(), 4) < 0 { return :rag }
  :nothing
}

// Whether this is the wheel of a roller that can be dragged.
pub fn Hit.is_loose_wheel(self) -> Bool {
  self is :wheel(roller) and not arranging.is_bolted(roller)
}
