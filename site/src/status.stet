// The little that the page's controls and labels need to know of the world.
import shading { Quad }
import ./arranging
import ./brush { Brush }
import ./dabbers { Flow, Keys }
import ./desk { Verdict }
import ./gallery { Print }
import ./hand { Chisel }
import ./hints
import ./layout { Layout, last_peg }
import ./pots { Pot }
import ./readings { Readings, TargetStrength }
import ./train { Mount }
import ./world { Speed, World }

// Why a sheet is hanging where it is.
pub type Reason = latest | drying | wad(size: Int) | best | chosen

pub data Caption {
  number: Int,
  evenness: Int?,
  readings: Readings,
  is_pale: Bool,
  reason: Reason,
  place: Quad,
}

pub data Status {
  layout: Layout,
  is_running: Bool,
  speed: Speed,
  has_apprentice: Bool,
  brush: Brush,
  chisel: Chisel,
  flow: Flow,
  pots: [Pot?; dabbers.count],
  keys: Keys,
  target: TargetStrength,
  verdict: Verdict,
  sheets_to_go: Int,
  picked: Mount?,
  has_room: Bool,
  can_undo: Bool,
  is_over_wheel: Bool,
  hint: Text,
  captions: List<Caption>,
}

pub fn Status.of(world: World) -> Status {
  Status {
    layout: world.layout,
    is_running: world.is_running,
    speed: world.speed,
    has_apprentice: world.apprentice.is_working,
    brush: world.hand.brush,
    chisel: world.hand.chisel,
    flow: world.shop.dabbers.flow,
    pots: world.shop.dabbers.pots,
    keys: world.shop.dabbers.keys,
    target: world.shop.target,
    verdict: world.verdict(),
    sheets_to_go: world.sheets_to_go(),
    picked: world.hand.picked.map(roller => world.shop.press.train.mounts[roller]),
    has_room: arranging.has_room(world.shop.press),
    can_undo: world.history.can_undo(),
    is_over_wheel: world.hand.hit(world.sight()).is_loose_wheel(),
    hint: hints.hint(world),
    captions: captions(world),
  }
}

fn caption(print: Print, reason: Reason, place: Quad) -> Caption {
  sheet = print.sheet
  Caption {
    number: sheet.number,
    evenness: sheet.evenness,
    readings: sheet.readings,
    is_pale: print.is_pale,
    reason,
    place,
  }
}

fn captions(world: World) -> List<Caption> {
  gallery = world.gallery
  var all = List<Caption>()
  for age in 0..min(gallery.prints.size, last_peg + 1) {
    reason: Reason = match age {
      0 => :latest
      layout.last_peg if gallery.wad_size() > 1 => :wad(gallery.wad_size())
      else => :drying
    }

    all.push(caption(gallery.prints[age], reason, world.layout.place(age)))
  }

  if gallery.kept() is some(kept) {
    reason: Reason = if gallery.chosen is none { :best } else { :chosen }
    all.push(caption(kept, reason, world.layout.kept_place()))
  }

  all
}
