// Ready-made trains, each of which links the duct roller to the plate.
import math { pi }
import ./fitting
import ./train { Mount, Rows, duct_mount, plate_mount }

pub table Rig | label: Str {
  classic     | "Classic: four rollers in a chain"
  haunted     | "Haunted: few rollers, strong ghosts"
  stripes     | "Stripes: nothing slides"
  grand       | "Grand: three rollers on the plate"
  bare        | "Bare: build your own"
}

// The rollers to add to the two that are bolted in.
pub fn Rig.mounts(self) -> List<Mount> {
  match self {
    :classic => classic()
    :haunted => haunted()
    :stripes => haunted().map(mount => Mount { ..mount, slides: false })
    :grand => grand()
    :bare => []
  }
}

fn roller(rows: Rows, slides: Bool = false) -> Mount { Mount { x: 0, y: 0, rows, slides } }

// Bearings are in degrees, clockwise from twelve o'clock.
fn on(other: Mount, bearing: F32, mount: Mount) -> Mount {
  fitting.resting_on(mount, other, (bearing - 90) * F32(pi) / 180)
}

fn between(a: Mount, b: Mount, mount: Mount) -> Mount {
  fitting.bridging(mount, a, b) else panic("a rig's rollers reach each other")
}

// One roller inks the plate, and leaves a ghost half a stamp along.
fn classic() -> List<Mount> {
  form = on(plate_mount, -5, roller(84))
  rider = on(form, -35, roller(56))
  slider = on(rider, 15, roller(96, slides: true))
  [form, rider, slider, between(duct_mount, slider, roller(64))]
}

// Few rollers, so there's little to fill in what the plate takes.
fn haunted() -> List<Mount> {
  form = on(plate_mount, -12, roller(136))
  [form, between(duct_mount, form, roller(140, slides: true))]
}

// Three rollers of different sizes ink the plate, and each covers the ghosts of the others.
fn grand() -> List<Mount> {
  left = on(plate_mount, -62, roller(62))
  middle = on(plate_mount, -18, roller(76))
  right = on(plate_mount, 24, roller(48))
  left_slider = between(middle, left, roller(70, slides: true))
  right_slider = between(right, middle, roller(58, slides: true))
  drum = on(left_slider, 8, roller(110))
  [left, middle, right, left_slider, right_slider, drum, between(drum, duct_mount, roller(104))]
}
