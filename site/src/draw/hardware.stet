// The small parts of the press and of the drying lines, as lists of rods.
import shading { Quad, Rgb, rgb, vec2 }
import ../dabbers { Dabbers, Stripe }
import ../fitting
import ../layout { Layout }
import ../pots { Pot, full_color }
import ../press { Press }
import ../stage
import ../train { duct_mount }
import ./paint { brass, highlight, iron, steel }
import ./rods { Rod, ball }

const bare_felt = rgb(0.3, 0.28, 0.25)
const twine = rgb(0.4, 0.3, 0.17)
const pine = rgb(0.6, 0.38, 0.16)

pub fn wet_color(pot: Pot?) -> Rgb {
  ink = (pot else return bare_felt).measure(6 * full_color)
  paint.glaze(paint.amounts(ink), paint.on_roller) * 0.85
}

// Each dabber is a pad on a stem, which slides through a rail and ends in a knob of its color.
pub fn dabber_rods(all: Dabbers) -> List<Rod> {
  half_pad = stage.lane_step * (dabbers.stripe_lanes / 2 - 3.4)
  var stems = List<Rod>(), pads = List<Rod>()
  for dabber in reverse 0..dabbers.count {
    color = wet_color(all.pots[dabber])
    pad = stage.dabber_foot(dabber) - vec2(0, 1.2 + 5 * all.lift(dabber))
    stems.push(Rod { from: pad, to: pad - vec2(0, 14), radius: 0.6, color: steel })
    pads.push(Rod { from: pad - half_pad, to: pad + half_pad, radius: 2.3, color })
    pads.push(ball(pad - vec2(0, 15), 2.6, color))
  }

  stems + rail() + pads
}

// The rail stands on a post at each end of the duct roller.
fn rail() -> List<Rod> {
  axle = stage.from_train(fitting.center(duct_mount))
  near =
    vec2(axle.x, stage.dabber_foot(0).y - 11.5 - stage.lane_step.y * (dabbers.stripe_lanes / 2))
  far = near + stage.depth
  [
    Rod { from: far, to: far + vec2(0, 11.5), radius: 0.9, color: brass },
    Rod { from: near, to: far, radius: 0.9, color: brass },
    Rod { from: near, to: axle, radius: 0.9, color: brass },
    ball(axle, 1.8, brass),
  ]
}

// A bead marks each place where two rollers touch, since a gap can be too small to see.
pub fn nip_beads(press: Press) -> List<Rod> {
  press.train.nips.map(nip => {
    (first, second) = (press.train.mounts[nip.first], press.train.mounts[nip.second])
    share = F32(first.rows) / F32(first.rows + second.rows)
    slide = (press.poses[nip.first].exact_slide() + press.poses[nip.second].exact_slide()) / 2
    at = stage.from_train(fitting.center(first).mix(fitting.center(second), share))
    ball(at + stage.lane_step * slide, 1.3, highlight)
  })
}

// The drying lines, each of which is strung between two nails, and the nail for the rag.
pub fn lines(room: Layout) -> List<Rod> {
  per_line = layout.sheets_per_line
  line_over(room.kept_place(), room.place(0))
    + line_over(room.place(per_line), room.place(1))
    + line_over(room.place(per_line + 1), room.place(layout.last_peg))
    + [ball(room.rag - vec2(0, room.rag_half_size().y - 1), 1.5, brass)]
}

fn line_over(left: Quad, right: Quad) -> List<Rod> {
  from = left.center - left.across - left.down - vec2(2, 1.6)
  to = right.center + right.across - right.down + vec2(2, -1.6)
  [Rod { from, to, radius: 0.3, color: twine }, ball(from, 1.1, brass), ball(to, 1.1, brass)]
}

pub fn pegs(room: Layout) -> List<Rod> {
  places = List.filled_by(layout.last_peg + 1, age => room.place(age)) + [room.kept_place()]
  places.map(place => {
    top = place.center - place.down
    Rod { from: top - vec2(0, 3.6), to: top + vec2(0, 0.4), radius: 0.95, color: pine }
  })
}

// A frame around one stripe of a sheet. A dark edge makes it show up on any ink.
pub fn band_frame(sheet: Quad, stripe: Stripe) -> List<Rod> {
  down = sheet.down / dabbers.count
  center = sheet.center + sheet.down - down * F32(2 * stripe + 1)
  (left, right) = (center - sheet.across, center + sheet.across)
  corners = [left - down, right - down, right + down, left + down]
  edge = List.filled_by(4, k => Rod {
    from: corners[k],
    to: corners[(k + 1) % 4],
    radius: 1.3,
    color: iron,
  })

  edge + edge.map(rod => Rod { ..rod, radius: 0.5, color: highlight })
}
