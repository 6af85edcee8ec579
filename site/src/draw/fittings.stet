// The small parts of the press and of the drying lines, as lists of rods.
import shading { Rgb, Vec2, rgb, vec2 }
import ../dabbers { Dabbers }
import ../fitting
import ../pots { Pot, full_color }
import ../stage
import ../train { duct_mount }
import ./paint { brass, steel }
import ./rods { Rod, ball }

const bare_felt = rgb(0.3, 0.28, 0.25)

pub fn wet_color(pot: Pot?) -> Rgb {
  ink = (pot else return bare_felt).measure(5 * full_color)
  paint.wet_tint(paint.amounts(ink)) * 0.85
}

// Each dabber is a pad on a stem, which slides through a rail and ends in a knob of its color.
pub fn dabber_rods(all: Dabbers) -> List<Rod> {
  half_pad = stage.lane_step * (dabbers.stripe_lanes / 2 - 3.4)
  var stems = List<Rod>(), pads = List<Rod>()
  for dabber in reverse 0..dabbers.count {
    color = wet_color(all.pots[dabber])
    pad = stage.dabber_foot(dabber) - vec2(0, 1.2 + 5 * all.lift(dabber))
    stems.push(Rod { from: pad, to: pad - vec2(0, 14), radius: 0.6, color: steel })
    pads.push(Rod { from: pad - half_pad, to: pad + half_pad, radius: 2.3, color })
    pads.push(ball(pad - vec2(0, 15), 2.6, color))
  }

  stems + rail() + pads
}

// The rail stands on a post at each end of the duct roller.
fn rail() -> List<Rod> {
  axle = stage.from_train(fitting.center(duct_mount))
  near =
    vec2(axle.x, stage.dabber_foot(0).y - 11.5 - stage.lane_step.y * (dabbers.stripe_lanes / 2))
  far = near + stage.depth
  [
    Rod { from: far, to: far + vec2(0, 11.5), radius: 0.9, color: brass },
    Rod { from: near, to: far, radius: 0.9, color: brass },
    Rod { from: near, to: axle, radius: 0.9, color: brass },
    ball(axle, 1.8, brass),
  ]
}
