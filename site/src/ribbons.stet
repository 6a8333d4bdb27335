// The shapes in the chart. Time runs down it, each ball has a lane, and a ribbon is as wide as the
// energy that it stands for. So the ribbons' widths add up to the same at every height.
import ./pulse { Pulse }

pub const lane_width = 100.0
pub const height = 100.0

// This is the width of a ribbon that has all of the energy.
const full_width = 90.0

pub type Kind = onward | back | idle | squeeze | heat
pub data Ribbon { kind: Kind, center: F64, shares: List<F64> }

pub fn ribbons_of(pulse: Pulse) -> List<Ribbon> {
  var all = List<Ribbon>()
  for i in 0..pulse.balls.size {
    center = (F64(i) + 0.5) * lane_width
    motion = pulse.instants.map(instant => instant.motion[i])
    all.push(Ribbon { kind: :onward, center, shares: motion.map(share => max(share, 0.0)) })
    all.push(Ribbon { kind: :back, center, shares: motion.map(share => max(-share, 0.0)) })
    all.push(Ribbon { kind: :idle, center, shares: List.filled(motion.size, pulse.idle[i]) })
  }

  for i in 0..pulse.passages.size {
    center = F64(i + 1) * lane_width

    // The heat is drawn over the middle of the squeeze's ribbon, which is made wider to suit.
    all.push(Ribbon {
      kind: :squeeze,
      center,
      shares: pulse.instants.map(at => at.stored[i] + at.heat[i]),
    })

    all.push(Ribbon { kind: :heat, center, shares: pulse.instants.map(at => at.heat[i]) })
  }

  all.filter(ribbon => ribbon.shares.any(share => share > 0.001))
}

// The corners of a ribbon, down its right edge and up its left.
pub fn Ribbon.points(self) -> Text {
  var corners = List<Text>()
  for i in 0..@shares.size { corners.push(@corner(i, 1.0)) }
  for i in reverse 0..@shares.size { corners.push(@corner(i, -1.0)) }
  corners.join(" ")
}

fn Ribbon.corner(self, at: Int, sign: F64) -> Text {
  x = @center + sign * @shares[at] * full_width / 2.0
  y = height * F64(at) / F64(@shares.size - 1)
  "{x.to_fixed(2)} {y.to_fixed(2)}"
}
