// How hard an impact was, and whether it's too faint to show.
import ./ledger { Body }
import ./pulse { Pulse }

// An impact is only a rattle, which isn't slowed or recorded, if it changes no ball's velocity by
// this many meters a second, nor by enough to give a still ball this share of the swing's energy.
const least_jolt = 0.06
const least_share = 0.02

// A swing's energy is what its first impact began with.
pub fn is_rattle(pulse: Pulse, first: Pulse) -> Bool {
  least_joules = least_share * first.before.sum(body => body.joules())
  jolt(pulse) < least_jolt and kicks(pulse).all(kick => kick.joules() < least_joules)
}

// The greatest change in any ball's velocity, in meters a second.
pub fn jolt(pulse: Pulse) -> F64 {
  kicks(pulse).map(kick => kick.meters_a_second().abs()).max() else 0.0
}

// Each ball, with only the change that the impact made to its velocity.
fn kicks(pulse: Pulse) -> List<Body> {
  List.filled_by(pulse.before.size, i => {
    Body { ..pulse.before[i], velocity: pulse.after[i].velocity - pulse.before[i].velocity }
  })
}
