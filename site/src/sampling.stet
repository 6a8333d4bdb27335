// Finds moments in an impact by its progress, which runs evenly through its frames from 0 to 1.
// Slow motion, the chart and the clacks all go by that, and not by the impact's own seconds.
import ./instant { Instant }
import ./pulse { Pulse }

pub fn instant_at(pulse: Pulse, progress: F64) -> Instant {
  position = progress * F64(pulse.instants.size - 1)
  index = position.floor().to_int_clamped(0, pulse.instants.size - 2)
  (a, b, part) = (pulse.instants[index], pulse.instants[index + 1], position - F64(index))

  Instant {
    seconds: a.seconds + (b.seconds - a.seconds) * part,
    heading: pulse.heading,
    motion: blend(a.motion, b.motion, part),
    stored: blend(a.stored, b.stored, part),
    heat: blend(a.heat, b.heat, part),
    squeezes: blend(a.squeezes, b.squeezes, part),
    clearances: if part < 0.5 { a.clearances } else { b.clearances },
  }
}

// How long the impact would last if all its frames were as far apart as those near this point.
pub fn seconds_per_progress(pulse: Pulse, progress: F64) -> F64 {
  (from, to) = (max(progress - 0.05, 0.0), min(progress + 0.05, 1.0))
  (instant_at(pulse, to).seconds - instant_at(pulse, from).seconds) / (to - from)
}

// Sizes and signs are blended apart, or a ball that turns round would seem to lose energy.
fn blend(from: [F64], to: [F64], part: F64) -> List<F64> {
  List.filled_by(from.size, i => {
    size = from[i].abs() + (to[i].abs() - from[i].abs()) * part
    size.copysign(from[i] + (to[i] - from[i]) * part)
  })
}

// How far through the impact a contact is squeezed hardest, from 0 to 1. A squeeze that comes and
// goes between two frames shows only in its heat.
pub fn climax(pulse: Pulse, contact: Int) -> F64 {
  signs = pulse.instants.map(instant => (instant.squeezes[contact], instant.heat[contact]))
  var hardest = 0
  for i, sign in signs {
    if sign > signs[hardest] { hardest = i }
  }

  F64(hardest) / F64(pulse.instants.size - 1)
}
