// Where an impact's energy was at its end, in whole percents. `idle` is the energy that took no
// part.
import ./pulse { Pulse }

pub data Totals { onward: Int, back: Int, heat: Int, idle: Int }

// It's the running total that's rounded, so the figures add up. The idle energy is added after the
// pulse's, so that rounding can't move any of it into what went on or came back.
pub fn Totals.new(pulse: Pulse) -> Totals {
  claim result.onward + result.back + result.heat + result.idle == 100
  claim result.onward >= 0 and result.back >= 0 and result.heat >= 0 and result.idle >= 0
  claim result.onward + result.back <= percent(pulse.end().motion.sum(share => share.abs()))

  in_pulse = pulse.end().motion.sum(share => share.abs())
  moving = percent(in_pulse + pulse.idle.sum())
  carried = min(percent(in_pulse), moving)
  onward = min(percent(pulse.end().motion.sum(share => max(share, 0.0))), carried)
  Totals { onward, back: carried - onward, heat: 100 - moving, idle: moving - carried }
}

pub fn percent(share: F64) -> Int { (share * 100.0).round().to_int_clamped(0, 100) }
