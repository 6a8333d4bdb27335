// Where an impact's energy is at one moment, in shares of what the balls had as it began.
import ./side { Side }

// `motion` has each ball's energy, which is negative if it moves against the heading, and 0 if the
// ball takes no part. The other lists have an item for each contact.
pub data Instant {
  seconds: F64,
  heading: Side,
  motion: List<F64>,
  stored: List<F64>,
  heat: List<F64>,
  squeezes: List<F64>,
  clearances: List<F64>,
}

// A ball's energy, which is negative if it's moving away from that side.
pub fn Instant.motion_toward(self, side: Side, ball: Int) -> F64 {
  if side == @heading { @motion[ball] } else { -@motion[ball] }
}

// The energy of every kind in a ball, and in all that lies to one side of it.
pub fn Instant.energy_from(self, ball: Int, side: Side) -> F64 {
  (from, to) = if side == :right { (ball, @motion.size - 1) } else { (0, ball) }
  @motion[from..to + 1].sum(share => share.abs()) + @stored[from..to].sum() + @heat[from..to].sum()
}
