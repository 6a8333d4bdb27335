// The units of the whole numbers that the rules count in. Claims and tests write these figures out
// for themselves, so that a slip here can't change both sides.

// A weight counts in steps of 10 g, and a gap in steps of 0.1 mm.
pub const grams_per_step = 10
pub const gap_steps_per_millimeter = 10

// An offset along a ball's arc is in nanometers, and a velocity is in micrometers a second.
pub const nanometers_per_meter = 1e9
pub const micrometers_per_meter = 1e6

// The rest follow from those.
pub const nanometers_per_gap_step = 1_000_000 / gap_steps_per_millimeter
pub const kilograms_per_step = F64(grams_per_step) / 1000.0

// The ledger's momentum is a weight times a velocity.
pub const momentum_per_gram_meter_a_second = micrometers_per_meter / F64(grams_per_step)
pub const newton_seconds_per_momentum = 1.0 / (1000.0 * momentum_per_gram_meter_a_second)

// The ledger's energy is a weight times a velocity squared. It isn't halved, which keeps it whole.
pub const joules_per_energy =
  0.5 / (1000.0 * momentum_per_gram_meter_a_second * micrometers_per_meter)

// A rattle magnifies the last bit of a float, and old links have to give the same figures. So each
// of these has to be exact, and code mustn't swap a division by one for a multiplication.
expect kilograms_per_step == 0.01 and nanometers_per_gap_step == 100_000
expect momentum_per_gram_meter_a_second == 1e5 and newton_seconds_per_momentum == 1e-8
expect joules_per_energy == 0.5e-14
