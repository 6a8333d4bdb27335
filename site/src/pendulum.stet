// One ball on its string, which swings as a pendulum does at small angles. Nothing here can see
// another ball.
import ./units { micrometers_per_meter, nanometers_per_meter }

pub const string_meters = 0.13
pub const tick_seconds = 0.0005

const gravity = 9.81
pub const frequency = (gravity / string_meters).sqrt()
const tick_cos = (frequency * tick_seconds).cos()
const tick_sin = (frequency * tick_seconds).sin()

// The air takes this share of a ball's speed in a second.
const drag = 0.3

pub fn offset_at(radians: F64) -> Int {
  claim if radians >= 0.0 { result >= 0 }

  whole(radians * string_meters * nanometers_per_meter)
}

fn whole(number: F64) -> Int {
  number.round().to_int() else panic("a swing is out of range")
}

// A ball's energy of motion and of height, doubled, in joules for each kilogram.
spec fn swing_energy(offset: Int, velocity: Int) -> F64 {
  (aside, speed) = (F64(offset) / 1e9 * frequency, F64(velocity) / 1e6)
  aside * aside + speed * speed
}

// The offset and velocity that a ball would have a tick later, if it hung alone.
pub fn coast(offset: Int, velocity: Int) -> (Int, Int) {
  claim if offset == 0 and velocity == 0 { result == (0, 0) }

  // It gains no more energy than rounding gives. A ball at 80° is 0.18 m along its arc.
  claim if -200_000_000 <= offset <= 200_000_000 and -2_000_000 <= velocity <= 2_000_000 {
    swing_energy(result.0, result.1) <= swing_energy(offset, velocity) + 3e-6
  }

  aside = F64(offset) / nanometers_per_meter * frequency
  speed = F64(velocity) / micrometers_per_meter
  (next_aside, next_speed) = turned(aside, speed)
  next = (
    whole(next_aside / frequency * nanometers_per_meter),
    whole(next_speed * micrometers_per_meter),
  )

  // Rounding moves each by at most half a step.
  spec is_in_range = aside.abs() <= 2.0 and speed.abs() <= 2.0
  prove if is_in_range { (F64(next.0) / 1e9 * frequency - next_aside).abs() <= 1e-8 }
  prove if is_in_range { (F64(next.1) / 1e6 - next_speed).abs() <= 6e-7 }
  next
}

// A pendulum's speed and its offset times its frequency go round a circle, so a tick is a turn.
fn turned(aside: F64, speed: F64) -> (F64, F64) {
  spec is_in_range = aside.abs() <= 2.0 and speed.abs() <= 2.0
  spec before = aside * aside + speed * speed
  claim if is_in_range { result.0.abs() <= 2.1 and result.1.abs() <= 2.1 }
  claim if is_in_range { result.0 * result.0 + result.1 * result.1 <= before + 1e-12 }

  next_aside = aside * tick_cos + speed * tick_sin
  next_speed = speed * tick_cos - aside * tick_sin
  slowed = next_speed * (1.0 - drag * tick_seconds)

  // The turn itself keeps the energy, and drag only takes some away.
  prove if is_in_range {
    (next_aside * next_aside + next_speed * next_speed - before).abs() <= 1e-13
  }

  (next_aside, slowed)
}
