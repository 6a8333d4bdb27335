// Compares the impacts of whole swings, as the page plays them, with the plain model.
import random
import ./cradle { Cradle, Row, max_balls, min_balls }
import ./impact { Impact }
import ./lift { Ends }
import ./plain_model { Start, pair }
import ./pulse { Pulse }
import ./samples { drawn_row, drawn_setup, first_pulse, parsed, played, reflected, rubber, steel }
import ./setup { Setup }

// The greatest error in a ball's velocity, as a share of the speed at which the balls met, and in a
// contact's heat, as a share of the energy.
data Errors { velocity: F64, heat: F64, rebounds: Int, start: Start, seconds: F64, speed: F64 }

fn greatest(count: Int, figure: fn(Int) -> F64) -> F64 {
  List.filled_by(count, figure).max() else panic("a row has balls")
}

fn errors_of(pulse: Pulse, cradle: Cradle) -> Errors {
  velocities = pulse.before.map(body => F64(body.velocity) * 1e-6)
  gaps = List.filled_by(velocities.size - 1, i => {
    gap = F64(cradle.balls[i].gap) * 1e-4 + F64(cradle.offsets[i + 1] - cradle.offsets[i]) * 1e-9
    if gap > 0.0025 { F64.infinity() } else { gap }
  })

  start = Start(cradle.balls, velocities, gaps)
  plain = start.after(pulse.end().seconds)
  speed = greatest(gaps.size, i => {
    if gaps[i].is_finite() { velocities[i] - velocities[i + 1] } else { 0.0 }
  })

  joules = List.filled_by(velocities.size, i => start.masses[i] * velocities[i].powi(2) / 2.0).sum()

  Errors {
    velocity: greatest(velocities.size, i => {
      (F64(pulse.after[i].velocity) * 1e-6 - plain.velocities[i]).abs() / speed
    }),
    heat: greatest(gaps.size, i => (pulse.passages[i].heat - plain.joules[i] / joules).abs()),
    rebounds: plain.rebounds,
    start,
    seconds: pulse.end().seconds,
    speed,
  }
}

// These are for the impacts that the page lists in a swing's first second.
fn errors_in(setup: Setup) -> List<Errors> {
  played(setup, 18).records.map(record => errors_of(record.pulse, record.cradle))
}

// A rebound magnifies a small difference, and after a few the velocities can part altogether. That
// changes which ball leaves with the energy far more than where the heat is made.
fn expect_agreement(errors: Errors) {
  expect errors.heat < if errors.rebounds <= 1 { 0.005 } else { 0.03 }
  if errors.rebounds == 0 { expect errors.velocity < 0.02 }
  if errors.rebounds == 1 and errors.velocity >= 0.02 {
    // The ledger changes a velocity in steps of up to 40 µm/s, and a bounce can be a few steps out.
    spread = errors.start.spread(errors.seconds, nudge: 120e-6)
    expect errors.velocity < 0.02 + spread / errors.speed
  }
}

test "the impacts of any swing agree with the plain model" (
  balls: Row,
  ends: Ends,
  count: u8,
  degrees: u8,
) {
  set_time_limit(120s)
  all = errors_in(drawn_setup(balls, ends, count, degrees))
  expect not all.is_empty()
  for errors in all { expect_agreement(errors) }
}

test "the impacts of a mirrored row that's swung from both ends agree with the plain model" (
  balls: Row,
  count: u8,
  degrees: u8,
) {
  set_time_limit(120s)
  all = errors_in(drawn_setup(reflected(balls), :both, count, degrees))
  expect not all.is_empty()
  for errors in all { expect_agreement(errors) }
}

test "a squeeze that the model is still in the middle of isn't taken for heat" {
  balls = [
    steel(20, gap: 2),
    steel(20, gap: 1),
    steel(30, gap: 8),
    steel(20, gap: 1),
    steel(20, gap: 2),
    rubber(350),
  ]
  for errors in errors_in(drawn_setup(balls, :left, 1, 1)) { expect_agreement(errors) }
}

// Wood drifts off steel at a quarter of a millimeter a second, and is then knocked back into it.
test "a single rebound that turns on a micrometer is within the model's own spread" {
  code = "left-4-17_rubber-3-9_steel-3-3_steel-19-9_clay-39-8_rubber-38-3_steel-38-2_wood-10-0_rubber-3-0"
  for errors in errors_in(parsed(code)) { expect_agreement(errors) }
}

// Over 47,000 such impacts, 95% agreed.
test "nine impacts in ten agree, however they rattle, over every length of row and every lift" {
  set_time_limit(120s)
  ends = each(Ends.left, Ends.right, Ends.both)
  var all = List<Errors>()
  for size in min_balls..=max_balls {
    for count in 0..size - 1 {
      for round in 0..3 {
        var rng = random.new(1000 * round + 100 * size + 2 * count + Int(ends))
        balls = drawn_row(edit rng, size)
        all.extend(errors_in(drawn_setup(balls, ends, u8(count), u8(12 * round))))
      }
    }
  }

  for errors in all { expect_agreement(errors) }
  expect all.count(errors => errors.rebounds <= 1) >= 20
  expect all.count(errors => errors.rebounds > 1) >= 20
  expect all.count(errors => errors.velocity < 0.02) * 10 >= all.size * 9
}

// The greatest share of an impact's energy that's in the approach of two balls which, as it ends,
// will meet within 10 ms.
fn left_to_come(found: Impact) -> F64 {
  joules = found.before.sum(body => F64(body.weight) * 0.01 * body.meters_a_second().powi(2) / 2.0)
  gaps = found.frames[found.frames.size - 1].clearances
  greatest(gaps.size, i => {
    closing = found.after[i].meters_a_second() - found.after[i + 1].meters_a_second()
    if closing <= 0.0 or gaps[i] > closing * 0.01 { return 0.0 }
    pair(found.balls[i], found.balls[i + 1]).mass * closing * closing / 2.0 / joules
  })
}

// The comparisons above stop the model when the code stops, so they can't tell if that's too soon.
test "no impact ends just as a hundredth of its energy is coming to a contact" (
  balls: Row,
  ends: Ends,
  count: u8,
  degrees: u8,
) {
  set_time_limit(120s)
  var swinging = drawn_setup(balls, ends, count, degrees).lifted()
  for _ in 0..1500 {
    for found in swinging.tick() { expect left_to_come(found) < 0.01 }
  }
}

// Balls from both ends meet twice as fast, and can trap a light one between them.
test "no dent is half as deep as a ball's radius in the highest swing from both ends" (
  balls: Row,
  count: u8,
) {
  set_time_limit(120s)
  for now in first_pulse(drawn_setup(balls, :both, count, 0)).instants {
    for i, clearance in now.clearances {
      expect -clearance < min(balls[i].radius(), balls[i + 1].radius()) / 2.0
    }
  }
}
