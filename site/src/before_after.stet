// The lines of the table "Before and after": an impact's figures, in everyday units.
import fields
import ./ledger { Body, energy, momentum }
import ./pulse { Pulse }
import ./units { joules_per_energy, momentum_per_gram_meter_a_second }

pub data Line { name: Text, velocity: Text, momentum: Text, energy: Text }
pub Line is fields.Fields

// A line for each ball, and then one for the whole row.
pub fn lines(pulse: Pulse) -> List<Line> {
  claim result.size == pulse.balls.size + 1

  // The row's momentum reads the same on both sides of the arrow.
  claim result[pulse.balls.size].momentum
    == change(gram_meters_a_second(pulse.before), gram_meters_a_second(pulse.before))

  claim result[pulse.balls.size].energy
    == change(millijoules(pulse.before), millijoules(pulse.after))

  var all = List.filled_by(pulse.balls.size, i => {
    (ball, before, after) = (pulse.balls[i], pulse.before[i], pulse.after[i])
    name = "{i + 1}. {ball.material.label}, {ball.grams()} g"
    line(name, "{velocity(before)} → {velocity(after)}", [before], [after])
  })

  all.push(line("The whole row", "", pulse.before, pulse.after))
  all
}

// In centimeters a second.
pub fn velocity(body: Body) -> Text { figure(body.meters_a_second() * 100.0) }

fn line(name: Str, velocities: Str, before: [Body], after: [Body]) -> Line {
  Line {
    name,
    velocity: velocities,
    momentum: change(gram_meters_a_second(before), gram_meters_a_second(after)),
    energy: change(millijoules(before), millijoules(after)),
  }
}

fn gram_meters_a_second(bodies: [Body]) -> F64 {
  claim result == F64(momentum(bodies)) / 1e5

  F64(bodies.sum(body => body.weight * body.velocity)) / momentum_per_gram_meter_a_second
}

fn millijoules(bodies: [Body]) -> F64 {
  claim result == F64(energy(bodies)) * 0.5e-14 * 1000.0

  F64(bodies.sum(body => body.weight * body.velocity * body.velocity)) * joules_per_energy * 1000.0
}

fn change(before: F64, after: F64) -> Text { "{figure(before)} → {figure(after)}" }

fn figure(number: F64) -> Text {
  digits = number.abs().to_fixed(1)
  if number < 0.0 and digits != "0.0" { "−{digits}" } else { digits }
}

expect figure(-0.04) == "0.0" and figure(-1.26) == "−1.3"
