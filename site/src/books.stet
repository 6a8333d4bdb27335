// An impact's figures in everyday units, each as "before → after".
import fields
import ./ledger { Body }
import ./pulse { Pulse, joules_per_unit }

pub data Line { name: Text, velocity: Text, momentum: Text, energy: Text }
pub Line is fields.Fields

// A line for each ball, and then one for the whole row.
pub fn lines(pulse: Pulse) -> List<Line> {
  var all = List.filled_by(pulse.balls.size, i => {
    (ball, before, after) = (pulse.balls[i], pulse.before[i], pulse.after[i])
    name = "{i + 1}. {ball.material.label}, {ball.grams()} g"
    velocity = change(before.meters_a_second() * 100.0, after.meters_a_second() * 100.0)
    line(name, velocity, [before], [after])
  })

  all.push(line("The whole row", "", pulse.before, pulse.after))
  all
}

fn line(name: Str, velocity: Str, before: [Body], after: [Body]) -> Line {
  Line {
    name,
    velocity,
    momentum: change(gram_meters_a_second(before), gram_meters_a_second(after)),
    energy: change(millijoules(before), millijoules(after)),
  }
}

fn gram_meters_a_second(bodies: [Body]) -> F64 {
  F64(bodies.sum(body => body.weight * body.velocity)) / 1e5
}

fn millijoules(bodies: [Body]) -> F64 {
  F64(bodies.sum(body => body.weight * body.velocity * body.velocity)) * joules_per_unit * 1000.0
}

fn change(before: F64, after: F64) -> Text { "{figure(before)} → {figure(after)}" }

fn figure(number: F64) -> Text {
  digits = number.abs().to_fixed(1)
  if number < 0.0 and digits != "0.0" { "−{digits}" } else { digits }
}

expect figure(-0.04) == "0.0" and figure(-1.26) == "−1.3"
