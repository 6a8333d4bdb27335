// An impact by Newton's second law in plain floats, with no ledger and with much shorter steps. It
// takes only the table of materials from the code that it checks, and has to stay that way.
import math { pi }
import ./ball { Ball }

const step = 1e-7

fn mass(ball: Ball) -> F64 { F64(ball.weight) * 0.01 }

fn radius(ball: Ball) -> F64 {
  (0.75 * mass(ball) / (pi * ball.material.density)).pow(1.0 / 3.0)
}

// Two balls' reduced mass, radius and modulus, and the share of a squeeze's work that comes back.
pub data Pair { mass: F64, radius: F64, modulus: F64, springiness: F64 }

pub fn pair(left: Ball, right: Ball) -> Pair {
  (a, b) = (left.material, right.material)
  left_part = b.stiffness / (a.stiffness + b.stiffness)
  springiness = left_part * a.springiness + (1.0 - left_part) * b.springiness

  Pair {
    mass: 1.0 / (1.0 / mass(left) + 1.0 / mass(right)),
    radius: 1.0 / (1.0 / radius(left) + 1.0 / radius(right)),
    modulus: 1.0 / (1.0 / a.stiffness + 1.0 / b.stiffness),
    springiness: (springiness * 100.0).round() / 100.0,
  }
}

// Hertz's force, where the balls overlap by this many meters and have done so by `deepest`.
fn Pair.force(self, overlap: F64, deepest: F64) -> F64 {
  lasting_dent = deepest * (1.0 - @springiness)
  if overlap <= lasting_dent { return 0.0 }
  depth = (overlap - lasting_dent) / @springiness
  4.0 / 3.0 * @modulus * depth * (@radius * depth).sqrt()
}

// The work that a squeeze with this force would do as it relaxed.
fn Pair.spring_joules(self, force: F64, overlap: F64, deepest: F64) -> F64 {
  if force == 0.0 { 0.0 } else { 0.4 * force * (overlap - deepest * (1.0 - @springiness)) }
}

// A row as an impact begins, in kilograms, meters a second and meters.
pub data Start { pairs: List<Pair>, masses: List<F64>, velocities: List<F64>, gaps: List<F64> }

pub fn Start.new(balls: [Ball], velocities: [F64], gaps: [F64]) -> Start {
  pairs = List.filled_by(gaps.size, i => pair(balls[i], balls[i + 1]))
  Start { pairs, masses: balls.map(mass), velocities, gaps }
}

// `joules` has the heat that each contact has made. `rebounds` counts the times
// that two balls which had parted pressed on each other again.
pub data End { velocities: List<F64>, joules: List<F64>, rebounds: Int }

// How things stand this long after the first touch.
pub fn Start.after(self, seconds: F64) -> End {
  var velocities = @velocities, overlaps = @gaps.map(gap => -gap)
  var deepest = List.filled(@gaps.size, 0.0), forces = List.filled(@gaps.size, 0.0)
  var joules = List.filled(@gaps.size, 0.0), rebounds = 0, elapsed = 0.0
  while elapsed < seconds {
    for i, edit overlap in overlaps {
      moved = (velocities[i] - velocities[i + 1]) * step
      overlap += moved
      force = @pairs[i].force(overlap, max(deepest[i], overlap))
      if force > 0.0 and forces[i] == 0.0 and deepest[i] > 0.0 { rebounds += 1 }
      joules[i] += (forces[i] + force) / 2.0 * moved
      forces[i] = force
      deepest[i] = max(deepest[i], overlap)
    }

    for i, force in forces {
      velocities[i] -= force * step / @masses[i]
      velocities[i + 1] += force * step / @masses[i + 1]
    }

    if elapsed > 0.0 or forces.any(force => force > 0.0) { elapsed += step }
  }

  for i, edit lost in joules {
    lost -= @pairs[i].spring_joules(forces[i], overlaps[i], deepest[i])
  }

  End { velocities, joules, rebounds }
}

// How far the velocities stray when one ball's weight is off by a share, or its velocity by some
// meters a second, either way.
pub fn Start.spread(self, seconds: F64, share: F64 = 0.0, nudge: F64 = 0.0) -> F64 {
  plain = @after(seconds).velocities
  var spread = 0.0
  for ball in 0..@masses.size {
    for sign in [-1.0, 1.0] {
      var altered = copy self
      altered.masses[ball] *= 1.0 + sign * share
      altered.velocities[ball] += sign * nudge
      for i, speed in altered.after(seconds).velocities {
        spread = max(spread, (speed - plain[i]).abs())
      }
    }
  }

  spread
}
