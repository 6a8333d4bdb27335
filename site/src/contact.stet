// How hard two touching balls push on each other. This follows Hertz's law for spheres, in which
// the force grows as the squeeze to the power of 3/2. Lengths are in meters, and times in seconds.
import ./ball { Ball }
import ./ledger { Percent }

pub type Contact {
  pub readonly springiness: Percent,
  // The distance between the balls' surfaces, which is negative while they are dented.
  pub readonly clearance: F64,
  // The part of the dent that pushes back.
  squeeze: F64 = 0.0,
  deepest_dent: F64 = 0.0,
  stiffness: F64,
  reduced_mass: F64,
}

// The softer ball takes more of the squeeze, and so has more say in how springy the contact is.
pub fn Contact.new(left: Ball, right: Ball, clearance: F64) -> Contact {
  (left_give, right_give) = (1.0 / left.material.stiffness, 1.0 / right.material.stiffness)
  give = left_give + right_give
  springiness =
    (left_give * left.material.springiness + right_give * right.material.springiness) / give

  Contact {
    springiness: (springiness * 100.0).round().to_int_clamped(1, 100),
    clearance,
    stiffness: 4.0 / 3.0 * reduced(left.radius(), right.radius()).sqrt() / give,
    reduced_mass: reduced(left.kilograms(), right.kilograms()),
  }
}

fn reduced(a: F64, b: F64) -> F64 { a * b / (a + b) }

fn Contact.share_returned(self) -> F64 { F64(@springiness) / 100.0 }

pub fn Contact.is_squeezed(self) -> Bool { @squeeze > 0.0 }

pub fn Contact.newtons(self) -> F64 { @stiffness * @squeeze * @squeeze.sqrt() }

// The work that it takes to squeeze the balls this far.
pub fn Contact.joules(self) -> F64 { 0.4 * @newtons() * @squeeze }

// The work that it takes to stop the balls from closing at this speed.
pub fn Contact.joules_to_stop(self, speed: F64) -> F64 { @reduced_mass * speed * speed / 2.0 }

// Whether the squeeze is too slight to part the balls at a hundredth of this speed.
pub fn Contact.is_spent(self, speed: F64) -> Bool { @joules() <= @joules_to_stop(speed / 100.0) }

// Moves the balls toward each other, or apart if the distance is negative. A squeeze relaxes over a
// shorter distance than it built up in, and that is how it loses energy. The rest of the dent
// stays, so balls that meet again lose nothing until they press deeper than before.
pub fn Contact.close_by(edit self, distance: F64) {
  @clearance -= distance
  @deepest_dent = max(@deepest_dent, -@clearance)
  @squeeze = max(@deepest_dent - (@deepest_dent + @clearance) / @share_returned(), 0.0)
}

// How much of the work that's being done on the contact just now it will give back.
pub fn Contact.percent_stored(self) -> Percent {
  if -@clearance < @deepest_dent { 100 } else { @springiness }
}
