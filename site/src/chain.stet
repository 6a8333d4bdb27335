// A row's contacts as an impact goes on. They say how hard they would push, in floats, and it's for
// the ledger to make those pushes. Times are in seconds.
import ./ball { Ball }
import ./contact { Contact }
import ./ledger { Amount, Body }
import ./units { newton_seconds_per_momentum }

// The quickest bounce, of two 20 g steel balls, takes about 90 steps.
const step_seconds = 0.5e-6

// A ball that will cross a gap within this time is still carrying the same pulse.
const longest_crossing = 0.015

// An impact is over when its squeezes are spent, and no balls are meeting with these shares of its
// speed or of its energy. Heavy balls can meet slowly and yet have much of the energy.
const dying_speed = 0.1
const dying_energy = 0.005

// No pulse takes this long to cross a row. Any jostling that's left becomes another impact.
const longest_impact = 0.25

pub type Chain {
  pub readonly contacts: List<Contact>,
  pub readonly seconds: F64 = 0.0,
  // The fraction of a unit that each contact has yet to push by.
  owed: List<F64>,
  starts_on_left: Bool = false,
}

// `clearances` has the meters between each ball and the next.
pub fn Chain.new(balls: [Ball], clearances: [F64]) -> Chain {
  Chain {
    contacts: List.filled_by(clearances.size, i => Contact(balls[i], balls[i + 1], clearances[i])),
    owed: List.filled(clearances.size, 0.0),
  }
}

// Begins a step, in which the balls move at these velocities.
pub fn Chain.advance(edit self, bodies: [Body]) {
  for i, edit contact in @contacts { contact.close_by(closing_speed(bodies, i) * step_seconds) }

  // An impact is timed from the first touch.
  if @seconds > 0.0 or @is_squeezed() { @seconds += step_seconds }
  @starts_on_left = not @starts_on_left
}

// The contact whose turn it is to push. The ledger takes one push at a time, and credits an earlier
// one with a little of its neighbor's work. Starting each step from the other end cancels that out.
pub fn Chain.in_turn(self, turn: Int, turns: Int) -> Int {
  if @starts_on_left { turn } else { turns - 1 - turn }
}

// The whole units that a squeezed contact pushes by in this step. The rest is owed until the next.
pub fn Chain.collect_units(edit self, bodies: [Body], at: Int) -> Amount {
  due = @owed[at] + @contacts[at].newtons() * step_seconds / newton_seconds_per_unit(bodies, at)
  units = due.to_int(low: 0) else panic("a squeeze's force is never negative")
  @owed[at] = due - F64(units)
  units
}

// One unit of a push passes on as much momentum as the two weights multiplied together.
fn newton_seconds_per_unit(bodies: [Body], contact: Int) -> F64 {
  F64(bodies[contact].weight * bodies[contact + 1].weight) * newton_seconds_per_momentum
}

fn closing_speed(bodies: [Body], contact: Int) -> F64 {
  bodies[contact].meters_a_second() - bodies[contact + 1].meters_a_second()
}

// The speed at which two balls are meeting, or are about to. It's 0 if they aren't.
fn Chain.approach(self, bodies: [Body], at: Int) -> F64 {
  speed = closing_speed(bodies, at)
  if @contacts[at].clearance <= speed * longest_crossing { max(speed, 0.0) } else { 0.0 }
}

pub fn Chain.meeting_speed(self, bodies: [Body]) -> F64 {
  var fastest = 0.0
  for at in 0..@contacts.size { fastest = max(fastest, @approach(bodies, at)) }
  fastest
}

fn Chain.is_squeezed(self) -> Bool { @contacts.any(contact => contact.is_squeezed()) }

// `speed` is the fastest that any two balls have met, and `joules` is what the impact began with.
pub fn Chain.is_over(self, bodies: [Body], speed: F64, joules: F64) -> Bool {
  if @seconds >= longest_impact { return true }
  if not @contacts.all(contact => contact.is_spent(speed)) { return false }
  @contacts.size.all_below(at => {
    meeting = @approach(bodies, at)
    meeting <= speed * dying_speed
      and @contacts[at].joules_to_stop(meeting) <= joules * dying_energy
  })
}
