// Works out an impact in very short steps. At each step the contacts say how hard they
// would push, in floats, and the ledger makes those pushes in whole numbers.
import ./ball { Ball }
import ./contact { Contact }
import ./ledger {
  Account, Body, Ledger, absorbed, are_bodies_of, energy, has_no_pull, is_lawful, momentum,
}
import ./mirror { is_mirrored_ledger, move_as_twins, push_twins }

// Times are in seconds. The quickest bounce, of two 20 g steel balls, takes about 90 steps.
const step = 0.5e-6

// A ball that will cross a gap within this time is still carrying the same pulse.
const longest_crossing = 0.015

// An impact is over when its squeezes are spent, and no balls are meeting with these shares of its
// speed or of its energy. Heavy balls can meet slowly and yet have much of the energy.
const dying_speed = 0.1
const dying_energy = 0.005

// No pulse takes this long to cross a row. Any jostling that's left becomes another impact.
const longest_impact = 0.25

// One moment of an impact. For each contact, `squeezes` has the joules that its squeeze took, and
// `clearances` has the meters between its balls.
pub data Frame {
  seconds: F64,
  bodies: List<Body>,
  accounts: List<Account>,
  squeezes: List<F64>,
  clearances: List<F64>,
}

// The frames run from just before the impact to its end, and are closest where most happens. A ball
// takes part if either side of it is squeezed at any step, however slightly.
pub type Impact {
  pub readonly balls: List<Ball>,
  pub readonly before: List<Body>,
  pub readonly frames: List<Frame>,
  pub readonly after: List<Body>,
  pub readonly takes_part: List<Bool>,
}
  claim are_bodies_of(@balls, @before) and is_lawful(@before, @after)
  claim @frames.size >= 2
  claim @frames[0].bodies == @before and @frames[@frames.size - 1].bodies == @after
  claim every frame in @frames { is_balanced(frame, @before) }
  claim every i in 1..@frames.size { has_no_pull(@frames[i - 1].bodies, @frames[i].bodies) }
  claim every frame in @frames { spares_the_rest(@takes_part, @before, frame.bodies) }

// Any ball that takes no part has kept its velocity.
pub spec fn spares_the_rest(takes_part: [Bool], before: [Body], after: [Body]) -> Bool {
  takes_part.size == before.size
    and after.size == before.size
    and every i, body in after { takes_part[i] or body == before[i] }
}

// The frame has all of the momentum that came in, and all of the energy, as motion, squeeze or
// heat.
spec fn is_balanced(frame: Frame, before: [Body]) -> Bool {
  momentum(frame.bodies) == momentum(before)
    and energy(frame.bodies) + absorbed(frame.accounts) == energy(before)
}

// `clearances` has the meters between each ball and the next. If all of that is its own mirror
// image, twin contacts push together, since a rattle or a later impact would magnify the least
// difference.
pub fn resolve(
  balls: [Ball],
  bodies: [Body],
  clearances: [F64],
  is_mirrored: Bool = false,
) -> Impact {
  require bodies.size == balls.size and clearances.size == balls.size - 1
  proved require are_bodies_of(balls, bodies)
  proved require not is_mirrored or move_as_twins(bodies)
  claim result.balls == balls and result.before == bodies
  claim if is_mirrored { move_as_twins(result.after) }

  var ledger = Ledger(bodies)
  var chain = Chain(balls, clearances, is_mirrored)
  var speed = chain.meeting_speed(bodies)
  joules = bodies.sum(body => body.joules())
  var frames: List<Frame> = [chain.frame(ledger)]

  loop {
    invariant every i in 1..frames.size { has_no_pull(frames[i - 1].bodies, frames[i].bodies) }
    invariant has_no_pull(frames[frames.size - 1].bodies, ledger.bodies)
    invariant spares_the_rest(chain.takes_part, bodies, ledger.bodies)
    invariant every frame in frames { spares_the_rest(chain.takes_part, bodies, frame.bodies) }

    chain.advance(edit ledger)
    speed = max(speed, chain.meeting_speed(ledger.bodies))
    is_over = chain.is_over(ledger.bodies, speed, joules)
    if is_over or is_due(frames[frames.size - 1], chain.seconds, ledger.bodies, speed) {
      frames.push(chain.frame(ledger))
    }

    if is_over { break }
  }

  prove every i in 0..clearances.size {
    ledger.accounts[i].impulse >= 0
      and momentum(ledger.bodies[..i + 1]) <= momentum(bodies[..i + 1])
  }

  Impact { balls, before: bodies, frames, after: ledger.bodies, takes_part: chain.takes_part }
}

// `owed` has the fraction of a unit that each contact has yet to push by.
type Chain {
  contacts: List<Contact>,
  owed: List<F64>,
  takes_part: List<Bool>,
  is_mirrored: Bool,
  seconds: F64 = 0.0,
  starts_on_left: Bool = false,
}

fn Chain.new(balls: [Ball], clearances: [F64], is_mirrored: Bool) -> Chain {
  Chain {
    contacts: List.filled_by(clearances.size, i => Contact(balls[i], balls[i + 1], clearances[i])),
    owed: List.filled(clearances.size, 0.0),
    takes_part: List.filled(balls.size, false),
    is_mirrored,
  }
}

fn Chain.advance(edit self, edit ledger: Ledger) {
  proved require @takes_part.size == ledger.bodies.size
  proved require not @is_mirrored or is_mirrored_ledger(ledger)
  claim @is_mirrored == old @is_mirrored and (not @is_mirrored or is_mirrored_ledger(ledger))
  claim ledger.before == old ledger.before and has_no_pull(old ledger.bodies, ledger.bodies)
  claim spares_the_rest(@takes_part, old ledger.bodies, ledger.bodies)
  claim every i, took_part in old @takes_part { @takes_part[i] or not took_part }

  for i, edit contact in @contacts { contact.close_by(closing_speed(ledger.bodies, i) * step) }

  // An impact is timed from the first touch.
  if @seconds > 0.0 or @is_squeezed() { @seconds += step }

  // The ledger takes one push at a time, and credits an earlier one with a little of its neighbor's
  // work. Starting from each end in turn cancels that out.
  @starts_on_left = not @starts_on_left
  turns = if @is_mirrored { (@contacts.size + 1) / 2 } else { @contacts.size }
  for turn in 0..turns {
    @push(edit ledger, if @starts_on_left { turn } else { turns - 1 - turn })
  }
}

// In a mirrored row, a contact of the left half acts for its twin too.
fn Chain.push(edit self, edit ledger: Ledger, at: Int) {
  proved require not @is_mirrored or is_mirrored_ledger(ledger)

  (contact, twin) = (@contacts[at], ledger.accounts.size - 1 - at)
  if contact.is_squeezed() {
    @takes_part[at] = true
    @takes_part[at + 1] = true
    due = @owed[at] + contact.newtons() * step / newton_seconds_per_unit(ledger.bodies, at)
    units = due.to_int(low: 0) else panic("a squeeze's force is never negative")
    @owed[at] = due - F64(units)
    if @is_mirrored {
      @takes_part[twin] = true
      @takes_part[twin + 1] = true
      push_twins(edit ledger, at, units, contact.percent_stored())
    } else {
      ledger.push(at, units, contact.percent_stored())
    }
  } else if ledger.accounts[at].stored > 0 {
    ledger.release(at)
    if @is_mirrored { ledger.release(twin) }
  }
}

// A step of weight is 10⁻² kg, and a step of velocity is 10⁻⁶ m/s.
fn newton_seconds_per_unit(bodies: [Body], contact: Int) -> F64 {
  F64(bodies[contact].weight * bodies[contact + 1].weight) * 1e-8
}

fn closing_speed(bodies: [Body], contact: Int) -> F64 {
  bodies[contact].meters_a_second() - bodies[contact + 1].meters_a_second()
}

// The speed at which two balls are meeting, or are about to. It's 0 if they aren't.
fn Chain.approach(self, bodies: [Body], at: Int) -> F64 {
  speed = closing_speed(bodies, at)
  if @contacts[at].clearance <= speed * longest_crossing { max(speed, 0.0) } else { 0.0 }
}

fn Chain.meeting_speed(self, bodies: [Body]) -> F64 {
  var fastest = 0.0
  for at in 0..@contacts.size { fastest = max(fastest, @approach(bodies, at)) }
  fastest
}

fn Chain.is_squeezed(self) -> Bool { @contacts.any(contact => contact.is_squeezed()) }

fn Chain.is_over(self, bodies: [Body], speed: F64, joules: F64) -> Bool {
  if @seconds >= longest_impact { return true }
  if not @contacts.all(contact => contact.is_spent(speed)) { return false }
  @contacts.size.all_below(at => {
    meeting = @approach(bodies, at)
    meeting <= speed * dying_speed
      and @contacts[at].joules_to_stop(meeting) <= joules * dying_energy
  })
}

fn Chain.frame(self, ledger: Ledger) -> Frame {
  Frame {
    seconds: @seconds,
    bodies: ledger.bodies,
    accounts: ledger.accounts,
    squeezes: @contacts.map(contact => contact.joules()),
    clearances: @contacts.map(contact => contact.clearance),
  }
}

// Steel passes a pulse on some thirty times faster than rubber. Taking a frame whenever a ball's
// speed has changed enough gives each a fair share of the slow motion and of the chart.
fn is_due(latest: Frame, seconds: F64, bodies: [Body], speed: F64) -> Bool {
  if seconds - latest.seconds >= max(0.0001, seconds / 25.0) { return true }
  bodies.size.any_below(i => {
    (bodies[i].meters_a_second() - latest.bodies[i].meters_a_second()).abs() >= speed / 16.0
  })
}
