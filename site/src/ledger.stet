// The ledger of one impact. It counts in whole numbers, so that nothing is lost to rounding, and
// a push through it is the only way in which one ball can change another's velocity.
import ./ball { Ball, Weight }
import ./units { kilograms_per_step, micrometers_per_meter }

pub type Percent = Int where 0 <= it <= 100
pub type Amount = Int where it >= 0

// A velocity is positive to the right. units.stet has the units of all that the ledger counts.
pub data Body { weight: Weight, velocity: Int }

pub fn Body.meters_a_second(self) -> F64 { F64(@velocity) / micrometers_per_meter }

pub fn Body.joules(self) -> F64 {
  F64(@weight) * kilograms_per_step * @meters_a_second().powi(2) / 2.0
}

pub spec fn are_bodies_of(balls: [Ball], bodies: [Body]) -> Bool {
  bodies.size == balls.size and every i, body in bodies { body.weight == balls[i].weight }
}

pub spec fn momentum(bodies: [Body]) -> Int { bodies.sum(body => body.weight * body.velocity) }

// The kinetic energy, in the unit that accounts are in too.
pub spec fn energy(bodies: [Body]) -> Int {
  bodies.sum(body => body.weight * body.velocity * body.velocity)
}

// Wherever the row is cut in two, the right part hasn't pulled the left part toward it.
pub spec fn has_no_pull(before: [Body], after: [Body]) -> Bool {
  after.size == before.size
    and every i in 0..before.size - 1 { momentum(after[..i + 1]) <= momentum(before[..i + 1]) }
}

// The rules of an impact: the same balls leave with the same momentum and no more energy, and none
// has pulled on another.
pub spec fn is_lawful(before: [Body], after: [Body]) -> Bool {
  has_no_pull(before, after)
    and (every i, body in after { body.weight == before[i].weight })
    and momentum(after) == momentum(before)
    and energy(after) <= energy(before)
}

// Any ball that takes no part has kept its velocity.
pub spec fn spares_the_rest(takes_part: [Bool], before: [Body], after: [Body]) -> Bool {
  takes_part.size == before.size
    and after.size == before.size
    and every i, body in after { takes_part[i] or body == before[i] }
}

// What has happened between two neighbors: the energy that their squeeze can still give back, the
// energy that it has lost, and the momentum that it has passed from left to right.
pub data Account { stored: Amount = 0, heat: Amount = 0, impulse: Amount = 0 }

pub spec fn absorbed(accounts: [Account]) -> Int {
  accounts.sum(account => account.stored + account.heat)
}

// Account i is for the contact between balls i and i + 1. A ball takes part once either side of it
// has been pushed at, even by no units.
pub type Ledger {
  pub readonly before: List<Body>,
  pub readonly bodies: List<Body>,
  pub readonly accounts: List<Account>,
  pub readonly takes_part: List<Bool>,
}
  claim @bodies.size == @before.size and @accounts.size == @bodies.size - 1
  claim every i, body in @bodies { body.weight == @before[i].weight }
  claim momentum(@bodies) == momentum(@before)
  // All of the energy is in a ball's motion, in a squeeze, or lost as heat.
  claim energy(@bodies) + absorbed(@accounts) == energy(@before)
  // The balls to the left of a contact have lost just the momentum that it has passed on.
  claim every i, account in @accounts {
    momentum(@bodies[..i + 1]) + account.impulse == momentum(@before[..i + 1])
  }
  claim spares_the_rest(@takes_part, @before, @bodies)
  claim every method { is_later(self, old self) }

// It's the same impact, and since then no ball has pulled on another or stopped taking part.
pub spec fn is_later(later: Ledger, earlier: Ledger) -> Bool {
  later.before == earlier.before
    and has_no_pull(earlier.bodies, later.bodies)
    and every i, took_part in earlier.takes_part { later.takes_part[i] or not took_part }
}

pub fn Ledger.new(bodies: [Body]) -> Ledger {
  require bodies.size >= 1
  claim result.before == bodies and result.bodies == bodies

  Ledger {
    before: bodies,
    bodies,
    accounts: List.filled(bodies.size - 1, Account {}),
    takes_part: List.filled(bodies.size, false),
  }
}

// Pushes two neighbors apart. Each unit of a push changes a ball's velocity by the other ball's
// weight. A push that would take more energy than the squeeze has stored is cut down.
pub fn Ledger.push(edit self, contact: Int, wanted: Amount, springiness: Percent) {
  require 0 <= contact < @accounts.size
  claim @before == old @before

  // Neither ball is ever drawn toward the other, and no other ball is touched.
  claim @bodies[contact].velocity <= (old @bodies)[contact].velocity
  claim @bodies[contact + 1].velocity >= (old @bodies)[contact + 1].velocity
  claim every i, body in @bodies { i == contact or i == contact + 1 or body == (old @bodies)[i] }

  (left, right, account) = (@bodies[contact], @bodies[contact + 1], @accounts[contact])
  units = @affordable(contact, wanted)

  @bodies[contact] = Body { ..left, velocity: left.velocity - units * right.weight }
  @bodies[contact + 1] = Body { ..right, velocity: right.velocity + units * left.weight }
  @accounts[contact] =
    account.credited(work_of(left, right, units), units * left.weight * right.weight, springiness)
  @takes_part[contact] = true
  @takes_part[contact + 1] = true
}

// How many of the wanted units a push would be made with.
pub fn Ledger.affordable(self, contact: Int, wanted: Amount) -> Amount {
  (left, right) = (@bodies[contact], @bodies[contact + 1])
  cut_down(wanted, @accounts[contact].stored, units => work_of(left, right, units))
}

// The energy that a push takes out of the balls' motion. It's negative if the push adds to it.
fn work_of(left: Body, right: Body, units: Amount) -> Int {
  closing = left.velocity - right.velocity
  left.weight * right.weight * units * (2 * closing - units * (left.weight + right.weight))
}

fn cut_down(wanted: Amount, stored: Amount, work: fn(Amount) -> Int) -> Amount {
  claim stored + work(result) >= 0
  claim if stored + work(wanted) >= 0 { result == wanted }

  var units = wanted
  while stored + work(units) < 0 { units /= 2 }
  units
}

fn Account.credited(self, work: Int, impulse: Amount, springiness: Percent) -> Account {
  lost = max(work, 0) / 100 * (100 - springiness)
  Account { stored: @stored + work - lost, heat: @heat + lost, impulse: @impulse + impulse }
}

// Once two balls have parted, whatever their squeeze didn't give back is heat.
pub fn Ledger.release(edit self, contact: Int) {
  require 0 <= contact < @accounts.size
  claim @before == old @before and @bodies == old @bodies
  claim @accounts[contact].stored == 0

  account = @accounts[contact]
  @accounts[contact] = Account { ..account, stored: 0, heat: account.heat + account.stored }
}

// Pushes at a contact and at the next as one push, so that the ball between them stays still. An
// ordinary impact never does this, and mirror.stet says when it's needed.
pub fn Ledger.pinch(edit self, contact: Int, wanted: Amount, springiness: Percent) {
  proved require is_evenly_pinched(self, contact)
  claim is_evenly_pinched(self, contact)

  // No other ball or contact is touched.
  claim every i, body in @bodies { i == contact or i == contact + 2 or body == (old @bodies)[i] }
  claim every i, account in @accounts {
    i == contact or i == contact + 1 or account == (old @accounts)[i]
  }

  (outer, middle, account) = (@bodies[contact], @bodies[contact + 1], @accounts[contact])
  units = cut_down(wanted, account.stored, tried => work_of_pinch(outer, middle, tried))
  work = work_of_pinch(outer, middle, units)

  @bodies[contact].velocity -= units * middle.weight
  @bodies[contact + 2].velocity += units * middle.weight
  @accounts[contact] = account.credited(work, units * outer.weight * middle.weight, springiness)
  @accounts[contact + 1] = @accounts[contact]
  for ball in contact..=contact + 2 { @takes_part[ball] = true }
}

// The ball to the right of this contact is still, and is met in the same way on both sides.
spec fn is_evenly_pinched(ledger: Ledger, contact: Int) -> Bool {
  0 <= contact < ledger.accounts.size - 1
    and ledger.bodies[contact + 1].velocity == 0
    and ledger.bodies[contact].weight == ledger.bodies[contact + 2].weight
    and ledger.bodies[contact].velocity == -ledger.bodies[contact + 2].velocity
    and ledger.accounts[contact] == ledger.accounts[contact + 1]
}

// The energy that a pinch takes out of one outer ball's motion.
fn work_of_pinch(outer: Body, middle: Body, units: Amount) -> Int {
  outer.weight * middle.weight * units * (2 * outer.velocity - units * middle.weight)
}
