// Works out an impact in very short steps. At each step the chain of contacts says how hard each
// would push, the ledger makes those pushes, and a frame is added to the film if one is due.
import ./ball { Ball }
import ./chain { Chain }
import ./ledger {
  Account, Body, Ledger, absorbed, are_bodies_of, energy, has_no_pull, is_later, is_lawful,
  momentum, spares_the_rest,
}

// One moment of an impact. For each contact, `squeezes` has the joules that its squeeze took, and
// `clearances` has the meters between its balls.
pub data Frame {
  seconds: F64,
  bodies: List<Body>,
  accounts: List<Account>,
  squeezes: List<F64>,
  clearances: List<F64>,
}

// The frames run from just before the impact to its end, and are closest where most happens. A ball
// takes part if either side of it is squeezed at any step, however slightly.
pub type Impact {
  pub readonly balls: List<Ball>,
  pub readonly before: List<Body>,
  pub readonly frames: List<Frame>,
  pub readonly after: List<Body>,
  pub readonly takes_part: List<Bool>,
}
  claim are_bodies_of(@balls, @before) and is_lawful(@before, @after)
  claim @frames.size >= 2
  claim @frames[0].bodies == @before and @frames[@frames.size - 1].bodies == @after
  claim every frame in @frames { is_balanced(frame, @before) }
  claim every i in 1..@frames.size { has_no_pull(@frames[i - 1].bodies, @frames[i].bodies) }
  claim every frame in @frames { spares_the_rest(@takes_part, @before, frame.bodies) }

// The frame has all of the momentum that came in, and all of the energy, as motion, squeeze or
// heat.
spec fn is_balanced(frame: Frame, before: [Body]) -> Bool {
  momentum(frame.bodies) == momentum(before)
    and energy(frame.bodies) + absorbed(frame.accounts) == energy(before)
}

// `clearances` has the meters between each ball and the next.
pub fn resolve(balls: [Ball], bodies: [Body], clearances: [F64]) -> Impact {
  require bodies.size == balls.size and clearances.size == balls.size - 1
  proved require are_bodies_of(balls, bodies)
  claim result.balls == balls and result.before == bodies

  var chain = Chain(balls, clearances), ledger = Ledger(bodies)
  var film = Film(chain, ledger)
  while not film.is_over {
    chain.advance(ledger.bodies)
    push_in_turn(edit chain, edit ledger)
    film.follow(chain, ledger)
  }

  film.finish(balls, ledger)
}

fn push_in_turn(edit chain: Chain, edit ledger: Ledger) {
  claim is_later(ledger, old ledger)

  turns = chain.contacts.size
  for turn in 0..turns {
    at = chain.in_turn(turn, turns)
    if chain.contacts[at].is_squeezed() {
      units = chain.collect_units(ledger.bodies, at)
      ledger.push(at, units, chain.contacts[at].percent_stored())
    } else if ledger.accounts[at].stored > 0 {
      ledger.release(at)
    }
  }
}

// The frames of an impact so far, and whether it's over.
pub type Film {
  pub readonly is_over: Bool = false,
  frames: List<Frame>,
  // The fastest that any two balls have met so far, and the energy that the impact began with.
  speed: F64,
  joules: F64,
}

// The frames are a lawful history of this ledger, which is up to date if the impact is over.
pub spec fn is_film_of(film: Film, ledger: Ledger) -> Bool {
  frames = film.frames
  frames.size >= 1
    and frames[0].bodies == ledger.before
    and (every frame in frames { is_balanced(frame, ledger.before) })
    and (every frame in frames {
      spares_the_rest(ledger.takes_part, ledger.before, frame.bodies)
    })
    and (every i in 1..frames.size { has_no_pull(frames[i - 1].bodies, frames[i].bodies) })
    and has_no_pull(frames[frames.size - 1].bodies, ledger.bodies)
    and (not film.is_over or (frames.size >= 2 and frames[frames.size - 1].bodies == ledger.bodies))
}

pub fn Film.new(chain: Chain, ledger: Ledger) -> Film {
  Film {
    frames: [frame_of(chain, ledger)],
    speed: chain.meeting_speed(ledger.bodies),
    joules: ledger.bodies.sum(body => body.joules()),
  }
}

// Call this at the end of each step.
pub fn Film.follow(edit self, chain: Chain, ledger: Ledger) {
  proved require is_film_of(self, ledger)
  claim is_film_of(self, ledger)

  @speed = max(@speed, chain.meeting_speed(ledger.bodies))
  @is_over = chain.is_over(ledger.bodies, @speed, @joules)
  if @is_over or is_due(@frames[@frames.size - 1], chain.seconds, ledger.bodies, @speed) {
    @frames.push(frame_of(chain, ledger))
  }
}

pub fn Film.finish(take self, balls: [Ball], ledger: Ledger) -> Impact {
  proved require @is_over and is_film_of(self, ledger) and are_bodies_of(balls, ledger.before)
  claim result.balls == balls and result.before == ledger.before and result.after == ledger.bodies

  prove every i in 0..ledger.accounts.size {
    ledger.accounts[i].impulse >= 0
      and momentum(ledger.bodies[..i + 1]) <= momentum(ledger.before[..i + 1])
  }

  Impact {
    balls,
    before: ledger.before,
    frames: take @frames,
    after: ledger.bodies,
    takes_part: ledger.takes_part,
  }
}

fn frame_of(chain: Chain, ledger: Ledger) -> Frame {
  Frame {
    seconds: chain.seconds,
    bodies: ledger.bodies,
    accounts: ledger.accounts,
    squeezes: chain.contacts.map(contact => contact.joules()),
    clearances: chain.contacts.map(contact => contact.clearance),
  }
}

// Steel passes a pulse on some thirty times faster than rubber. Taking a frame whenever a ball's
// speed has changed enough gives each a fair share of the slow motion and of the chart.
fn is_due(latest: Frame, seconds: F64, bodies: [Body], speed: F64) -> Bool {
  if seconds - latest.seconds >= max(0.0001, seconds / 25.0) { return true }
  bodies.size.any_below(i => {
    (bodies[i].meters_a_second() - latest.bodies[i].meters_a_second()).abs() >= speed / 16.0
  })
}
