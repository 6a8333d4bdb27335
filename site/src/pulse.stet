// Reads an impact as a pulse: where its energy was at each moment, and what became of it at each
// contact. Every energy here is a share of what the balls had as the impact began.
import ./ball { Ball }
import ./impact { Frame, Impact }
import ./instant { Instant }
import ./ledger { Body, are_bodies_of, is_lawful, spares_the_rest }
import ./passage { Passage, brought_toward, passage_at }
import ./side { Side }
import ./units { joules_per_energy }

// The heading is the way that most of the energy was moving as the impact began, among the balls
// that take part. `idle` has each other ball's energy, which is the same at every instant.
pub type Pulse {
  pub readonly balls: List<Ball>,
  pub readonly before: List<Body>,
  pub readonly after: List<Body>,
  pub readonly takes_part: List<Bool>,
  pub readonly idle: List<F64>,
  pub readonly heading: Side,
  pub readonly instants: List<Instant>,
  pub readonly passages: List<Passage>,
}
  claim are_bodies_of(@balls, @before) and is_lawful(@before, @after)
  claim @instants.size >= 2 and @passages.size == @balls.size - 1
  // The chart begins with the balls that came in, and ends with those that left.
  claim shows(@instants[0], @before, @takes_part, @heading, total_energy(@before))
  claim shows(@instants[@instants.size - 1], @after, @takes_part, @heading, total_energy(@before))
  // A ball that takes no part keeps its velocity, and is never shown going on or coming back.
  claim spares_the_rest(@takes_part, @before, @after)
  claim every instant in @instants {
    every i, share in instant.motion { @takes_part.get(i) == true or share == 0.0 }
  }
  // Its energy is counted as idle, and no other ball's is.
  claim @idle.size == @before.size and every i, body in @before {
    identical(
      @idle[i],
      if @takes_part[i] { 0.0 } else { signed_energy(body).abs() / total_energy(@before) },
    )
  }

// The motion of each ball that takes part is its own energy, as a share of the total.
spec fn shows(
  instant: Instant,
  bodies: [Body],
  takes_part: [Bool],
  heading: Side,
  total: F64,
) -> Bool {
  instant.heading == heading
    and instant.motion.size == bodies.size
    and takes_part.size == bodies.size
    and every i, body in bodies {
      not takes_part[i] or identical(instant.motion[i], signed_energy(body) * heading.sign / total)
    }
}

pub fn Pulse.new(impact: Impact) -> Pulse {
  claim result.balls == impact.balls
  claim result.before == impact.before and result.after == impact.after
  claim result.takes_part == impact.takes_part
  claim result.instants.size == impact.frames.size
  claim every i, frame in impact.frames {
    shows(
      result.instants[i],
      frame.bodies,
      impact.takes_part,
      result.heading,
      total_energy(impact.before),
    )
  }

  (before, takes_part) = (impact.before, impact.takes_part)
  total = total_energy(before)
  brought =
    List.filled_by(before.size, i => if takes_part[i] { signed_energy(before[i]) } else { 0.0 })
  idle = List.filled_by(before.size, i => {
    if takes_part[i] { 0.0 } else { signed_energy(before[i]).abs() / total }
  })

  heading: Side = if brought.sum() >= 0.0 { :right } else { :left }
  instants = impact.frames.map(frame => instant_of(frame, takes_part, heading, total))
  passages = List.filled_by(before.size - 1, contact => passage_at(contact, instants))
  Pulse {
    balls: impact.balls,
    before,
    after: impact.after,
    takes_part,
    idle,
    heading,
    instants,
    passages,
  }
}

fn total_energy(bodies: [Body]) -> F64 { bodies.sum(body => signed_energy(body).abs()) }

fn signed_energy(body: Body) -> F64 { F64(body.weight * body.velocity * body.velocity.abs()) }

fn instant_of(frame: Frame, takes_part: [Bool], heading: Side, total: F64) -> Instant {
  Instant {
    seconds: frame.seconds,
    heading,
    motion: List.filled_by(frame.bodies.size, i => {
      if takes_part[i] { signed_energy(frame.bodies[i]) * heading.sign / total } else { 0.0 }
    }),
    stored: frame.accounts.map(account => F64(account.stored) / total),
    heat: frame.accounts.map(account => F64(account.heat) / total),
    squeezes: frame.squeezes.map(joules => joules / joules_per_energy / total),
    clearances: frame.clearances,
  }
}

// The pulse's energy as it comes to a contact or as it leaves, whichever is more.
pub fn Pulse.strength(self, contact: Int) -> F64 {
  passage = @passages[contact]
  max(brought_toward(passage.heading, contact, @instants), passage.onward)
}

pub fn Pulse.end(self) -> read Instant { @instants[@instants.size - 1] }
