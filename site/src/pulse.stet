// Reads an impact as the story of a pulse: where its energy was at each moment, and what became of
// it at each contact. Every energy here is a share of what the balls had as the impact began.
import ./ball { Ball }
import ./impact { Frame, Impact }
import ./ledger { Body, are_bodies_of, is_lawful, spares_the_rest }
import ./side { Side }

// The ledger counts twice the energy, in steps of 10⁻² kg and 10⁻⁶ m/s.
pub const joules_per_unit = 0.5e-14

// Less than this share of the energy is too little to tell of.
const least_told = 0.02

pub table Verdict | label: Str | phrase: Str {
  through         | "through"  | "went through"
  split           | "split"    | "split"
  back            | "back"     | "turned back"
  died            | "died"     | "mostly died"
  quiet           | "quiet"    | "not reached"
}

// `motion` has each ball's energy, which is negative if it moves against the pulse's heading, and 0
// if the ball takes no part. The other lists have an item for each contact.
pub data Instant {
  seconds: F64,
  motion: List<F64>,
  stored: List<F64>,
  heat: List<F64>,
  squeezes: List<F64>,
  clearances: List<F64>,
}

// What became of the energy that reached a contact, going toward `heading`. What `trails` stayed
// with the ball that brought it, which followed on behind. `heat` is all that was made there. Balls
// on both sides can feed that, so the four may add up to more than the pulse's strength.
pub data Passage { heading: Side, onward: F64, back: F64, heat: F64, trails: F64 }

pub fn Passage.arrived(self) -> F64 { @onward + @back + @heat + @trails }

pub fn Passage.verdict(self) -> Verdict {
  claim if @heat >= 0.02 and @onward >= 0.0 and @back >= 0.0 { result != :quiet }

  // A pulse has only died where its heat is at least a third of the four figures.
  claim if result == :died { not (@heat < (@onward + @back + @heat + @trails) / 3.0) }

  leaning = @leaning()
  if leaning == :died and @heat < @arrived() / 3.0 { :split } else { leaning }
}

// The verdict that the energy leans to, even if too little became heat to say that it died.
fn Passage.leaning(self) -> Verdict {
  // A ball may be carrying much of the energy, and yet never meet its neighbor.
  if @onward + @back + @heat < least_told { return :quiet }
  arrived = @arrived()
  if @onward >= arrived * 0.75 { return :through }
  if @back > arrived / 2.0 { return :back }
  if @heat > max(@onward, @back) { :died } else { :split }
}

// The heading is the way that most of the energy was moving as the impact began, among the balls
// that take part. `idle` has each other ball's energy, which is the same at every instant.
pub type Pulse {
  pub readonly balls: List<Ball>,
  pub readonly before: List<Body>,
  pub readonly after: List<Body>,
  pub readonly takes_part: List<Bool>,
  pub readonly idle: List<F64>,
  pub readonly heading: Side,
  pub readonly instants: List<Instant>,
  pub readonly passages: List<Passage>,
}
  claim are_bodies_of(@balls, @before) and is_lawful(@before, @after)
  claim @instants.size >= 2 and @passages.size == @balls.size - 1
  // The chart begins with the balls that came in, and ends with those that left.
  claim shows(@instants[0], @before, @takes_part, @heading, total_energy(@before))
  claim shows(@instants[@instants.size - 1], @after, @takes_part, @heading, total_energy(@before))
  // A ball that takes no part keeps its velocity, and is never shown going on or coming back.
  claim spares_the_rest(@takes_part, @before, @after)
  claim every instant in @instants {
    every i, share in instant.motion { @takes_part.get(i) == true or share == 0.0 }
  }
  // Its energy is counted as idle, and no other ball's is.
  claim @idle.size == @before.size and every i, body in @before {
    identical(
      @idle[i],
      if @takes_part[i] { 0.0 } else { signed_energy(body).abs() / total_energy(@before) },
    )
  }

// The motion of each ball that takes part is its own energy, as a share of the total.
spec fn shows(
  instant: Instant,
  bodies: [Body],
  takes_part: [Bool],
  heading: Side,
  total: F64,
) -> Bool {
  instant.motion.size == bodies.size
    and takes_part.size == bodies.size
    and every i, body in bodies {
      not takes_part[i] or identical(instant.motion[i], signed_energy(body) * heading.sign / total)
    }
}

pub fn Pulse.new(impact: Impact) -> Pulse {
  claim result.balls == impact.balls
  claim result.before == impact.before and result.after == impact.after
  claim result.takes_part == impact.takes_part
  claim result.instants.size == impact.frames.size
  claim every i, frame in impact.frames {
    shows(
      result.instants[i],
      frame.bodies,
      impact.takes_part,
      result.heading,
      total_energy(impact.before),
    )
  }

  (before, takes_part) = (impact.before, impact.takes_part)
  total = total_energy(before)
  brought =
    List.filled_by(before.size, i => if takes_part[i] { signed_energy(before[i]) } else { 0.0 })
  idle = List.filled_by(before.size, i => {
    if takes_part[i] { 0.0 } else { signed_energy(before[i]).abs() / total }
  })

  heading: Side = if brought.sum() >= 0.0 { :right } else { :left }
  instants = impact.frames.map(frame => instant_of(frame, takes_part, heading, total))
  passages = List.filled_by(before.size - 1, contact => passage_at(contact, instants, heading))
  Pulse {
    balls: impact.balls,
    before,
    after: impact.after,
    takes_part,
    idle,
    heading,
    instants,
    passages,
  }
}

fn total_energy(bodies: [Body]) -> F64 { bodies.sum(body => signed_energy(body).abs()) }

fn signed_energy(body: Body) -> F64 { F64(body.weight * body.velocity * body.velocity.abs()) }

fn instant_of(frame: Frame, takes_part: [Bool], heading: Side, total: F64) -> Instant {
  Instant {
    seconds: frame.seconds,
    motion: List.filled_by(frame.bodies.size, i => {
      if takes_part[i] { signed_energy(frame.bodies[i]) * heading.sign / total } else { 0.0 }
    }),
    stored: frame.accounts.map(account => F64(account.stored) / total),
    heat: frame.accounts.map(account => F64(account.heat) / total),
    squeezes: frame.squeezes.map(joules => joules / joules_per_unit / total),
    clearances: frame.clearances,
  }
}

// Where the pulse hardly acts, a weaker one may be coming the other way. If that leans to another
// verdict, it's the one that's told of.
fn passage_at(contact: Int, instants: [Instant], heading: Side) -> Passage {
  along = passage_toward(heading, contact, instants, heading)
  if along.onward + along.back >= least_told { return along }

  against = passage_toward(heading.opposite(), contact, instants, heading)
  acts_more = against.onward + against.back > along.onward + along.back
  if acts_more and against.leaning() != along.leaning() { against } else { along }
}

// Energy that crosses a contact may be sent back over it from further along. It still went through
// here, so this goes by how far the energy beyond the contact rose, and not by where it ended.
fn passage_toward(side: Side, contact: Int, instants: [Instant], heading: Side) -> Passage {
  (near, far) = near_and_far(contact, side)
  last = instants[instants.size - 1]
  from_far = instants.map(instant => instant.energy_from(far, side))
  onward = greatest_rise(from_far, from_far[0])
  stopped = max(brought_toward(side, contact, instants, heading) - onward, 0.0)
  still_moving = max(stopped - last.heat[contact], 0.0)
  trails = last.motion_toward(side, near, heading).clamp(0.0, still_moving)

  // A squeeze that's left when the impact ends is never given back.
  heat = last.heat[contact] + last.stored[contact]
  Passage { heading: side, onward, back: still_moving - trails, heat, trails }
}

// The pulse's energy as it comes to a contact or as it leaves, whichever is more.
pub fn Pulse.strength(self, contact: Int) -> F64 {
  passage = @passages[contact]
  max(brought_toward(passage.heading, contact, @instants, @heading), passage.onward)
}

// The energy that a pulse itself brings to a contact, including what the near ball began with.
fn brought_toward(side: Side, contact: Int, instants: [Instant], heading: Side) -> F64 {
  (near, _) = near_and_far(contact, side)
  from_near = instants.map(instant => instant.energy_from(near, side))
  greatest_rise(from_near, from_near[0] - max(instants[0].motion_toward(side, near, heading), 0.0))
}

// A ball's energy, which is negative if it's moving away from that side.
fn Instant.motion_toward(self, side: Side, ball: Int, heading: Side) -> F64 {
  if side == heading { @motion[ball] } else { -@motion[ball] }
}

// A contact's two balls, in the order that the pulse meets them.
fn near_and_far(contact: Int, heading: Side) -> (Int, Int) {
  if heading == :right { (contact, contact + 1) } else { (contact + 1, contact) }
}

// The energy of every kind in a ball and in all that lies beyond it.
pub fn Instant.energy_from(self, ball: Int, heading: Side) -> F64 {
  (from, to) = if heading == :right { (ball, @motion.size - 1) } else { (0, ball) }
  @motion[from..to + 1].sum(share => share.abs()) + @stored[from..to].sum() + @heat[from..to].sum()
}

fn greatest_rise(levels: [F64], start: F64) -> F64 {
  var lowest = start, rise = 0.0
  for level in levels {
    lowest = min(lowest, level)
    rise = max(rise, level - lowest)
  }

  rise
}

pub fn Pulse.end(self) -> read Instant { @instants[@instants.size - 1] }
