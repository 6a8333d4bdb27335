// The balls on their strings. Between impacts each one swings by itself, as a pendulum does at
// small angles. An impact is so short that it takes no time on the swing's clock.
import ./ball { Ball, gap_nanometers }
import ./impact { Impact }
import ./leaning { are_apart, are_only_pushed, touches_next }
import ./ledger { Body, are_bodies_of, is_lawful }
import ./mirror { is_mirrored, is_mirrored_spec, move_as_twins }
import ./pendulum { coast, frequency, string_meters, tick_seconds }
import ./units { nanometers_per_meter }

pub const min_balls = 2
pub const max_balls = 8

// Balls that meet more slowly than this, in meters a second, just lean on each other.
const gentlest_impact = 0.003

// Balls that are more meters apart than this when an impact begins don't meet until a later one.
const impact_reach = 0.0025

// A swing of fewer meters than this can hardly be seen.
const least_swing = 0.0015

// One impact can set off another at the same instant. Any beyond this many wait for the next tick.
const max_impacts_at_once = 8

pub type Row = List<Ball> where min_balls <= it.size <= max_balls

// A ball's offset is how far it is along its arc, in nanometers to the right of where it hangs.
pub type Cradle {
  pub readonly balls: Row,
  pub readonly offsets: List<Int>,
  pub readonly bodies: List<Body>,
}
  claim @offsets.size == @balls.size and are_bodies_of(@balls, @bodies)
  claim are_apart(@balls, @offsets)
  // However a cradle is moved on, its balls coast. Then only impacts change their velocities, and
  // only a neighbor's push changes their places.
  claim every method {
    @balls == old @balls and is_lawful(coasted_bodies(old self), @bodies)
  }
  claim every method { are_only_pushed(@balls, coasted_offsets(old self), @offsets) }
  // Neither an impact nor a neighbor's push favors a side.
  claim every method {
    not coasts_mirrored(old self) or is_mirrored_spec(@balls, @offsets, @bodies)
  }

// If each ball hung alone, the cradle would be its own mirror image a tick later.
spec fn coasts_mirrored(cradle: Cradle) -> Bool {
  is_mirrored_spec(cradle.balls, coasted_offsets(cradle), coasted_bodies(cradle))
}

// Where a ball's center is, given every ball's radius in nanometers.
spec fn center(cradle: Cradle, radii: [Int], at: Int) -> Int {
  require radii.size == cradle.balls.size and 0 <= at < radii.size

  gaps = cradle.balls[..at].sum(ball => ball.gap * 100_000)
  2 * radii[..at].sum() + gaps + radii[at] + cradle.offsets[at]
}

// Whatever sizes the balls are, each lies wholly to the left of every later one.
pub proof fn keeps_its_order(cradle: Cradle, radii: [Int], left: Int, right: Int) {
  require radii.size == cradle.balls.size and every radius in radii { radius > 0 }
  require 0 <= left < right < radii.size
  claim center(cradle, radii, left) + radii[left] <= center(cradle, radii, right) - radii[right]

  if right > left + 1 { keeps_its_order(cradle, radii, left, right - 1) }
}

pub fn Cradle.new(take balls: Row) -> Cradle { Cradle.held(balls, 0, 0) }

// A still cradle in which one ball is held aside. That ball pushes any that are in its way.
pub fn Cradle.held(take balls: Row, held: Int, offset: Int) -> Cradle {
  require 0 <= held < balls.size
  claim result.balls == balls and result.offsets[held] == offset
  claim every body in result.bodies { body.velocity == 0 }

  // It doesn't pull along the balls behind it.
  claim every i, other in result.offsets {
    if (offset >= 0 and i < held) or (offset <= 0 and i > held) { other == 0 }
  }

  // Any other ball that has moved is leaning on the one that pushed it.
  claim every i, other in result.offsets {
    i == held
      or other == 0
      or touches_next(balls, result.offsets, if other > 0 { i - 1 } else { i })
  }

  var offsets = List.filled(balls.size, 0)
  offsets[held] = offset
  for i in reverse 0..held {
    offsets[i] = min(0, offsets[i + 1] + gap_nanometers(balls[i].gap))
  }

  for i in held + 1..balls.size {
    offsets[i] = max(0, offsets[i - 1] - gap_nanometers(balls[i - 1].gap))
  }

  Cradle { balls, offsets, bodies: balls.map(ball => Body { weight: ball.weight, velocity: 0 }) }
}

// The balls before `at` are as they are in one cradle, and the rest as they are in the other.
pub fn Cradle.joined(left: Cradle, right: Cradle, at: Int) -> Cradle {
  require left.balls == right.balls and 0 < at < left.balls.size
  require left.offsets[at - 1] <= right.offsets[at]

  Cradle {
    balls: left.balls,
    offsets: left.offsets[..at] + right.offsets[at..],
    bodies: left.bodies[..at] + right.bodies[at..],
  }
}

fn Cradle.meters(self, at: Int) -> F64 { F64(@offsets[at]) / nanometers_per_meter }

pub fn Cradle.radians(self, at: Int) -> F64 { @meters(at) / string_meters }

fn Cradle.clearance(self, contact: Int) -> F64 {
  F64(gap_nanometers(@balls[contact].gap) + @offsets[contact + 1] - @offsets[contact])
    / nanometers_per_meter
}

// Whether two balls would run into each other during the next tick.
fn Cradle.is_about_to_collide(self) -> Bool {
  (@balls.size - 1).any_below(i => {
    speed = @bodies[i].meters_a_second() - @bodies[i + 1].meters_a_second()
    speed >= gentlest_impact and @clearance(i) <= speed * tick_seconds
  })
}

fn Cradle.next_impact(self) -> Impact {
  claim result.balls == @balls and result.before == @bodies
  claim if is_mirrored_spec(@balls, @offsets, @bodies) { move_as_twins(result.after) }

  clearances = List.filled_by(@balls.size - 1, i => {
    if @clearance(i) <= impact_reach { @clearance(i) } else { F64.infinity() }
  })

  if is_mirrored(@balls, @offsets, @bodies) {
    mirror.resolve(@balls, @bodies, clearances)
  } else {
    impact.resolve(@balls, @bodies, clearances)
  }
}

// Moves on by one tick, and returns the impacts that it ends with.
pub fn Cradle.tick(edit self) -> List<Impact> {
  claim every impact in result { impact.balls == @balls }
  claim leads(result, coasted_bodies(old self), @bodies)

  claim if coasts_mirrored(old self) {
    every impact in result { move_as_twins(impact.before) and move_as_twins(impact.after) }
  }

  // No impact is skipped.
  claim result.size == max_impacts_at_once or not @is_about_to_collide()

  @swing()
  var impacts = List<Impact>()
  while impacts.size < max_impacts_at_once and @is_about_to_collide() {
    next = @next_impact()
    @bodies = next.after
    impacts.push(next)
  }

  impacts
}

// These impacts, each of which begins where the one before it ended, are all that comes between
// the two sets of velocities.
spec fn leads(impacts: [Impact], from: [Body], to: [Body]) -> Bool {
  if impacts.is_empty() { return to == from }
  impacts[0].before == from
    and impacts[impacts.size - 1].after == to
    and every i in 1..impacts.size { impacts[i].before == impacts[i - 1].after }
}

fn Cradle.swing(edit self) {
  claim @bodies == coasted_bodies(old self)

  var offsets = List<Int>()
  for i in 0..@bodies.size {
    (offset, velocity) = coast(@offsets[i], @bodies[i].velocity)
    @bodies[i].velocity = velocity
    offsets.push(offset)
  }

  @offsets = if is_mirrored(@balls, offsets, @bodies) {
    mirror.give_way(@balls, offsets)
  } else {
    leaning.give_way(@balls, offsets)
  }
}

spec fn coasted_bodies(cradle: Cradle) -> [Body] {
  range_list(0, cradle.bodies.size).map(i => Body {
    ..cradle.bodies[i],
    velocity: coast(cradle.offsets[i], cradle.bodies[i].velocity).1,
  })
}

spec fn coasted_offsets(cradle: Cradle) -> [Int] {
  range_list(0, cradle.bodies.size).map(i => coast(cradle.offsets[i], cradle.bodies[i].velocity).0)
}

pub fn Cradle.is_nearly_still(self) -> Bool {
  @balls.size.all_below(
    i => @meters(i).hypot(@bodies[i].meters_a_second() / frequency) < least_swing
  )
}

// The most radians that either end ball can swing to from now on. No impact affects how the row's
// center of mass swings, so a ball can only add to that with the energy that's left over. It can't
// have all of that either, since the others have to recoil.
pub fn Cradle.flight_radians(self) -> F64 {
  weights = @bodies.map(body => F64(body.weight))
  var offset_sum = 0.0, speed_sum = 0.0, square_sum = 0.0
  for i, weight in weights {
    // A speed counts as the meters that it would swing the ball.
    (offset, speed) = (@meters(i), @bodies[i].meters_a_second() / frequency)
    offset_sum += weight * offset
    speed_sum += weight * speed
    square_sum += weight * (offset * offset + speed * speed)
  }

  (whole, end) = (weights.sum(), min(weights[0], weights[weights.size - 1]))
  together = offset_sum.hypot(speed_sum) / whole

  // If the balls all swing as one, rounding can take this below 0.
  left_over = max(square_sum - whole * together * together, 0.0)
  (together + (left_over * (1.0 / end - 1.0 / whole)).sqrt()) / string_meters
}
