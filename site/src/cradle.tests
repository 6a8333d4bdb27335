import ./lift { Ends }
import ./pendulum { offset_at }
import ./samples { clay, drawn_setup, steel, wood }

// In joules, with the small-angle height that the swing goes by.
fn total_energy(cradle: Cradle) -> F64 {
  var joules = 0.0
  for i, ball in cradle.balls {
    height = string_meters * cradle.radians(i).powi(2) / 2.0
    joules += ball.kilograms() * (cradle.bodies[i].meters_a_second().powi(2) / 2.0 + 9.81 * height)
  }

  joules
}

fn run(edit cradle: Cradle, ticks: Int) {
  for _ in 0..ticks { _ = cradle.tick() }
}

test "a held ball closes the gaps ahead of it, and leaves the balls behind it" {
  balls = List.filled(4, steel(100, gap: 10))
  expect Cradle.held(balls, 2, -1_500_000).offsets == [0, -500_000, -1_500_000, 0]
  expect Cradle.held(balls, 1, 5_000_000).offsets == [0, 5_000_000, 4_000_000, 3_000_000]
}

// A 13 cm pendulum's period is 0.723 s, and from half a radian it reaches 0.565 m/s without drag.
test "a ball reaches the row after a quarter of a pendulum's period" {
  var cradle = Cradle.held([steel(100), steel(100)], 0, offset_at(-0.5))
  var ticks = 0
  while not cradle.is_about_to_collide() {
    cradle.swing()
    ticks += 1
  }

  expect 361 <= ticks <= 366
  expect (cradle.bodies[0].meters_a_second() - 0.55).abs() < 0.002
}

test "two balls in send two balls out" {
  var cradle = Cradle.held(List.filled(5, steel(100, gap: 2)), 1, offset_at(-0.5))
  run(edit cradle, 725)
  for i in 0..3 { expect cradle.radians(i).abs() < 0.01 }
  for i in 3..5 { expect 0.46 < cradle.radians(i) < 0.48 }
}

test "clay balls go on together, and come to rest in the end" {
  var cradle = Cradle.held([clay(100), clay(100)], 0, offset_at(-0.5))
  run(edit cradle, 4000)
  expect (cradle.radians(0) - cradle.radians(1)).abs() < 0.005 and not cradle.is_nearly_still()
  run(edit cradle, 40_000)
  expect cradle.is_nearly_still()
}

// The largest share by which the energy ever rises in the first second and a half.
fn greatest_gain(take cradle: Cradle) -> F64 {
  var least = total_energy(cradle), gain = 0.0
  for _ in 0..300 {
    run(edit cradle, 10)
    gain = max(gain, total_energy(cradle) / least - 1.0)
    least = min(least, total_energy(cradle))
  }

  gain
}

// Speeds are rounded to a micrometer a second, which is all that this allows for.
test "no swing gains energy" (balls: Row, choice: u8, is_leftward: Bool) {
  set_time_limit(120s)
  angle = if is_leftward { -0.8 } else { 0.8 }
  expect greatest_gain(Cradle.held(balls, Int(choice) % balls.size, offset_at(angle))) < 0.0001
}

test "light clay that jostles as it swings gains no energy" {
  balls = [clay(20), clay(20), steel(20), wood(20)]
  expect greatest_gain(Cradle.held(balls, 0, offset_at(-0.8))) < 0.0001
}

// The first ball is left almost still, so its last bit of momentum would be easy to lose.
test "the cradle goes on with all the momentum that an impact began with" {
  var cradle = Cradle.held(List.filled(2, steel(100)), 0, offset_at(-0.26))
  var impacts = List<Impact>()
  while impacts.is_empty() { impacts = cradle.tick() }
  expect 0 < cradle.bodies[0].velocity < 1000
  expect cradle.bodies[0].velocity + cradle.bodies[1].velocity == impacts[0].before[0].velocity
}

// It's back after half a period, which is 723 ticks.
test "a ball that swings away from its neighbor leaves it hanging" {
  var cradle = Cradle.held([clay(100), clay(100), clay(100)], 0, 0)
  away = each((0, -100_000), (2, 100_000))
  cradle.bodies[away.0].velocity = away.1
  run(edit cradle, 700)
  expect cradle.offsets[away.0] != 0 and cradle.offsets.count(offset => offset == 0) == 2
  expect cradle.bodies.count(body => body.velocity == 0) == 2
}

// Whether two balls are closing at 3 mm/s and would touch within half a millisecond. The slack is
// in micrometers a second and in nanometers, and allows for a tie.
fn are_any_meeting(cradle: Cradle, bodies: [Body], slack: Int) -> Bool {
  (bodies.size - 1).any_below(i => {
    closing = bodies[i].velocity - bodies[i + 1].velocity
    gap = cradle.balls[i].gap * 100_000 + cradle.offsets[i + 1] - cradle.offsets[i]
    closing + slack >= 3000 and gap - slack <= closing / 2
  })
}

test "an impact comes when two balls meet, and at no other time" (
  balls: Row,
  ends: Ends,
  count: u8,
  degrees: u8,
) {
  set_time_limit(120s)
  var cradle = drawn_setup(balls, ends, count, degrees).lifted()
  for _ in 0..1500 {
    impacts = cradle.tick()
    for found in impacts { expect are_any_meeting(cradle, found.before, 1) }
    expect impacts.size == 8 or not are_any_meeting(cradle, cradle.bodies, -1)
  }
}
